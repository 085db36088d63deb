import test_tabs { css }
import ../agreement/ruler { Ruler }
import ../helpers/trying { open_plain_shore }
import ../rules/plan { Cut, Plan }

with test_tabs

// Each bed loses half of the 30 t above 20 cm, and the 35 t that's left grows to 44.1.
test "a storm shows in the coves, the charts and the margin" {
  tab = open_plain_shore()
  tab.click("Storm in 2027")
  expect tab.texts(css(".reading")) == [
    "2027: 206.4 t left standing",
    "2027: 14.1 t landed, 20.9 t short of the promise",
    "2027: 67 h needed, and the tides give 204 h",
  ]
  expect tab.texts(css(".plate .torn")) == List.filled(5, "15.0 t torn away")
  expect tab.has_text(css("#storm-note"), "The storm of 2027 tears away 75.0 t")

  tab.hover("2028")
  expect tab.count(css(".plate .torn")) == 0
}

test "there's one storm, which can be moved and lifted" {
  tab = open_plain_shore()
  fair = tab.texts(css(".figure"))
  tab.click("Storm in 2027")
  tab.click("Storm in 2029")
  expect tab.attribute("Storm in 2027", "aria-pressed") == "false"
  Ruler(tab, :hours).expect_band(".storm", 2)
  expect tab.is_checked("2029")
  expect Ruler(tab, :hours).read_line(".tide")[3..7] == [240, 204, 204, 240]

  tab.click("Storm in 2029")
  expect tab.count(css(".chart .storm")) == 0
  expect tab.texts(css(".figure")) == fair
}

// Fair weather lets her use all 240 hours, for 57.5 t. The storm leaves 204, which land 48.5.
test "the note counts what the storm costs over the decade" {
  tab = open_plain_shore(plan: Plan { cuts: [Cut { knife: 10, rest: 0, first: 9 }; 5] })
  tab.click("Storm in 2036")
  expect tab.has_text(css("#storm-note"), "over the decade you land 9.0 t less.")
}
