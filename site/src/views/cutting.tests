import test_tabs { css }
import ../helpers/reading { caption_at }
import ../helpers/trying { open_plain_shore, strand_knife }

with test_tabs

test "moving the knife changes that cove's cut, and its line on the plate" {
  tab = open_plain_shore()
  tab.type("Cutting height at Home Strand", "50")
  expect tab.texts(css(".caption"))[..2] == ["Cut to 50 cm, for 10.0 t", "Resting, at 60 cm"]
  expect tab.attribute(css(".cove-strand .knife line"), "y1") == "455"
  expect tab.attribute(css(".cove-pool .knife line"), "y1") == "561"

  tab.type("Cutting height at Home Strand", "80")
  expect caption_at(tab, "strand") == "Too short to cut, at 60 cm"
}

test "the rest and the first year decide which years are marked for cutting" {
  tab = open_plain_shore()
  expect tab.texts(css(".cove-bay .rotation .due")) == ["29", "34"]
  tab.type("Years of rest at Kiln Bay", "1")
  tab.click("Cut Kiln Bay first in 2032")
  expect tab.texts(css(".cove-bay .rotation .due")) == ["32", "34", "36"]
  expect tab.texts(css(".cove-bay .slider b")) == ["30 cm", "1 year"]
}

test "the knife slides from 10 to 80 cm, and the rest from 0 to 6 years" {
  tab = open_plain_shore()
  for (slider, low, high) in [
    (strand_knife, "10", "80"),
    ("Years of rest at Home Strand", "0", "6"),
  ] {
    expect tab.attribute(slider, "min") == low and tab.attribute(slider, "max") == high
  }
}
