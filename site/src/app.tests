// The page as a whole: how it opens, and how it fits a laptop or a phone.
import test_tabs { css, open_blank_tab, open_tab }
import ./helpers/reading { expect_in_sight, laptop_height, laptop_width }
import ./helpers/trying { promise_field, stop_box, write_in }

with test_tabs

test "the page opens on the first year" {
  tab = open_tab("/")
  expect tab.texts(css("h1")) == ["The Resting Shore"]
  expect tab.is_checked("2027")
}

test "the page fits a phone and a tablet, where small coves stay over the charts" {
  tab = open_tab("/")
  tab.click("Pin this plan")
  for (width, miniatures) in [(1280, 0), (820, 5), (360, 5)] {
    tab.resize(width, 800)
    expect not tab.overflows_horizontally(css("html"))
    expect tab.count(css(".miniatures .plate")) == miniatures
  }
}

test "the promise comes before the charts on a phone, and heads the margin on a wide page" {
  tab = open_blank_tab()
  tab.resize(390, 800)
  tab.visit("/")
  tab.click("Storm in 2030")
  (verdict, chart) = (tab.bounding_box(css(".verdict")), tab.bounding_box(css(".chart-standing")))
  expect tab.bounding_box(css(".coves")).y < verdict.y and verdict.y + verdict.height <= chart.y
  expect not tab.overflows_horizontally(css("html"))
  write_in(tab, promise_field, "1")
  expect tab.is_visible("Kept in all ten years.")

  tab.resize(laptop_width, laptop_height)
  expect tab.count(css(".verdict")) == 1 and tab.is_visible(css(".margin > .verdict:first-child"))
  expect tab.value(promise_field) == "1"
}

test "the tick and the whole verdict are in sight with the charts, or above them on a phone" {
  tab = open_tab("/")
  tab.resize(laptop_width, laptop_height)
  tab.click(stop_box)
  expect_in_sight(tab, ".verdict, .verdict [type=checkbox], .verdict p, .chart", 8)

  tab.resize(390, 800)
  chart = tab.bounding_box(css(".chart-standing"))
  expect tab.bounding_boxes(css(".verdict [type=checkbox], .verdict p"))
      .count(it => it.y + it.height <= chart.y)
    == 4
  expect not tab.overflows_horizontally(css("html"))
}

test "a promise that she's typing as the phone turns is kept, as a step of its own" {
  tab = open_tab("/")
  tab.resize(430, 932)
  tab.type(promise_field, "45")
  tab.resize(932, 430)
  tab.type("Cutting height at Kiln Bay", "44")
  tab.click("Undo")
  expect tab.value(promise_field) == "45" and tab.value("Cutting height at Kiln Bay") == "25"
}

test "the three charts and the line of tides are in sight, with a pinned plan or without" {
  tab = open_tab("/")
  tab.resize(laptop_width, laptop_height)
  if each(false, true) { tab.click("Pin this plan") }
  expect_in_sight(tab, ".chart, .second-reading", 4)
}

test "clicking and typing at random breaks nothing" {
  set_time_limit(120s)
  open_tab("/").run_random_steps(60)
}
