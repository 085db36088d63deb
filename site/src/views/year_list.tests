import test_tabs { BrowserTab, css, open_tab }
import ../helpers/trying { open_plain_shore }
import ../rules/plan { Cut, Plan }

with test_tabs

// Two lines of even the smallest type here are taller than this.
const tallest_line = 28.0

// The masthead has one span, and each dash on the page is in another.
fn expect_whole_spans(tab: BrowserTab) {
  spans = tab.bounding_boxes(css(".year-span"))
  dashes = tab.texts(css("main"))[0].split_text("–").size - 1
  expect spans.size == 1 + dashes
  expect spans.all(it => it.height < tallest_line)
}

test "the storm's span of broken years is on one line, on a wide page and a phone" {
  tab = open_tab("/")
  tab.click("Storm in 2030")
  for (width, height) in [(1366, 900), (390, 800)] {
    tab.resize(width, height)
    expect tab.texts(css(".verdict [role=status]")) == ["Broken in 2030–2032, 2034 and 2036."]
    expect tab.texts(css(".verdict .year-span")) == ["2030–2032"]
    expect_whole_spans(tab)
  }
}

// Every cove is due in every year, so her hours run out and the far coves are missed for years.
test "no span breaks in the masthead, the verdict or the tides' note, at any width" {
  set_time_limit(120s)
  tab = open_plain_shore(plan: Plan { cuts: [Cut { knife: 30, rest: 0, first: 3 }; 5] })
  expect tab.is_visible(css(".verdict .year-span")) and tab.count(css("#tide-note .year-span")) > 2
  for width in 280..=1400 by 20 {
    tab.resize(width, 800)
    expect_whole_spans(tab)
  }
}
