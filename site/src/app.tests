import test_tabs { css, open_tab }

with test_tabs

test "the page opens on the first year" {
  tab = open_tab("/")
  expect tab.texts(css("h1")) == ["The Resting Shore"]
  expect tab.is_checked("2027")
}
