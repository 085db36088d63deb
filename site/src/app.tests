import test_tabs { css, open_tab }

with test_tabs

test "the page opens on the first year" {
  tab = open_tab("/")
  expect tab.texts(css("h1")) == ["The Resting Shore"]
  expect tab.is_checked("2027")
}

test "the plan is still there after a reload" {
  tab = open_tab("/")
  tab.type("Cutting height at Kiln Bay", "44")
  tab.reload()
  expect tab.value("Cutting height at Kiln Bay") == "44"
}

test "a saved notebook that breaks the limits gives way to a fresh one" {
  tab = open_tab("/")
  tab.store(:local, "notebook", `{"guesses":{"kilos_an_hour":0}}`)
  tab.reload()
  expect tab.texts(css(".cove-strand .caption")) == ["Cut to 20 cm, for 38.6 t"]
}
