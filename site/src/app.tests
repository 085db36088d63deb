import json
import test_tabs { css, open_blank_tab, open_tab }
import ./rules/notebook { Notebook }
import ./trying { promise_field }

with test_tabs

test "the page opens on the first year" {
  tab = open_tab("/")
  expect tab.texts(css("h1")) == ["The Resting Shore"]
  expect tab.is_checked("2027")
}

test "the plan is still there after a reload" {
  tab = open_tab("/")
  tab.type("Cutting height at Kiln Bay", "44")
  tab.reload()
  expect tab.value("Cutting height at Kiln Bay") == "44"
}

// A test can't kill the browser, so this takes away what a kill can: the latest writes to `:local`.
test "the plan is still there after the browser is killed" {
  tab = open_tab("/")
  tab.type("Cutting height at Kiln Bay", "44")
  for key in tab.stored_keys(:local) { tab.store(:local, key, none, is_heard: false) }
  tab.reload()
  expect tab.value("Cutting height at Kiln Bay") == "44"
}

test "a notebook that an earlier version saved is carried on" {
  tab = open_blank_tab()
  tab.store(:local, "notebook", json.encode(Notebook { promise: 77 }))
  tab.visit("/")
  expect tab.value(promise_field) == "77"
  tab.type("Cutting height at Kiln Bay", "44")
  tab.reload()
  expect tab.value(promise_field) == "77" and tab.value("Cutting height at Kiln Bay") == "44"
}

test "a saved notebook that breaks the limits gives way to a fresh one, and she's told" {
  set_time_limit(120s)
  tab = open_tab("/")
  tab.store(
    :unsent,
    "notebook",
    each(
      `{"guesses":{"kilos_an_hour":0}}`,
      `{"plan":{"cuts":[]}}`,
      `{"plan":{"storm":10}}`,
      `{"promise":4`,
      json.encode(Notebook {}).replace(`"start_height":75`, `"start_height":121`),
    ),
  )
  tab.reload()
  expect tab.texts(css(".cove-strand .caption")) == ["Cut to 20 cm, for 38.6 t"]
  expect tab.has_text(css("#storm-note"), "Ten fair years")
  expect tab.has_text(css("main"), "Your saved work couldn’t be read")

  unread = tab.stored(:unsent, "notebook")
  tab.click("Pin this plan")
  expect not tab.has_text(css("main"), "Your saved work couldn’t be read")
  expect tab.stored(:unsent, "notebook.unread") == unread
}

test "the page fits a phone and a tablet, where small coves stay over the charts" {
  tab = open_tab("/")
  tab.click("Pin this plan")
  for (width, miniatures) in [(1280, 0), (820, 5), (360, 5)] {
    tab.resize(width, 800)
    expect not tab.overflows_horizontally(css("html"))
    expect tab.count(css(".miniatures .plate")) == miniatures
  }
}

test "clicking and typing at random breaks nothing" {
  set_time_limit(120s)
  open_tab("/").run_random_steps(60)
}
