import json
import test_tabs { css, open_blank_tab, open_tab }
import ./helpers/reading {
  expect_in_sight, laptop_height, laptop_width, saved_notebook, saved_text, verdict,
}
import ./rules/guesses { Guesses }
import ./rules/notebook { Notebook }
import ./rules/plan { Cut, Plan }
import ./helpers/trying { promise_field, stop_box, write_in }

with test_tabs

test "the page opens on the first year" {
  tab = open_tab("/")
  expect tab.texts(css("h1")) == ["The Resting Shore"]
  expect tab.is_checked("2027")
}

test "the plan is still there after a reload" {
  tab = open_tab("/")
  tab.type("Cutting height at Kiln Bay", "44")
  tab.reload()
  expect tab.value("Cutting height at Kiln Bay") == "44"
}

// A test can't kill the browser, so this takes away what a kill can: the latest writes to `:local`.
test "the plan is still there after the browser is killed" {
  tab = open_tab("/")
  tab.type("Cutting height at Kiln Bay", "44")
  for key in tab.stored_keys(:local) { tab.store(:local, key, none, is_heard: false) }
  tab.reload()
  expect tab.value("Cutting height at Kiln Bay") == "44"
}

test "a notebook that an earlier version saved is carried on" {
  tab = open_blank_tab()
  tab.store(:local, "notebook", json.encode(Notebook { promise: 77 }))
  tab.visit("/")
  expect tab.value(promise_field) == "77"
  tab.type("Cutting height at Kiln Bay", "44")
  tab.reload()
  expect tab.value(promise_field) == "77" and tab.value("Cutting height at Kiln Bay") == "44"
}

// These are the words that the page saved before a plan could stop at the promise.
const older_cuts = `"cuts":[{"knife":44,"rest":2,"first":1},{"knife":20,"rest":3,"first":1},`
  + `{"knife":25,"rest":3,"first":2},{"knife":30,"rest":3,"first":3},`
  + `{"knife":30,"rest":3,"first":4}]`

const older_notebook = `{"promise":77,"plan":{`
  + older_cuts
  + `,"storm":3},"pinned":{`
  + older_cuts
  + `,"storm":5},"shares_storm":true,"guesses":{"setback":9}}`

test "a notebook from before the tick opens with neither plan stopping, and nothing lost" {
  tab = open_tab("/")
  tab.store(each(:local, :unsent), "notebook", older_notebook)
  tab.reload()
  expect not tab.is_checked(stop_box) and tab.count(css(".unread, .comparison .stopping")) == 0
  tab.click(stop_box)

  var cuts = Plan {}.cuts
  cuts[0] = Cut { knife: 44, rest: 2, first: 1 }
  expect saved_notebook(tab) == Notebook {
    promise: 77,
    plan: Plan { cuts, storm: 3, stops: true },
    pinned: Plan { cuts, storm: 5, stops: false },
    shares_storm: true,
    guesses: Guesses { setback: 9 },
  }
}

test "the tick is off at first, works by the keyboard, is saved, and is one step of Undo" {
  tab = open_tab("/")
  expect not tab.is_checked(stop_box)
  tab.focus(promise_field)
  tab.press("tab")
  tab.press("space")
  expect tab.is_checked(stop_box) and tab.is_visible("Kept in all ten years.")
  tab.press("ctrl+z")
  expect not tab.is_checked(stop_box) and tab.is_disabled("Undo")
  tab.click("Redo")
  tab.reload()
  expect tab.is_checked(stop_box)
}

test "a tick that gives way to another tab's work doesn't stay in the box" {
  tab = open_tab("/")
  tab.store(:unsent, "notebook", `{"promise":77}`, is_heard: false)
  tab.click(stop_box)
  expect not tab.is_checked(stop_box) and tab.value(promise_field) == "77"
}

test "a saved notebook that breaks the limits gives way to a fresh one, and she's told" {
  set_time_limit(120s)
  tab = open_tab("/")
  tab.store(
    :unsent,
    "notebook",
    each(
      `{"guesses":{"kilos_an_hour":0}}`,
      `{"plan":{"cuts":[]}}`,
      `{"plan":{"storm":10}}`,
      `{"promise":4`,
      json.encode(Notebook {}).replace(`"start_height":75`, `"start_height":121`),
    ),
  )
  tab.reload()
  expect tab.texts(css(".cove-strand .caption")) == ["Cut to 20 cm, for 38.6 t"]
  expect tab.has_text(css("#storm-note"), "Ten fair years")
  expect tab.has_text(css("main"), "Your saved work couldn’t be read")

  unread = saved_text(tab)
  tab.click("Pin this plan")
  expect not tab.has_text(css("main"), "Your saved work couldn’t be read")
  expect tab.stored(:unsent, "notebook.unread") == unread
}

test "the page fits a phone and a tablet, where small coves stay over the charts" {
  tab = open_tab("/")
  tab.click("Pin this plan")
  for (width, miniatures) in [(1280, 0), (820, 5), (360, 5)] {
    tab.resize(width, 800)
    expect not tab.overflows_horizontally(css("html"))
    expect tab.count(css(".miniatures .plate")) == miniatures
  }
}

test "the promise comes before the charts on a phone, and heads the margin on a wide page" {
  tab = open_blank_tab()
  tab.resize(390, 800)
  tab.visit("/")
  tab.click("Storm in 2030")
  (verdict, chart) = (tab.bounding_box(css(".verdict")), tab.bounding_box(css(".chart-standing")))
  expect tab.bounding_box(css(".coves")).y < verdict.y and verdict.y + verdict.height <= chart.y
  expect not tab.overflows_horizontally(css("html"))
  write_in(tab, promise_field, "1")
  expect tab.is_visible("Kept in all ten years.")

  tab.resize(laptop_width, laptop_height)
  expect tab.count(css(".verdict")) == 1 and tab.is_visible(css(".margin > .verdict:first-child"))
  expect tab.value(promise_field) == "1"
}

test "the tick and the whole verdict are in sight with the charts, or above them on a phone" {
  tab = open_tab("/")
  tab.resize(laptop_width, laptop_height)
  tab.click(stop_box)
  expect_in_sight(tab, ".verdict, .verdict [type=checkbox], .verdict p, .chart", 8)

  tab.resize(390, 800)
  chart = tab.bounding_box(css(".chart-standing"))
  expect tab.bounding_boxes(css(".verdict [type=checkbox], .verdict p"))
      .count(it => it.y + it.height <= chart.y)
    == 4
  expect not tab.overflows_horizontally(css("html"))
}

test "a promise that she's typing as the phone turns is kept, as a step of its own" {
  tab = open_tab("/")
  tab.resize(430, 932)
  tab.type(promise_field, "45")
  tab.resize(932, 430)
  tab.type("Cutting height at Kiln Bay", "44")
  tab.click("Undo")
  expect tab.value(promise_field) == "45" and tab.value("Cutting height at Kiln Bay") == "25"
}

test "clicking and typing at random breaks nothing" {
  set_time_limit(120s)
  open_tab("/").run_random_steps(60)
}
