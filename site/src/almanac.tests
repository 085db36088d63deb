// Saving her notebook, opening it again, and sharing it with another tab.
import json
import test_tabs { css, open_blank_tab, open_tab, wait }
import ./helpers/reading { caption_at, saved_notebook, saved_text }
import ./helpers/trying {
  dropped_step_notice, open_plain_shore, promise_field, stop_box, strand_knife,
}
import ./rules/guesses { Guesses }
import ./rules/notebook { Notebook }
import ./rules/plan { Cut, Plan }

with test_tabs

test "the plan is still there after a reload" {
  tab = open_tab("/")
  tab.type("Cutting height at Kiln Bay", "44")
  tab.reload()
  expect tab.value("Cutting height at Kiln Bay") == "44"
}

// A test can't kill the browser, so this takes away what a kill can: the latest writes to `:local`.
test "the plan is still there after the browser is killed" {
  tab = open_tab("/")
  tab.type("Cutting height at Kiln Bay", "44")
  for key in tab.stored_keys(:local) { tab.store(:local, key, none, is_heard: false) }
  tab.reload()
  expect tab.value("Cutting height at Kiln Bay") == "44"
}

test "a notebook that an earlier version saved is carried on" {
  tab = open_blank_tab()
  tab.store(:local, "notebook", json.encode(Notebook { promise: 77 }))
  tab.visit("/")
  expect tab.value(promise_field) == "77"
  tab.type("Cutting height at Kiln Bay", "44")
  tab.reload()
  expect tab.value(promise_field) == "77" and tab.value("Cutting height at Kiln Bay") == "44"
}

// These are the words that the page saved before a plan could stop at the promise.
const older_cuts = `"cuts":[{"knife":44,"rest":2,"first":1},{"knife":20,"rest":3,"first":1},`
  + `{"knife":25,"rest":3,"first":2},{"knife":30,"rest":3,"first":3},`
  + `{"knife":30,"rest":3,"first":4}]`

const older_notebook = `{"promise":77,"plan":{`
  + older_cuts
  + `,"storm":3},"pinned":{`
  + older_cuts
  + `,"storm":5},"shares_storm":true,"guesses":{"setback":9}}`

test "a notebook from before the tick opens with neither plan stopping, and nothing lost" {
  tab = open_tab("/")
  tab.store(each(:local, :unsent), "notebook", older_notebook)
  tab.reload()
  expect not tab.is_checked(stop_box) and tab.count(css(".unread, .comparison .stopping")) == 0
  tab.click(stop_box)

  var cuts = Plan {}.cuts
  cuts[0] = Cut { knife: 44, rest: 2, first: 1 }
  expect saved_notebook(tab) == Notebook {
    promise: 77,
    plan: Plan { cuts, storm: 3, stops: true },
    pinned: Plan { cuts, storm: 5, stops: false },
    shares_storm: true,
    guesses: Guesses { setback: 9 },
  }
}

test "a saved notebook that breaks the limits gives way to a fresh one, and she's told" {
  set_time_limit(120s)
  tab = open_tab("/")
  tab.store(
    :unsent,
    "notebook",
    each(
      `{"guesses":{"kilos_an_hour":0}}`,
      `{"plan":{"cuts":[]}}`,
      `{"plan":{"storm":10}}`,
      `{"promise":4`,
      json.encode(Notebook {}).replace(`"start_height":75`, `"start_height":121`),
    ),
  )
  tab.reload()
  expect caption_at(tab, "strand") == "Cut to 20 cm, for 38.6 t"
  expect tab.has_text(css("#storm-note"), "Ten fair years")
  expect tab.has_text(css("main"), "Your saved work couldn’t be read")

  unread = saved_text(tab)
  tab.click("Pin this plan")
  expect not tab.has_text(css("main"), "Your saved work couldn’t be read")
  expect tab.stored(:unsent, "notebook.unread") == unread
}

test "when nothing can be saved, she's told, and can still work and undo" {
  tab = open_plain_shore()
  tab.set_storage_full(true)
  tab.type(strand_knife, "40")
  tab.click("Storm in 2030")
  expect tab.value(strand_knife) == "40"
    and tab.attribute("Storm in 2030", "aria-pressed") == "true"
  expect tab.has_text(css("body"), "Your changes couldn't be saved on this device.")
  tab.click("Undo")
  expect tab.value(strand_knife) == "40"
    and tab.attribute("Storm in 2030", "aria-pressed") == "false"
}

test "Undo can't erase what was done in another tab" {
  (first, second) = (open_tab("/"), open_tab("/"))
  first.type(strand_knife, "40")
  second.type("Cutting height at Kiln Bay", "50")
  expect first.value("Cutting height at Kiln Bay") == "50" and second.value(strand_knife) == "40"
  expect first.is_disabled("Undo")
}

const other_tabs_notebook = `{"promise":77}`

// A tab hears of another's writes a little later, or not until it wakes.
test "neither a change nor Undo erases what this tab hasn't yet heard of" {
  tab = open_tab("/")
  tab.type(strand_knife, "40")
  tab.type(strand_knife, "50")
  tab.click("Undo")
  tab.store(:unsent, "notebook", other_tabs_notebook, is_heard: false)
  tab.click(each("Pin this plan", "Undo", "Redo"))
  expect tab.value(promise_field) == "77" and tab.is_disabled("Undo") and tab.is_disabled("Redo")
  tab.reload()
  expect tab.value(promise_field) == "77"
}

test "a tick that gives way to another tab's work doesn't stay in the box" {
  tab = open_tab("/")
  tab.store(:unsent, "notebook", `{"promise":77}`, is_heard: false)
  tab.click(stop_box)
  expect not tab.is_checked(stop_box) and tab.value(promise_field) == "77"
}

test "a suggestion that gives way to another tab's work says so, and describes no plan" {
  set_time_limit(120s)
  tab = open_tab("/")
  tab.store(:unsent, "notebook", other_tabs_notebook, is_heard: false)
  tab.click("Suggest a plan")
  wait(2s)
  expect tab.texts(css(".toast")) == ["{dropped_step_notice} ×"]
}
