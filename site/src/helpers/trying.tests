// How the page tests open the page and work its controls.
import json
import test_tabs { BrowserTab, open_tab }
import ../rules/coves { Cove }
import ../rules/notebook { Notebook }
import ../rules/plan { Plan }
import ../rules/samples { in_turn, plain_shore }

// Saves a notebook as another tab would.
pub fn store_notebook(tab: BrowserTab, book: Notebook, is_heard: Bool = true) {
  tab.store(:unsent, "notebook", json.encode(book), is_heard: is_heard)
}

// Opens the page on the shore whose sums are easy to do by hand.
pub fn open_plain_shore(plan: Plan = in_turn) -> BrowserTab {
  tab = open_tab("/")
  store_notebook(tab, Notebook { promise: 35, plan: plan, guesses: plain_shore })
  tab
}

pub const promise_field = "Promised to the buyer, in wet tonnes a year"

pub const strand_knife = "Cutting height at Home Strand"

pub const stop_box = "Stop at the promise"

// Opens a fresh page, and ticks the box.
pub fn open_stopping() -> BrowserTab {
  tab = open_tab("/")
  tab.click(stop_box)
  tab
}

pub const dropped_step_notice =
  "Another tab had changed the almanac, so that wasn’t done. Here is the newer work."

// Types in a field, and then leaves it.
pub fn write_in(tab: BrowserTab, field: Str, text: Str) {
  tab.type(field, text)
  tab.press("tab")
}

// Sets each cove's knife, its rest and the calendar year of its first cut, from left to right.
pub fn set_cuts(tab: BrowserTab, knives: [Int], rests: [Int], firsts: [Int]) {
  for index, cove in Cove.all {
    tab.type("Cutting height at {cove.title}", "{knives[index]}")
    tab.type("Years of rest at {cove.title}", "{rests[index]}")
    tab.click("Cut {cove.title} first in {firsts[index]}")
  }
}
