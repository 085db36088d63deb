// She works the controls in two tabs, and a plain model of her notebook follows along.
import random
import test_tabs { BrowserTab, open_tab }
import ../helpers/reading { saved_notebook }
import ../helpers/trying { dropped_step_notice, promise_field, stop_box, store_notebook, write_in }
import ../rules/coves { Cove }
import ../rules/guesses { Guesses }
import ../rules/notebook { Notebook }
import ../rules/samples { in_turn }
import ./charts { expect_hours_chart, expect_landed_chart, expect_standing_chart }
import ./ledger { expect_ledgers }
import ./margin { expect_margin }
import ./pointing { expect_year }
import ./truth { Truth }

with test_tabs

type Change =
  | knife
  | rest
  | first
  | storm
  | promise
  | stop
  | pace
  | restore
  | pin
  | unpin
  | swap
  | share

// Makes one change on the page, and returns the notebook that should come of it.
fn make(change: Change, tab: BrowserTab, take book: Notebook, edit rng: random.Rng) -> Notebook {
  cove = rng.below(5)
  title = Cove.all[cove].title
  year = rng.below(10)
  match change {
    :knife => {
      book.plan.cuts[cove].knife = 10 + rng.below(71)
      tab.type("Cutting height at {title}", "{book.plan.cuts[cove].knife}")
    }
    :rest => {
      book.plan.cuts[cove].rest = rng.below(7)
      tab.type("Years of rest at {title}", "{book.plan.cuts[cove].rest}")
    }
    :first => {
      book.plan.cuts[cove].first = year
      tab.click("Cut {title} first in {2027 + year}")
    }
    :storm => {
      book.plan.storm = if book.plan.storm == year { none } else { year }
      tab.click("Storm in {2027 + year}")
    }
    :promise => {
      book.promise = 1 + rng.below(60)
      write_in(tab, promise_field, "{book.promise}")
    }
    :stop => {
      book.plan.stops = not book.plan.stops
      tab.click(stop_box)
    }
    :pace => {
      book.guesses.kilos_an_hour = 50 + rng.below(300)
      write_in(tab, "In an hour you cut", "{book.guesses.kilos_an_hour}")
    }
    :restore => if book.guesses != Guesses {} {
      book.guesses = Guesses {}
      tab.click("Restore the guesses")
      tab.click("Restore")
    }
    :pin => {
      book.pinned = book.plan
      tab.click("Pin this plan")
    }
    :unpin => if book.pinned is not none {
      book.pinned = none
      tab.click("Unpin")
    }
    :swap => if book.pinned is not none {
      book.swap()
      tab.click("Swap")
    }
    :share => if book.pinned is not none {
      book.shares_storm = not book.shares_storm
      tab.click("Same weather for both")
    }
  }

  book
}

test "after any changes, undone or redone, both tabs show the notebook that's saved" {
  set_time_limit(5m)
  var rng = random.new(1)
  var tabs = [open_tab("/"), open_tab("/")]

  // These are the notebooks that Undo and Redo can reach, and `at` is the present one.
  var books: List<Notebook> = [Notebook {}], at = 0
  var tried = Set<Change>()
  for step in 1..=150 {
    tab = tabs[0]
    expect tab.is_enabled("Undo") == (at > 0) and tab.is_enabled("Redo") == (at < books.size - 1)
    if at < books.size - 1 and rng.chance(0.4) {
      tab.click("Redo")
      at += 1
    } else if at > 0 and rng.chance(0.25) {
      tab.click("Undo")
      at -= 1
    } else {
      change = Change.all[rng.below(Change.all.size)]
      changed = make(change, tab, books[at], edit rng)
      if changed != books[at] {
        at += 1
        books.truncate(at)
        books.push(changed)
        tried.add(change)
      }
    }

    expect saved_notebook(tab) == books[at]

    // Now and then she reads the whole page, and moves to the other tab, which has nothing to undo.
    if step % 30 == 0 {
      for open in tabs { expect_page(open, Truth(books[at]), rng.below(10)) }
      tabs.reverse()
      (books, at) = ([books[at]], 0)
    }
  }

  expect tried.size == Change.all.size
}

test "any change in a tab that's behind is either added to the newer work, or she's told" {
  set_time_limit(120s)
  shown = Notebook { pinned: in_turn, guesses: Guesses { setback: 9 } }
  newer = Notebook { ..shown, guesses: Guesses { setback: 77 } }
  tab = open_tab("/")
  store_notebook(tab, shown)
  store_notebook(tab, newer, is_heard: false)

  var rng = random.new(1)
  changed = make(each(Change.all), tab, newer, edit rng)
  expect changed != newer
  expect saved_notebook(tab) == (if tab.is_visible(dropped_step_notice) { newer } else { changed })
}

fn expect_page(tab: BrowserTab, wanted: Truth, year: Int) {
  expect_standing_chart(tab, wanted)
  expect_landed_chart(tab, wanted)
  expect_hours_chart(tab, wanted)
  expect_margin(tab, wanted)
  expect_ledgers(tab, wanted)
  expect_year(tab, wanted, year)
}
