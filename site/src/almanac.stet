// The page's state, and the only ways to change it.
import storage
import ./rules/bed { tenths_a_tonne }
import ./rules/coves { Cove }
import ./rules/decade { Season, forecast }
import ./rules/guesses { Guesses }
import ./rules/revising { BedGuess, ShoreGuess }
import ./rules/lower { try_lower }
import ./rules/notebook { Notebook, Promise }
import ./rules/outcome { outcome_of }
import ./rules/plan { Cut, YearIndex }

live saved = storage.slot("notebook", Notebook {})

// The year that she's pointing at.
pub var year: YearIndex = 0

pub live promise = @saved.value.promise
pub live promised = @promise * tenths_a_tonne
pub live shore = @saved.value.guesses
pub live current = @saved.value.plan
pub live seasons = forecast(@current, @shore)
pub live totals = outcome_of(@seasons)
pub live lower_cuts = Cove.all.map(cove => try_lower(@current, @shore, cove))
pub live season = @seasons[@year]

pub live pinned = @saved.value.compared()
pub live shares_storm = @saved.value.shares_storm

// This is empty while nothing is pinned.
pub live pinned_seasons = if @pinned is some(other) {
  forecast(other, @shore)
} else {
  List<Season>()
}

pub fn calendar_year(index: Int) -> Int { @shore.first_year + index }

pub fn point_at(index: YearIndex) { @year = index }

fn write(change: fn(edit Notebook)) {
  var book = copy @saved.value
  change(edit book)
  @saved.set(book)
}

pub fn set_cut(cove: Cove, cut: Cut) { write(book => book.plan.cuts[Int(cove)] = cut) }

pub fn set_promise(tonnes: Promise) { write(book => book.promise = tonnes) }

// Drops the storm on a year, or lifts it if it's there already.
pub fn toggle_storm(index: YearIndex) {
  write(book => book.plan.storm = if book.plan.storm == index { none } else { index })
  point_at(index)
}

pub fn pin() { write(book => book.pinned = book.plan) }
pub fn unpin() { write(book => book.pinned = none) }
pub fn swap() { write(book => book.swap()) }
pub fn share_storm(is_shared: Bool) { write(book => book.shares_storm = is_shared) }

pub fn revise_bed(cove: Cove, guess: BedGuess, number: Int) {
  write(book => guess.write(edit book.guesses.beds[Int(cove)], number))
}

pub fn revise_shore(guess: ShoreGuess, number: Int) {
  write(book => guess.write(edit book.guesses, number))
}

pub fn restore_guesses() { write(book => book.guesses = Guesses {}) }
