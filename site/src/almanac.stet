// The page's state, and the only ways to change it.
import storage
import extra/undo
import widgets/toasts
import ./rules/bed { tenths_a_tonne }
import ./rules/coves { Cove }
import ./rules/decade { Season, forecast }
import ./rules/guesses { Guesses }
import ./rules/lower { try_lower }
import ./rules/notebook { Notebook }
import ./rules/outcome { outcome_of }
import ./rules/plan { Cut, Plan, Promise, YearIndex, year_count }
import ./rules/revising { BedGuess, ShoreGuess }
import ./rules/tally { tally_of }
import ./rules/weather { try_weather }

// Only the area `:unsent` outlasts a killed browser. Earlier versions of the page saved in
// `:local`, so a notebook that's there stands until her next change.
live earlier = storage.slot("notebook", Notebook {})

live saved =
  storage.slot("notebook", @earlier.value, area: :unsent, on.outside_change: forget_history())

pub live is_unreadable = @saved.is_unreadable or (@saved.found is none and @earlier.is_unreadable)

var history = undo.History<Notebook>.new()

// The notebook before the drag or the typing that's under way, which is undone as one step.
var step_start: Notebook? = none
live is_mid_step = @step_start is some(start) and start != @saved.value

pub live can_undo = @history.can_undo() or @is_mid_step
pub live can_redo = @history.can_redo() and not @is_mid_step

// The year that she's pointing at.
pub var year: YearIndex = 0

pub live promise = @saved.value.promise

// The promise is written in whole tonnes, and every weight that it's set against is in tenths.
pub live promise_in_tenths = @promise * tenths_a_tonne

pub live guesses = @saved.value.guesses
pub live plan = @saved.value.plan
pub live seasons = forecast(@plan, @guesses, @promise)
pub live outcome = outcome_of(@seasons)
pub live weather = try_weather(@plan, @guesses, @promise)
pub live lower_cuts = Cove.all.map(cove => try_lower(@plan, @guesses, @promise, cove))
pub live season = @seasons[@year]

pub live tallies =
  List.filled_by(year_count, year => tally_of(@seasons[year], @plan, @guesses, year))

pub live pinned = @saved.value.compared()
pub live shares_storm = @saved.value.shares_storm

// This is empty while nothing is pinned.
pub live pinned_seasons = if @pinned is some(other) {
  forecast(other, @guesses, @promise)
} else {
  List<Season>()
}

pub fn calendar_year(year: Int) -> Int { @guesses.first_year + year }

pub fn point_at(year: YearIndex) { @year = year }

// Takes in any work of another tab's that this one hasn't yet heard of.
pub fn read_again() { @saved.read_again() }

// Returns true if there was such work. A step that she took on the older page is then dropped,
// since saving it would erase that work.
fn catch_up() -> Bool {
  shown = copy @saved.value
  read_again()
  if @saved.value == shown { return false }
  toasts.show(
    "Another tab had changed the almanac, so that wasn’t done. Here is the newer work.",
    kind: :warning,
    duration: 9s,
  )

  true
}

// Makes a change that's part of a step, such as one move of a drag or one key of a number.
fn write_part(change: fn(edit Notebook)) {
  if catch_up() { return }
  var book = copy @saved.value
  change(edit book)
  if book == @saved.value { return }
  if @step_start is none { @step_start = @saved.value }
  @saved.set(book)
}

pub fn finish_step() {
  if @step_start.take() is some(start) and start != @saved.value { @history.record(start) }
}

fn write(change: fn(edit Notebook)) {
  finish_step()
  write_part(change)
  finish_step()
}

// Once another tab has written, undoing would erase its work.
fn forget_history() {
  @history.clear()
  @step_start = none
}

pub fn step_back() {
  if catch_up() { return }
  finish_step()
  var book = copy @saved.value
  if @history.undo(edit book) { @saved.set(book) }
}

pub fn step_forward() {
  if catch_up() { return }
  finish_step()
  var book = copy @saved.value
  if @history.redo(edit book) { @saved.set(book) }
}

pub fn slide_cut(cove: Cove, cut: Cut) { write_part(book => book.plan.cuts[Int(cove)] = cut) }
pub fn set_cut(cove: Cove, cut: Cut) { write(book => book.plan.cuts[Int(cove)] = cut) }

pub fn set_promise(tonnes: Promise) { write_part(book => book.promise = tonnes) }
pub fn set_stopping(stops: Bool) { write(book => book.plan.stops = stops) }

// Drops the storm on a year, or lifts it if it's there already.
pub fn toggle_storm(year: YearIndex) {
  write(book => book.plan.storm = if book.plan.storm == year { none } else { year })
  point_at(year)
}

pub fn pin() { write(book => book.pinned = book.plan) }
pub fn unpin() { write(book => book.pinned = none) }
pub fn swap() { write(book => book.swap()) }
pub fn share_storm(is_shared: Bool) { write(book => book.shares_storm = is_shared) }

// Takes up a suggested plan. Her own is pinned beside it, unless she has pinned one already.
// Returns false if it gave way to another tab's work.
pub fn adopt(suggested: Plan) -> Bool {
  write(book => {
    if book.pinned is none { book.pinned = book.plan }
    book.plan = suggested
  })

  @plan == suggested
}

pub fn revise_bed(cove: Cove, guess: BedGuess, number: Int) {
  write_part(book => guess.write(edit book.guesses.beds[Int(cove)], number))
}

pub fn revise_shore(guess: ShoreGuess, number: Int) {
  write_part(book => guess.write(edit book.guesses, number))
}

pub fn restore_guesses() { write(book => book.guesses = Guesses {}) }
