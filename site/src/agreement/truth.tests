// "All charts agree." Each test in this folder reads one part of the page, and compares it with
// the proved forecast. They add up the coves for themselves, and use none of the views' helpers.
import test_tabs { BrowserTab, open_tab }
import ../helpers/trying { store_notebook }
import ../rules/bed { BedYear }
import ../rules/decade { Season, forecast }
import ../rules/guesses { Guesses }
import ../rules/notebook { Notebook }
import ../rules/samples { varied_notebooks }
import ../rules/tides { hours_in }

// What the page ought to show. `pinned` is empty while nothing is pinned.
pub data Truth { book: Notebook, seasons: List<Season>, pinned: List<Season> }

pub fn Truth.new(book: Notebook) -> Truth {
  pinned = if book.compared() is some(other) {
    forecast(other, book.guesses, book.promise)
  } else {
    List<Season>()
  }

  Truth { book, seasons: forecast(book.plan, book.guesses, book.promise), pinned }
}

// Whether she has stopped for the year, once she has been to this cove and the nearer ones.
pub fn Truth.has_stopped(self, year: Int, cove: Int) -> Bool {
  @book.plan.stops and @seasons[year].beds[..=cove].sum(it => Int(it.landed)) == @book.promise * 10
}

// This goes by the weed and not the hours: she leaves some above the knife, and hasn't stopped.
pub fn Truth.runs_out_at(self, year: Int, cove: Int) -> Bool {
  bed_year = @seasons[year].beds[cove]
  bed_year.landed < bed_year.ready and not @has_stopped(year, cove)
}

pub fn Truth.runs_out_in(self, year: Int) -> Bool {
  [0, 1, 2, 3, 4].any(cove => @runs_out_at(year, cove))
}

// The tides in her season, once any storm has kept her home.
pub fn Truth.workable_tides(self, year: Int) -> Int {
  lost = if @book.plan.storm == year { @book.guesses.tides_lost_to_storm } else { 0 }
  max(@book.guesses.tides_a_season - lost, 0)
}

// She goes out again and again, until she has had this many hours of that year's low water.
pub fn Truth.tides_taken(self, year: Int, hours: Int) -> Int {
  // A hundred tides of an hour each give as many hours as the moon's percentage.
  moon = hours_in(Guesses { ..@book.guesses, tides_a_season: 100, minutes_a_tide: 60 }, year, false)
  var tides = 0
  while tides * @book.guesses.minutes_a_tide * moon / 6000 < hours { tides += 1 }
  tides
}

// An amount for the whole shore, year by year.
pub fn yearly(seasons: [Season], amount: fn(BedYear) -> Int) -> List<Int> {
  seasons.map(season => season.beds.sum(amount))
}

pub fn in_tonnes(tenths: Int) -> Text { (F64(tenths) / 10.0).to_fixed(1) }

pub fn on_every_notebook(look: fn(BrowserTab, Truth)) { on_notebooks(varied_notebooks(), look) }

// The notebooks share a tab, which is quicker, and shows up anything that isn't drawn afresh.
pub fn on_notebooks(books: [Notebook], look: fn(BrowserTab, Truth)) {
  tab = open_tab("/")
  for book in books {
    store_notebook(tab, book)
    look(tab, Truth(book))
  }
}
