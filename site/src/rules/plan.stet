// What she decides: how each cove is cut, whether she stops at her promise, and which year she
// tries a storm in.
import ./bed { Knife }
import ./coves { cove_count }

pub const year_count = 10

// Years are counted from 0, which is the first season of the decade.
pub type YearIndex = Int where 0 <= it < year_count

pub const longest_rest = 6
pub type RestYears = Int where 0 <= it <= longest_rest

// The wet tonnes that she owes her buyer each year.
pub const smallest_promise = 1
pub const largest_promise = 500
pub type Promise = Int where smallest_promise <= it <= largest_promise

pub data Cut { knife: Knife, rest: RestYears, first: YearIndex }

pub data Plan {
  cuts: [Cut; cove_count] = usual_cuts,
  storm: YearIndex? = none,
  // Whether she ends a year's cutting once it has landed her promise.
  stops: Bool = false,
}

const usual_cuts = [
  Cut { knife: 20, rest: 3, first: 0 },
  Cut { knife: 20, rest: 3, first: 1 },
  Cut { knife: 25, rest: 3, first: 2 },
  Cut { knife: 30, rest: 3, first: 3 },
  Cut { knife: 30, rest: 3, first: 4 },
]

pub fn Cut.is_due(self, year: Int) -> Bool { year >= @first and (year - @first) % (@rest + 1) == 0 }

// This is none in a year when the cove rests.
pub fn Cut.knife_in(self, year: Int) -> Knife? {
  claim (result is none) == (not @is_due(year))
  claim result is none or result == @knife

  if @is_due(year) { @knife } else { none }
}

// A cove is first cut in the year that she chose, and after each cut it has just its rest.
pub proof fn rests_between_cuts(cut: Cut, year: YearIndex, later: YearIndex) {
  claim cut.is_due(cut.first) and (year >= cut.first or not cut.is_due(year))
  claim if cut.is_due(year) and year < later <= year + cut.rest + 1 {
    cut.is_due(later) == (later == year + cut.rest + 1)
  }
}

test "two years of rest is a cut in every third year" {
  cut = Cut { knife: 30, rest: 2, first: 4 }
  expect List.filled_by(year_count, year => year).filter(year => cut.is_due(year)) == [4, 7]
}
