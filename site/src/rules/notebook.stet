// All that she has written down, which the browser keeps between visits.
import json { Json }
import ./guesses { Guesses }
import ./plan { Plan, Promise }

pub data Notebook {
  promise: Promise = 30,
  plan: Plan = Plan {},
  pinned: Plan? = none,
  // Whether the pinned plan gets the present plan's weather in place of its own.
  shares_storm: Bool = false,
  // Both plans always run on these, so that they're compared on the same shore.
  guesses: Guesses = Guesses {},
}

pub Notebook is Json

// The pinned plan, in the weather that it's compared in.
pub fn Notebook.compared(self) -> Plan? {
  claim (result is none) == (@pinned is none)
  claim if result is some(shown) and @pinned is some(kept) {
    shown.cuts == kept.cuts
      and shown.stops == kept.stops
      and shown.storm == (if @shares_storm { @plan.storm } else { kept.storm })
  }

  pinned = try @pinned
  if @shares_storm { Plan { ..pinned, storm: @plan.storm } } else { pinned }
}

pub fn Notebook.swap(edit self) {
  // The two plans that she sees trade places, and neither is changed.
  claim if old @compared() is some(other) { @plan == other and @compared() == old @plan }
  claim if old @pinned is none { self == old self }
  claim self == Notebook { ..old self, plan: @plan, pinned: @pinned }

  if edit @pinned is some(pinned) {
    (@plan.cuts, pinned.cuts) = (pinned.cuts, @plan.cuts)
    (@plan.stops, pinned.stops) = (pinned.stops, @plan.stops)
    if not @shares_storm { (@plan.storm, pinned.storm) = (pinned.storm, @plan.storm) }
  }
}

spec fn swapped(book: Notebook) -> Notebook {
  var changed = book
  changed.swap()
  changed
}

// Swapping loses nothing, even what isn't being shown.
pub proof fn swaps_back(book: Notebook) { claim swapped(swapped(book)) == book }
