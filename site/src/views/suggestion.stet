// Asking the almanac for a plan.
import icons { Icon }
import widgets/toasts
import ../almanac
import ../rules/outcome { Outcome, poorer_coves }
import ../rules/search { Search }
import ../words { name_poorer_coves, tonnes }

const trials_between_pauses = 200

action suggest() {
  skip if running

  (start, guesses, promise) = (almanac.plan, almanac.guesses, almanac.promise)
  var search = Search(start, guesses, promise)
  while not search.is_done() {
    search.advance(trials_between_pauses)
    await sleep(1ms)

    // The promise only matters to a plan that stops at it.
    has_new_promise = start.stops and almanac.promise != promise
    if almanac.plan != start or almanac.guesses != guesses or has_new_promise {
      return toasts.show("You made a change meanwhile, so the almanac stopped looking.")
    }
  }

  if search.best_plan() == start {
    return toasts.show("The almanac found no better plan than yours.")
  }

  if almanac.adopt(search.best_plan()) {
    poorer = name_poorer_coves(poorer_coves(almanac.seasons))
    toasts.show("{summary(almanac.outcome)} {poorer}", duration: 9s)
  }
}

fn summary(found: Outcome) -> Text {
  if found.leaves_shore_poorer() {
    return "No plan was found that leaves the shore as it is today. This one came nearest."
  }

  leanest = tonnes(found.leanest_landing)
  "This plan lands at least {leanest} a year, and leaves the shore as a whole no poorer."
}

pub view SuggestButton() {
  live aim = if almanac.plan.stops {
    "Look for a plan that leaves the shore as a whole no poorer, then keeps the promise, even in "
      + "the worst storm, and then leaves the most weed standing"
  } else {
    "Look for the largest promise that leaves the shore as a whole no poorer"
  }

  <button data-tip={@aim} on.click={suggest()}>
    <Icon name={icons.feather}/>
    if suggest.running { "Reckoning…" } else { "Suggest a plan" }
  </button>
}
