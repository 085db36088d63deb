// Asking the almanac for a plan.
import icons { Icon }
import widgets/toasts
import ../almanac
import ../rules/outcome { Outcome }
import ../rules/search { Search }
import ../words { tonnes }
import ./verdict { name_poorer_coves }

const trials_between_pauses = 200

action suggest() {
  skip if running

  (start, shore) = (almanac.current, almanac.shore)
  var hunt = Search(start, shore, almanac.promise)
  while not hunt.is_done() {
    hunt.advance(trials_between_pauses)
    await sleep(1ms)
    if almanac.current != start or almanac.shore != shore {
      return toasts.show("You made a change meanwhile, so the almanac stopped looking.")
    }
  }

  if hunt.best_plan() == start {
    return toasts.show("The almanac found no better plan than yours.")
  }

  if almanac.adopt(hunt.best_plan()) {
    toasts.show("{summary(almanac.totals)} {name_poorer_coves(almanac.seasons)}", duration: 9s)
  }
}

fn summary(found: Outcome) -> Text {
  if found.standing_at_end < found.standing_today {
    return "No plan was found that leaves the shore as it is today. This one came nearest."
  }

  leanest = tonnes(found.leanest_landing)
  "This plan lands at least {leanest} a year, and leaves the shore as a whole no poorer."
}

pub view SuggestButton() {
  <button
    data-tip="Look for the largest promise that leaves the shore no poorer"
    on.click={suggest()}
  >
    <Icon name={icons.feather}/>
    if suggest.running { "Reckoning…" } else { "Suggest a plan" }
  </button>
}
