import widgets/dialog
import widgets/toasts
import widgets/tooltips
import ./almanac
import ./rules/plan { year_count }
import ./views/charts { Charts }
import ./views/comparison { Comparison }
import ./views/guessing { Guessing }
import ./views/hatching { Hatching }
import ./views/ledger { Ledger }
import ./views/note { Note }
import ./views/screen
import ./views/shore { Miniatures, Shore }
import ./views/storm_note { StormNote }
import ./views/tide_note { TideNote }
import ./views/tools { Tools, hear_key }
import ./views/verdict { Verdict }
import ./views/weed_note { WeedNote }
import ./views/worth { KnifeNote }
import ./views/years { YearRule }

// Wherever it's called from, Restore never replaces her guesses until she has said so.
claim before almanac.restore_guesses() { dialog.confirm returned true }

view Page() {
  <main class="almanac light" on.keydown={hear_key(event)}>
    <Hatching/>
    <Masthead/>
    if almanac.is_unreadable {
      <p class="unread" role="alert">
        "Your saved work couldn’t be read, so this plan and these guesses may not be yours."
      </p>
    }
    <div class="leaf">
      <div class="body">
        <Shore/>
        <YearRule/>
        if screen.is_narrow { <Verdict/> }
        <Miniatures/>
        <Charts/>
      </div>
      <Margin/>
    </div>
    <Ledger/>
    <Guessing/>
    <dialog.ConfirmDialog/>
    <toasts.ToastList/>
    <tooltips.Tooltips/>
  </main>
}

view Masthead() {
  live years = "{almanac.calendar_year(0)} to {almanac.calendar_year(year_count - 1)}"

  <header class="masthead">
    <h1>"The Resting Shore"</h1>
    <p>
      "A rockweed cutter’s almanac for the years "<span class="year-span">{@years}</span>", "
      "showing what the weed and the tides will allow"
    </p>
    <Tools/>
  </header>
}

view Margin() {
  <aside class="margin" aria-label="Notes on the plan" tabindex="-1">
    if not screen.is_narrow { <Verdict/> }
    if almanac.pinned is some(pinned) {
      <Comparison pinned={pinned}/>
    } else {
      <Note heading="To the reader.">
        "Set how high the knife passes in each cove, and how long the bed then rests. Point at any "
        "year to see its fronds: the red line is your knife, and the pale weed is what you took. "
        "Pin a plan to try another against it."
      </Note>
    }
    <KnifeNote/>
    <WeedNote/>
    <TideNote/>
    <StormNote/>
  </aside>
}
