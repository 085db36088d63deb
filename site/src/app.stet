import widgets/toasts
import widgets/tooltips
import ./almanac
import ./rules/plan { year_count }
import ./views/charts { Charts }
import ./views/comparison { Comparison }
import ./views/guessing { Guessing }
import ./views/hatching { Hatching }
import ./views/ledger { Ledger }
import ./views/shore { Shore }
import ./views/storm { StormNote }
import ./views/tools { Tools, hear_key }
import ./views/verdict { TideNote, Verdict, WeedNote }
import ./views/worth { KnifeNote }
import ./views/years { YearRule }

view Page() {
  <main class="almanac light" on.keydown={hear_key(event)}>
    <Hatching/>
    <header class="masthead">
      <h1>"The Resting Shore"</h1>
      <p>
        "A rockweed cutter’s almanac for the years {almanac.calendar_year(0)} to {almanac.calendar_year(year_count - 1)}, "
        "showing what the weed and the tides will allow"
      </p>
      <Tools/>
    </header>
    <div class="leaf">
      <div class="body">
        <Shore/>
        <YearRule/>
        <Charts/>
      </div>
      <aside class="margin" aria-label="Notes on the plan" tabindex="-1">
        <Verdict/>
        if almanac.pinned is some(pinned) { <Comparison pinned={pinned}/> }
        <KnifeNote/>
        <WeedNote/>
        <TideNote/>
        <StormNote/>
      </aside>
    </div>
    <Ledger/>
    <Guessing/>
    <toasts.ToastList/>
    <tooltips.Tooltips/>
  </main>
}
