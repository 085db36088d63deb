// The five coves side by side.
import ../almanac
import ../rules/bed { BedYear, height_at }
import ../rules/coves { Cove }
import ../rules/decade { Season }
import ../rules/guesses { Bed, Guesses }
import ../words { tonnes }
import ./cutting { Cutting }
import ./plate { Plate }
import ./screen
import ./worth { LowerCutHint }

live top = scale_top(almanac.seasons + almanac.pinned_seasons, almanac.guesses)

// All the plates share one scale, which is a metre unless some weed outgrows that.
fn scale_top(seasons: [Season], guesses: Guesses) -> Int {
  var tallest = 100
  for season in seasons {
    for cove, bed_year in season.beds {
      tallest = max(tallest, height_at(guesses.beds[cove], bed_year.standing + bed_year.landed))
    }
  }

  tallest.ceil_div(20) * 20
}

fn caption(bed: Bed, bed_year: BedYear, is_due: Bool) -> Text {
  height = "{height_at(bed, bed_year.standing)} cm"
  if not is_due { return "Resting, at {height}" }
  if bed_year.ready == 0 { return "Too short to cut, at {height}" }
  if bed_year.wanted == 0 { return "Not needed, at {height}" }
  if bed_year.landed == 0 { return "No tide left to cut it, at {height}" }
  if bed_year.is_stopped() { return "Stopped at {height}, for {tonnes(bed_year.landed)}" }
  verb = if bed_year.landed < bed_year.ready { "Part cut" } else { "Cut" }
  "{verb} to {height}, for {tonnes(bed_year.landed)}"
}

pub view Shore() {
  <section class="coves" aria-label="The coves">
    for cove in Cove.all { <CoveColumn cove={cove}/> }
  </section>
}

// On a narrow screen the charts are far below the coves, so small copies stay in sight over them.
pub view Miniatures() {
  if screen.is_narrow {
    <div class="miniatures" aria-hidden="true">
      for cove in Cove.all {
        <div><Plate cove={cove} top={@top}/>{cove.title}</div>
      }
    </div>
  }
}

view CoveColumn(cove: Cove) {
  live is_due = almanac.plan.cuts[Int(cove)].is_due(almanac.year)

  <article class="cove cove-{cove.name}" aria-label={cove.title}>
    <h2>
      <svg class="swatch" viewBox="0 0 14 14" aria-hidden="true">
        <rect class="shade-{cove.name}" x="1" y="1" width="12" height="12"/>
      </svg>
      {cove.title}
    </h2>
    <p class="character">{cove.character}</p>
    <Plate cove={cove} top={@top}/>
    <p class="caption" class.due={@is_due}>
      {caption(almanac.guesses.beds[Int(cove)], almanac.season.beds[Int(cove)], @is_due)}
    </p>
    <Cutting cove={cove}/>
    <LowerCutHint cove={cove}/>
  </article>
}
