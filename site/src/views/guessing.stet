// The model's assumptions, laid out as blanks that she can write over.
import fields
import extra/data_table
import widgets/dialog
import ../almanac
import ../rules/coves { Cove }
import ../rules/guesses { Guesses }
import ../rules/revising { BedGuess, ShoreGuess }
import ../words { tonnes }
import ./note { Note }
import ./number_field { NumberField }

pub data BedRow { cove: Cove }
pub BedRow is fields.Fields

const rows = Cove.all.map(cove => BedRow { cove })

const columns = [data_table.column("cove", "Cove", sortable: false)]
  + BedGuess.all.map(guess => column_for(guess))

fn column_for(guess: BedGuess) -> data_table.Column {
  data_table.column(guess.name, guess.label, sortable: false, numeric: true, has_data: false)
}

action ask_to_restore() {
  skip if running

  is_wanted = await dialog.confirm(
    "Replace your guesses with the invented ones?",
    accept: "Restore",
    decline: "Keep mine",
    is_destructive: true,
  )

  if is_wanted { almanac.restore_guesses() }
}

pub view Guessing() {
  <section class="leaf guessing">
    <div class="body">
      <header class="row">
        <h2 class="leaf-title">
          "The Guesses" <small>"write over any that you know better"</small>
        </h2>
        <button class="end" disabled={almanac.guesses == Guesses {}} on.click={ask_to_restore()}>
          "Restore the guesses"
        </button>
      </header>
      <p class="effect">
        "On these guesses your plan lands " <b>{tonnes(almanac.outcome.total_landed)}</b>
        " in all and " <b>{tonnes(almanac.outcome.leanest_landing)}</b>
        " in its leanest year, and leaves "
        <b>{tonnes(almanac.outcome.standing_at_end)}</b>
        " standing."
      </p>
      <BedGuesses/>
      <ShoreGuesses/>
    </div>
    <aside class="margin" aria-label="How the almanac reckons"><ModelNotes/></aside>
  </section>
}

view BedGuesses() {
  live table = data_table.table(rows, row => row.cove.name, columns)

  <data_table.Table table={@table} label="Guesses for each cove">
    view cell(row, field) {
      bed = almanac.guesses.beds[Int(row.cove)]
      if BedGuess.from_name(field) is some(guess) {
        <Blank
          label="{guess.label} at {row.cove.title}"
          number={guess.read(bed)}
          unit={guess.unit}
          limits={guess.limits(bed)}
          on.fill={almanac.revise_bed(row.cove, guess, value)}
        />
      } else {
        {row.cove.title}
      }
    }
  </data_table.Table>
}

view ShoreGuesses() {
  <div class="sentences">
    for guess in ShoreGuess.all {
      <label>
        {guess.label}
        <span class="leader"></span>
        <Blank
          label={guess.label}
          number={guess.read(almanac.guesses)}
          unit={guess.unit}
          limits={(guess.low, guess.high)}
          on.fill={almanac.revise_shore(guess, value)}
        />
      </label>
    }
  </div>
}

view Blank(label: Str, number: Int, unit: Str, limits: (Int, Int), on.fill: Int) {
  <span class="blank">
    <NumberField
      aria-label={label}
      noun="guess"
      number={number}
      limits={limits}
      on.fill={on.fill(value)}
    />
    <i>{unit}</i>
  </span>
}

view ModelNotes() {
  <Note heading="A caution.">
    "These coves are invented, and no figure here was surveyed. Measure your own, and learn the "
    "lawful cutting height, before you promise anything."
  </Note>
  <Note heading="Of the year.">
    "Winter and any storm take their share, spring grows what is left, and in summer you cut. "
    "Each cove cut costs its hours of fetch and carry besides."
  </Note>
  <Note heading="Of growth.">
    "A bed has one height, and weighs in proportion. It makes its best growth when half grown, "
    "three quarters of that when a quarter grown, and none when full. "
    "Cut fronds must sprout new tips, and so lose part of the next spring."
  </Note>
  <Note heading="Of the moon.">
    "The tides swell and shrink over 18.6 years, and are greatest in about 2034."
  </Note>
}
