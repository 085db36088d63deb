// A field for a whole number. The page follows each key, so that it never answers for one number
// while she's looking at another. Until her entry is one that's allowed, the old number stands.
import widgets/toasts
import ../almanac

data Entry { text: Text, old_number: Int }

fn Entry.allowed(self, limits: (Int, Int)) -> Int? {
  typed = try @text.to_int()
  if limits.0 <= typed <= limits.1 { typed } else { none }
}

fn Entry.outcome(self, limits: (Int, Int)) -> Int { @allowed(limits) else @old_number }

pub view NumberField(noun: Str, number: Int, limits: (Int, Int), on.fill: Int, ...input) {
  var latest: Entry? = none

  // Her entry is over if something else changes the number, such as Undo or another tab.
  live entry = if @latest?.outcome(limits) == number { @latest } else { none }
  live is_refused = @entry is some(entry) and entry.allowed(limits) is none

  fn follow(text: Str) {
    typed = Entry { text, old_number: @entry?.old_number else number }
    @latest = typed
    on.fill(typed.outcome(limits))
  }

  fn finish() {
    if @is_refused {
      rule = if @entry?.text.to_int() is none {
        "a whole number"
      } else {
        "from {limits.0} to {limits.1}"
      }

      toasts.show("That {noun} must be {rule}, so it stays at {number}.", kind: :warning)
    }

    @latest = none
    almanac.finish_step()
  }

  fn step(change: Int) {
    follow("{(number + change).clamp(limits.0, limits.1)}")
    finish()
  }

  // It's a text field, since the browser's number field drops a key such as a comma unheard.
  <input
    type="text"
    role="spinbutton"
    inputmode="numeric"
    autocomplete="off"
    aria-invalid={@is_refused}
    aria-valuenow={number}
    aria-valuemin={limits.0}
    aria-valuemax={limits.1}
    value={@entry?.text else "{number}"}
    on.focus={almanac.read_again()}
    on.input={follow(value)}
    // A refused entry has changed nothing, so Ctrl+Z is left to take back her typing.
    on.keydown={if @is_refused { event.stop_propagation() }}
    on.keydown.up.prevent={step(1)}
    on.keydown.down.prevent={step(-1)}
    on.change={finish()}
    on.blur={finish()}
    ...
  />
}
