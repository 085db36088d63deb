// The buttons in the masthead, and their keys.
import icons { Icon }
import widgets/shortcuts
import ../almanac
import ./comparison { PinButton }
import ./suggestion { SuggestButton }

type Step = back | forward

const commands = [
  shortcuts.Command { id: Step.back, label: "Undo", keys: "mod+z" },
  shortcuts.Command { id: Step.forward, label: "Redo", keys: "mod+shift+z" },
]

var listener = shortcuts.Listener()

// These keys work in the number fields too, since what she types there is a step like any other.
pub fn hear_key(key: KeyEvent) {
  step = @listener.press(KeyEvent { ..key, in_text_field: false }, commands) else return
  match step {
    :back => almanac.step_back()
    :forward => almanac.step_forward()
  }
}

pub view Tools() {
  <div class="row tools">
    <button
      aria-label="Undo"
      data-tip="Undo"
      disabled={not almanac.can_undo}
      on.click={almanac.step_back()}
    >
      <Icon name={icons.undo_2}/>
    </button>
    <button
      aria-label="Redo"
      data-tip="Redo"
      disabled={not almanac.can_redo}
      on.click={almanac.step_forward()}
    >
      <Icon name={icons.redo_2}/>
    </button>
    <SuggestButton/>
    <PinButton/>
  </div>
}
