// Take back's button and keys. While a stroke of Fill is held, they only call that off.
//
// `World.obey` sees to that for a stroke that's held in the world, and that's proved. But the world
// can't see a press that's held back, or one that the asking has itself just ended. `ask` has all
// of those cases, and nothing else on the page decides.
import ./bench
import ./grip

// Whether Ctrl or Command has ended a stroke of Fill that Space held, and both are still down.
var has_modifier_ended_a_stroke = false

// The keys and the button both take two moves, and the first of them calls off a stroke. That's
// Ctrl before Z, and the button's press before its click.
fn ask(has_button_ended_a_stroke: Bool = false) {
  if has_button_ended_a_stroke { return }
  if replace(edit @has_modifier_ended_a_stroke, false) or grip.is_held_back {
    grip.call_off_fill()
  } else {
    bench.ask(:take_back)
  }
}

pub fn press_keys(event: KeyEvent) {
  if bench.kit.tool == :fill and not event.repeat { ask() }
}

// A modifier has gone down while Space was holding the tool.
pub fn note_modifier() {
  if bench.kit.tool == :fill { @has_modifier_ended_a_stroke = true }
}

pub fn forget_modifier() { @has_modifier_ended_a_stroke = false }

pub view TakeBack() {
  var was_pressed_in_a_stroke = false

  <button
    class="ghost"
    disabled={not bench.can_take_back}
    data-tip="Give the flakes of the last fill their old colors"
    on.pointerdown={@was_pressed_in_a_stroke = grip.is_held}
    on.keydown={@was_pressed_in_a_stroke = false}
    on.click={ask(has_button_ended_a_stroke: replace(edit @was_pressed_in_a_stroke, false))}
  >
    "Take back"
  </button>
}
