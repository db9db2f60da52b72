// The mouse, the pen and the fingers on the canvas. This sorts their events into those that move
// the view, those that only move the ring, and those that belong to the grip.
import page
import tab
import extra/gestures { Motion }
import ./grip
import ./keys
import ./raw_pointer
import ./ring
import ./viewport

// All the pointers that are down.
var pointers = gestures.Pointers.new()

// Two fingers move the view, and so does a drag with Shift or with another button. There's no grip
// meanwhile.
var is_moving_view = false

pub fn press(event: PointerEvent) {
  grip.call_off_fill()
  @pointers.press(event)
  @is_moving_view = @pointers.count() > 1 or event.button != 0 or event.shift
  if @is_moving_view {
    grip.interrupt()
    ring.hide()
  } else {
    ring.go_to(event)
    grip.begin(event)
  }
}

pub fn move(event: PointerEvent) {
  notice_unheard_lift(event)
  motion = @pointers.move(event)
  if @is_moving_view {
    if motion is some(seen) { move_view(seen, event.width, event.height) }
  } else if not grip.is_held or grip.pointer_id == event.id {
    ring.go_to(event)
    grip.drag(event, motion is none)
  }
}

pub fn lift(event: PointerEvent) {
  @pointers.lift(event)
  if @is_moving_view and @pointers.count() == 0 {
    @is_moving_view = false
    enter(event)
  }

  if grip.pointer_id == event.id { grip.release(event) }
}

pub fn cancel(event: PointerEvent) {
  count_as_up(event)
  grip.interrupt()
  ring.hide()
}

// Its bit among the buttons that are down.
const main_button = 1

// A mouse or a pen sends no `pointerup` if it's let go elsewhere, or while another button is down.
fn notice_unheard_lift(event: PointerEvent) {
  if event.touch or (grip.pointer_id != event.id and not @is_moving_view) { return }
  buttons = raw_pointer.buttons(event) else return
  if buttons & main_button == 0 and grip.is_held { grip.interrupt() }
  if buttons == 0 { count_as_up(event) }
}

fn count_as_up(event: PointerEvent) {
  @pointers.cancel(event)
  if @pointers.count() == 0 { @is_moving_view = false }
}

// A pointer or a key may be let go while the person is looking at another tab.
task interrupt_when_hidden {
  run while not tab.visible

  keys.blur()
  grip.interrupt()
  (@pointers, @is_moving_view) = (gestures.Pointers.new(), false)
}

// The canvas may grow to reach a mouse that's still.
pub fn enter(event: PointerEvent) {
  if ring.at is none and not @is_moving_view { ring.go_to(event) }
}

// A tool that's down stays with the pointer that has it, and one that the keys aim stays with them.
pub fn leave() {
  if not grip.is_held and not ring.is_aimed_by_keys { ring.hide() }
}

// ## The view

// No event tells of a change in the canvas's size, as when Fill is picked or left.
pub fn follow_glass() {
  box = page.rect("canvas") else return
  viewport.resize(box.width, box.height)
  if not grip.is_held { ring.follow_glass(box.width, box.height) }
}

fn move_view(motion: Motion, width: F64, height: F64) {
  follow_glass()
  if viewport.move(motion, width, height) { grip.call_off_fill() }
}

pub fn zoom_by(factor: F64) {
  move_view(Motion { x: 0.5, y: 0.5, scale: factor }, 1.0, 1.0)
}

// Shows what's beyond the edge that a pointer has run into by `dx` and `dy`.
pub fn push_view(event: PointerEvent) {
  motion = Motion { x: event.x, y: event.y, dx: -event.dx, dy: -event.dy }
  move_view(motion, event.width, event.height)
}

pub fn turn_wheel(event: PointerEvent) {
  event.prevent_default()
  move_view(gestures.wheel(event, always_zooms: true), event.width, event.height)
  if not grip.is_held { ring.go_to(event) }
}
