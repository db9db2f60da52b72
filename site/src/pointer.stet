// The mouse, the pen and the fingers on the canvas. They work the tools, and move the view.
import browser
import page
import shading { Vec2 }
import tab
import extra/gestures { Motion }
import ./bench
import ./keys
import ./ring
import ./viewport

var pointers = gestures.Pointers.new()

// Two fingers move the view, and so does a drag with Shift or with another button.
var is_moving_view = false

// A finger's press is held back until it moves, lifts or lingers. If a second finger comes first,
// it's a pinch, which mustn't leave a cured spot behind. The world hears at once where it landed.
var waiting_press: Vec2? = none

// The one pointer that has hold of the tool or the light. When it was last heard from, it was at
// the canvas's pixel (x, y), and over `point`.
data Grip { id: Int, x: F64, y: F64, point: Vec2 }
var grip: Grip? = none

pub live is_down = @grip is not none

// Where a press would be made now, or none if one has been and isn't over.
pub live would_press = if @grip is none { ring.at } else { @waiting_press }

fn grip_of(event: PointerEvent) -> Grip {
  Grip { id: event.id, x: event.x, y: event.y, point: viewport.point_of(event) }
}

// Whether a zoom or a resize has moved the glass under the pointer since then.
fn Grip.has_slipped(self, event: PointerEvent) -> Bool {
  now_over = viewport.point_of(PointerEvent { ..event, x: @x, y: @y })
  (now_over - @point).length() > viewport.view_of(event).pixel * 3
}

pub fn press(event: PointerEvent) {
  call_off_fill()
  @pointers.press(event)
  @is_moving_view = @pointers.count() > 1 or event.button != 0 or event.shift
  if @is_moving_view {
    drop_tool()
    return
  }

  ring.go_to(event)
  (@waiting_press, @grip) = (viewport.point_of(event), grip_of(event))
  bench.ask(:land(viewport.point_of(event), viewport.view_of(event).pixel))
  if event.touch { linger() } else { put_tool_down() }
}

action linger() {
  restart if running

  await sleep(250ms)
  put_tool_down()
}

fn put_tool_down() {
  if @waiting_press.take() is some(point) { bench.press(point) }
}

// Only letting go fills, so whatever else ends a stroke calls this first. Other tools go on.
pub fn call_off_fill() {
  if bench.kit.tool == :fill { @waiting_press = none }
  bench.ask(:call_off_fill)
}

// The world calls off a stroke that's held, in place of taking back a fill. But it hasn't heard of
// a finger's press that's held back, and Ctrl has already ended one that Space holds.
pub fn take_back() {
  if keys.take_interruption() or @waiting_press is not none {
    call_off_fill()
  } else {
    bench.ask(:take_back)
  }
}

// The pointer may be let go while the person is looking at another tab.
task let_go_when_hidden {
  run while not tab.visible

  keys.let_go()
  let_go()
  (@pointers, @is_moving_view) = (gestures.Pointers.new(), false)
}

// Lets go of the tool or the light. What's been drawn is still made, unless it's a fill.
fn let_go() {
  call_off_fill()
  (@waiting_press, @grip) = (none, none)
  bench.ask(:lift)
}

fn drop_tool() {
  let_go()
  ring.hide()
}

// A mouse or a pen sends no `pointerup` if it's let go elsewhere, or while another button is down.
fn notice_release(event: PointerEvent) {
  if event.touch or (@grip?.id != event.id and not @is_moving_view) { return }
  buttons = raw_event(event)?.buttons else return
  if buttons & main_button == 0 and @grip is not none { let_go() }
  if buttons == 0 { forget(event) }
}

// Its bit among the buttons that are down.
const main_button = 1

fn raw_event(event: PointerEvent) -> browser.PointerEvent? {
  browser.event_of(event.handle)?.as<browser.PointerEvent>()
}

fn forget(event: PointerEvent) {
  @pointers.cancel(event)
  if @pointers.count() == 0 { @is_moving_view = false }
}

pub fn move(event: PointerEvent) {
  notice_release(event)
  motion = @pointers.move(event)
  if @is_moving_view {
    if motion is some(seen) { move_view(seen, event) }
    return
  }

  if @grip is some(held) and held.id != event.id { return }
  if @grip?.has_slipped(event) == true { drop_tool() }
  ring.go_to(event)
  if @grip is none { return }
  @grip = grip_of(event)
  if motion is not none { put_tool_down() }
  if @waiting_press is not none { return }
  if bench.kit.tool == :fill {
    for point in points_on_the_way(event) { bench.ask(:drag(point)) }
  }

  bench.ask(:drag(viewport.point_of(event)))
}

// A browser joins the moves that come between two frames, and a straight line in their place might
// cross other panes. An older one doesn't say what it has joined.
fn points_on_the_way(event: PointerEvent) -> List<Vec2> {
  raw = raw_event(event) else return []
  joined = raw.get_coalesced_events() catch _ { return [] }
  (left, top) = (event.client_x - event.x, event.client_y - event.y)
  joined.map(part => {
    viewport.point_of(PointerEvent { ..event, x: part.client_x - left, y: part.client_y - top })
  })
}

pub fn lift(event: PointerEvent) {
  @pointers.lift(event)
  if @is_moving_view and @pointers.count() == 0 {
    @is_moving_view = false
    enter(event)
  }

  if @grip?.id != event.id { return }
  if @grip?.has_slipped(event) == true { call_off_fill() }
  @grip = none
  put_tool_down()
  bench.ask(:lift)
}

pub fn cancel(event: PointerEvent) {
  forget(event)
  drop_tool()
}

// The canvas may grow to reach a mouse that's still.
pub fn enter(event: PointerEvent) {
  if ring.at is none and not @is_moving_view { ring.go_to(event) }
}

// A tool that's down stays with the pointer that has it, and one that the keys aim stays with them.
pub fn leave() {
  if @grip is none and not ring.is_aimed_by_keys { ring.hide() }
}

// ## The view

// No event tells of a change in the canvas's size, as when Fill is picked or left.
pub fn follow_glass() {
  box = page.rect("canvas") else return
  viewport.resize(box.width, box.height)
  if @grip is none { ring.follow_glass(box.width, box.height) }
}

pub fn zoom_by(factor: F64) { follow(Motion { x: 0.5, y: 0.5, scale: factor }, 1.0, 1.0) }

fn move_view(motion: Motion, event: PointerEvent) { follow(motion, event.width, event.height) }

fn follow(motion: Motion, width: F64, height: F64) {
  follow_glass()
  if viewport.move(motion, width, height) { call_off_fill() }
}

// Shows what's beyond the edge that a pointer has run into by `dx` and `dy`.
pub fn push_view(event: PointerEvent) {
  move_view(Motion { x: event.x, y: event.y, dx: -event.dx, dy: -event.dy }, event)
}

pub fn turn_wheel(event: PointerEvent) {
  event.prevent_default()
  move_view(gestures.wheel(event, always_zooms: true), event)
  if @grip is none { ring.go_to(event) }
}
