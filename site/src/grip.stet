// The one press that has hold of the tool or the light. It starts in `begin`, and ends in one of
// two ways: `release` when the person lets go, and `interrupt` for anything else. Either way, what
// the comb, the magnet or the lamp has drawn is still made, but only a release fills.
import shading { Vec2 }
import ./bench
import ./raw_pointer
import ./ring
import ./viewport

// When its pointer was last heard from, that was at the canvas's pixel (x, y), and over `point`.
//
// A finger's press is `held_back`, where it landed, until it moves, lifts or lingers. If a second
// finger comes first, it's a pinch, which mustn't leave a cured spot behind.
data Grip { id: Int, x: F64, y: F64, point: Vec2, held_back: Vec2? }

var current: Grip? = none

pub live is_held = @current is not none
pub live pointer_id = @current?.id
pub live is_held_back = @current?.held_back is not none

// Where a press would be made now, or none if one has been and isn't over.
pub live would_press = if @current is some(grip) { grip.held_back } else { ring.at }

// The world hears at once where a press has landed, even if it's held back.
pub fn begin(event: PointerEvent) {
  point = viewport.point_of(event)
  @current = Grip { id: event.id, x: event.x, y: event.y, point, held_back: point }
  bench.ask(:land(point, viewport.view_of(event).pixel))
  if event.touch { linger() } else { put_tool_down() }
}

action linger() {
  restart if running

  await sleep(250ms)
  put_tool_down()
}

fn put_tool_down() {
  if edit @current is some(grip) and grip.held_back.take() is some(point) { bench.press(point) }
}

// A finger that only trembles `may_be_a_tap` still, and stays held back.
pub fn drag(event: PointerEvent, may_be_a_tap: Bool) {
  grip = @current else return
  if grip.has_slipped(event) { return interrupt() }
  point = viewport.point_of(event)
  @current = Grip { ..grip, x: event.x, y: event.y, point }
  if not may_be_a_tap { put_tool_down() }
  if @is_held_back { return }

  // A straight line in place of the moves that the browser has joined might cross other panes.
  if bench.kit.tool == :fill {
    for part in raw_pointer.joined_moves(event) { bench.ask(:drag(viewport.point_of(part))) }
  }

  bench.ask(:drag(point))
}

// Whether a zoom or a resize has moved the glass under the pointer since it was last heard from.
fn Grip.has_slipped(self, event: PointerEvent) -> Bool {
  now_over = viewport.point_of(PointerEvent { ..event, x: @x, y: @y })
  (now_over - @point).length() > viewport.view_of(event).pixel * 3
}

// A press that's still held back is made now, as a tap.
pub fn release(event: PointerEvent) {
  if @current?.has_slipped(event) == true { call_off_fill() }
  put_tool_down()
  end()
}

// A press that's still held back is never made.
pub fn interrupt() {
  call_off_fill()
  end()
}

fn end() {
  @current = none
  bench.ask(:lift)
}

// The press goes on, and so does any other tool, but letting go will now fill nothing.
pub fn call_off_fill() {
  if bench.kit.tool == :fill and edit @current is some(grip) { grip.held_back = none }
  bench.ask(:call_off_fill)
}
