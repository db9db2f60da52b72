// The keys that work on the glass. They act as one more pointer, so they follow the same rules.
import page
import shading { Vec2, vec2 }
import ./bench
import ./grip
import ./plane
import ./pointer
import ./ring
import ./sky
import ./taking_back
import ./viewport

// No real pointer has this.
pub const id = -1

// The tool crosses this share of the canvas's shorter side in a second.
const speed: F32 = 0.3

var held = Set<Text>()
var is_space_down = false

// Enter goes the way of the comb's arrow, so that a stroke can set any hour.
fn heading_of(key: Str) -> Vec2? {
  match key {
    "ArrowLeft" => vec2(-1, 0)
    "ArrowRight" => vec2(1, 0)
    "ArrowUp" => vec2(0, -1)
    "ArrowDown" => vec2(0, 1)
    "Enter" => plane.heading(sky.bearing_at(bench.minute))
    else => none
  }
}

pub fn press(event: KeyEvent) {
  // A Mac doesn't report a key that's let go while Command is down.
  if event.ctrl or event.alt or event.meta {
    if @is_space_down { taking_back.note_modifier() }
    return interrupt()
  }

  if event.key != " " and heading_of(event.key) is none { return }
  event.prevent_default()
  if event.repeat { return }

  // The tool is never put down where it can't be seen.
  if event.key == " " and ring.at is not none {
    pointer.press(event_at(Vec2.zero()) else return)
    @is_space_down = true
    return
  }

  if event.key != " " { @held.add(event.key) }
  steer(0.02)
}

pub fn lift(event: KeyEvent) {
  _ = @held.swap_remove(event.key)
  if event.key == " " or not (event.ctrl or event.meta) { taking_back.forget_modifier() }
  if event.key == " " { release_space() }
  if event.key == "Tab" { steer(0) }
}

// A key that's let go while the focus is elsewhere is never reported.
pub fn blur() {
  taking_back.forget_modifier()
  interrupt()
}

// No key counts as held any more, and Space is lifted without filling.
fn interrupt() {
  @held = Set()
  if @is_space_down { grip.call_off_fill() }
  release_space()
}

fn release_space() {
  if not replace(edit @is_space_down, false) { return }
  pointer.lift(event_at(Vec2.zero()) else PointerEvent { id })
}

task follow_keys {
  run while @held.size > 0

  var last_frame = await Window.next_frame()
  loop {
    now = await Window.next_frame()
    steer(F32(min(now - last_frame, 100.0) / 1000.0))
    last_frame = now
  }
}

// At the canvas's edge, a tool that isn't down pushes the view along.
fn steer(seconds: F32) {
  var heading = Vec2.zero()
  for key in @held {
    heading += heading_of(key) else panic("only keys with a heading are held")
  }

  stride = heading.normalize_or_zero() * (speed * seconds)
  event = event_at(stride) else return
  if not @is_space_down { pointer.push_view(event) }
  pointer.move(event)
}

// The event of a pointer that has gone this far from the tool, in shorter sides of the canvas.
// `dx` and `dy` are the part of that move that the canvas's edge has stopped.
fn event_at(stride: Vec2) -> PointerEvent? {
  box = try page.rect("canvas")
  size = vec2(F32(box.width), F32(box.height))
  whole = PointerEvent { id, width: box.width, height: box.height }
  uv = ring.at.map(point => viewport.view_of(whole).uv_of(point)) else vec2(0.5, 0.5)
  from = (uv * size).max(Vec2.zero()).min(size)
  wanted = from + stride * min(size.x, size.y)
  to = wanted.max(Vec2.zero()).min(size)
  stopped = wanted - to
  PointerEvent { ..whole, x: F64(to.x), y: F64(to.y), dx: F64(stopped.x), dy: F64(stopped.y) }
}
