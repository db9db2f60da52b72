// The part of the window that the canvas shows.
import shading { Camera2d, Vec2, saturate, sign, vec2 }
import extra/zoomable/zoom { Zoom }

// The canvas shows at least this much, around this point, until it's zoomed in.
const least_size = vec2(2.56, 1.92)
const middle = vec2(0, -0.31)

// `pixel` is the size of one of the canvas's pixels, in the plane's units.
pub data View { camera: Camera2d, pixel: F32 }

pub fn View.new(width: Int, height: Int, zoom: Zoom = Zoom.new()) -> View {
  pixels = vec2(F32(max(width, 1)), F32(max(height, 1)))
  whole = pixels * (least_size / pixels).max_abs_component()
  center = middle + (vec2(F32(zoom.x), F32(zoom.y)) - 0.5) * whole
  size = whole / F32(zoom.scale)
  View { camera: Camera2d { top_left: center - size / 2, size }, pixel: size.y / pixels.y }
}

// `uv` runs from (0, 0) to (1, 1) across the canvas.
pub fn View.point_at(self, uv: Vec2) -> Vec2 { @camera.top_left + uv * @camera.size }

pub fn View.uv_of(self, point: Vec2) -> Vec2 { (point - @camera.top_left) / @camera.size }

// The nearest point that's on the canvas, and at least `margin` from its edges.
pub fn View.nearest_to(self, point: Vec2, margin: F32 = 0) -> Vec2 {
  point.max(@camera.top_left + margin).min(@camera.top_left + @camera.size - margin)
}

// How far it is from a point to the canvas's edge, going by this heading.
pub fn View.room_ahead(self, point: Vec2, heading: Vec2) -> F32 {
  from_middle = point - @point_at(vec2(0.5, 0.5))
  room = (@camera.size / 2 - from_middle * heading.map(sign)) / (heading.abs() + 1e-6)
  min(room.x, room.y)
}

// How much of a pixel a shape covers, when the pixel's center is this far inside it.
pub fn View.coverage(self, inside: F32) -> F32 { saturate(inside / @pixel + 0.5) }

// A zoom, and the size of the canvas that it's for. A zoom has its middle as a share of all that
// the canvas can show, which is another place on a canvas of another shape.
pub data Framing { width: Int = 1, height: Int = 1, zoom: Zoom = Zoom.new() }

pub fn Framing.view(self) -> View { View(@width, @height, @zoom) }

// Keeps the same place in the middle, as far as the view's edges allow.
pub fn Framing.resized(self, width: Int, height: Int) -> Framing {
  if (width, height) == (@width, @height) { return self }
  wanted = View(width, height).uv_of(@view().point_at(vec2(0.5, 0.5)))
  margin = 0.5 / @zoom.scale
  (x, y) = (F64(wanted.x).clamp(margin, 1.0 - margin), F64(wanted.y).clamp(margin, 1.0 - margin))
  Framing { width, height, zoom: Zoom.new(scale: @zoom.scale, x: x, y: y) }
}

test "the whole fan fits a canvas of any shape" {
  (width, height) = each((1600, 700), (390, 800))
  view = View(width, height)
  expect view.uv_of(vec2(-1, -1)).x > 0 and view.uv_of(vec2(-1, -1)).y > 0
  expect view.uv_of(vec2(1, 0.5)).x < 1 and view.uv_of(vec2(1, 0.5)).y < 1
}

test "a canvas that changes shape keeps its middle, unless it would then show what's beyond the edge" {
  wide = Framing { width: 1600, height: 400, zoom: Zoom.new(scale: 4.0, x: 0.6, y: 0.2) }
  expect (wide.view().point_at(vec2(0.5, 0.5)) - vec2(0.768, -0.886)).length() < 0.0001
  expect (wide.resized(800, 600).view().point_at(vec2(0.5, 0.5)) - vec2(0.768, -0.886)).length()
    < 0.0001

  far_left = Framing { ..wide, zoom: Zoom.new(scale: 4.0, x: 0.125, y: 0.5) }
  expect (far_left.resized(800, 600).view().point_at(vec2(0, 0.5)) - vec2(-1.28, -0.31)).length()
    < 0.0001
  expect Framing {}.resized(800, 600).zoom == Zoom.new()
}
