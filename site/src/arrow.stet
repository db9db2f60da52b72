// The arrow at the comb's rim. It shows which way to stroke so that the flakes flash under the
// present light, which is the same way wherever the comb is.
import shading { Rgb, Vec2, black, rgb, vec2 }
import ./cursor { Cursor }
import ./plane
import ./shapes
import ./view { View }

const yellow = rgb(5, 2.6, 0)

// Its length is this share of the canvas's shorter side, so it looks the same at every zoom.
const length_share: F32 = 0.055

// `at` is the arrow's middle.
pub data Arrow { at: Vec2, heading: Vec2, length: F32 }

// The arrow for a light at this bearing, if the tool is a comb and any of it is in view. Close up,
// the rim may be off the canvas, and then the arrow stands halfway to the canvas's edge.
pub fn on_rim(cursor: Cursor, bearing: F32, view: View) -> Arrow? {
  is_in_view = (view.nearest_to(cursor.at) - cursor.at).length() <= cursor.radius
  if cursor.tool != :comb or not is_in_view { return none }

  heading = plane.heading(bearing)
  length = min(view.camera.size.x, view.camera.size.y) * length_share
  room = max(view.room_ahead(cursor.at, heading), 0)
  distance = if cursor.radius < room { cursor.radius + length * 0.35 } else { room / 2 }
  at = view.nearest_to(cursor.at + heading * distance, margin: length * 0.65)
  Arrow { at, heading, length }
}

// It has a black edge, so that it shows against the sun, the flakes and the night.
pub fn Arrow.over(self, behind: Rgb, point: Vec2, view: View) -> Rgb {
  offset = (point - @at) / @length
  (along, across) = (offset.dot(@heading), @heading.cross(offset).abs())
  head = min(along + 0.05, (0.5 - along) * 0.55 - across * 0.835)
  shaft = shapes.limb(vec2(across, along), vec2(0, -0.4), 0.1, vec2(0, 0), 0.1)
  inside = max(head, shaft) * @length
  behind.mix(black, view.coverage(inside + @length * 0.08)).mix(yellow, view.coverage(inside))
}
