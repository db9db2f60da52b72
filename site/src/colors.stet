// The colors of the mirrors, by where they're poured. Each pane has a few that go well together, so
// that stirring marbles it and doesn't turn it gray.
import shading { Rgb, Vec2, cos, fract, noise, rgb, sin, smoothstep, vec2 }
import ./peacock { Place }

pub const midnight = rgb(0.012, 0.012, 0.2)
pub const cobalt = rgb(0.015, 0.1, 0.95)
pub const turquoise = rgb(0.01, 0.68, 0.85)
pub const teal = rgb(0.0, 0.36, 0.34)
pub const emerald = rgb(0.015, 0.56, 0.15)
pub const lime = rgb(0.36, 0.68, 0.04)
pub const gold = rgb(1.0, 0.56, 0.05)
pub const copper = rgb(0.82, 0.22, 0.035)
pub const violet = rgb(0.36, 0.06, 0.8)
pub const pearl = rgb(0.95, 0.9, 0.8)

pub fn at(place: Place, point: Vec2) -> Rgb {
  match place.part {
    :vane => vane(place)
    :eye => gold.mix(copper, smoothstep(0.8, 0.5, (place.local - peacock.pupil_center).length()))
    :pupil => pupil(place.local - peacock.pupil_center)
    :scale => gold
      .mix(lime, smoothstep(0.6, -0.8, place.local.y))
      .mix(emerald, smoothstep(-0.8, -2.6, place.local.y))
    :body => body(point)
    :wing => wing(point)
    :iris => midnight
    :beak => pearl
    :crest => turquoise
    :outside => shading.black
  }
}

// How far out from the middle of its eye a point of a feather is, where the eye's rim is 1.
pub fn from_eye(local: Vec2) -> F32 { (local / peacock.eye_radii).length() }

// The barbs slant away from the shaft, and this counts them from the tip toward the quill.
pub fn barb(local: Vec2) -> F32 { (local.x.abs() * 1.3 - local.y) * 2.2 }

fn vane(place: Place) -> Rgb {
  (light, dark) = match place.row {
    1 => (lime, emerald)
    2 => (emerald.mix(lime, 0.25), teal)
    else => (emerald.mix(turquoise, 0.3), teal.mix(cobalt, 0.15))
  }

  ring = from_eye(place.local)
  shaft = smoothstep(0.07, 0.03, place.local.x.abs()) * smoothstep(0, -0.3, place.local.y)
  dark
    .mix(light, smoothstep(-0.5, 0.5, sin(barb(place.local) * 6.28)))
    .mix(violet.mix(cobalt, 0.3), smoothstep(1.42, 1.35, ring))
    .mix(lime, smoothstep(1.27, 1.22, ring))
    .mix(gold, shaft)
}

// The dark middle has a notch toward the quill.
fn pupil(offset: Vec2) -> Rgb {
  notch = smoothstep(0.16, 0, offset.x.abs()) * smoothstep(0, -0.15, offset.y) * 0.1
  ring = offset.length() + notch
  turquoise.mix(cobalt, smoothstep(0.3, 0.26, ring)).mix(midnight, smoothstep(0.21, 0.15, ring))
}

// How far a point of the body is from the top of the small feather that it's in, from 0 to 1.
pub fn scallop(point: Vec2) -> F32 { fract(point.y * 19 - cos(point.x * 62).abs() * 0.6) }

fn body(point: Vec2) -> Rgb {
  sheen = smoothstep(0.6, 1, scallop(point)) * smoothstep(-0.3, -0.1, point.y)
  cobalt
    .mix(violet, smoothstep(0.1, 0.45, point.y))
    .mix(turquoise, sheen * 0.55)
    .mix(pearl, face_stripes(point))
}

// One white stripe curves over the bird's eye, and another under it.
fn face_stripes(point: Vec2) -> F32 {
  offset = point - peacock.birds_eye
  ring = (offset * vec2(0.62, 1)).length()
  smoothstep(0.028, 0.024, ring) * smoothstep(0.004, 0.008, offset.y.abs())
}

fn wing(point: Vec2) -> Rgb {
  bars = sin((point.y + point.x.abs() * 0.9) * 150 + noise(point * 40) * 3)
  pearl
    .mix(gold, 0.5)
    .mix(copper * 0.4, smoothstep(-0.5, 0.1, bars))
    .mix(copper, smoothstep(0.22, 0.3, point.y))
}
