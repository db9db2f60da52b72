// The ways in which a new peacock can come already combed. A pattern gives each place the bearing
// that its flakes face, and so the hour at which they flash.
import math { pi, tau }
import shading { Vec2, sin, smoothstep }
import ./colors
import ./leaning
import ./peacock { Place }
import ./plane

pub table Pattern | label: Str | about: Str {
  display         | "Display"  | "The rows of feathers light in turn, each against the last."
  ripple          | "Ripple"   | "Rings of light spread from the bird to the tips."
  spiral          | "Spiral"   | "Three bright arms wind through the fan."
  uncombed        | "Uncombed" | "The flakes lie almost flat, and wait for you."
}

pub fn Pattern.slope_at(self, place: Place, point: Vec2) -> Vec2 {
  match self {
    :display => leaning.toward(display(place, point))
    :ripple => leaning.toward(point.length() * 15 + grain(place, point))
    :spiral =>
      leaning.toward(plane.bearing_of(point) * 3 + point.length() * 7 + grain(place, point))
    :uncombed => leaning.toward(shading.noise(point * 9) * 14) * 0.3
  }
}

fn display(place: Place, point: Vec2) -> F32 {
  sweep = if place.row % 2 == 1 { place.axis * 2.5 } else { place.axis * -2.5 + pi }
  match place.part {
    :vane => sweep + place.local.y * 0.3 + grain(place, point) - 0.4
    :eye | :pupil => sweep + colors.from_eye(place.local) * 2.6 - 2
    :scale => place.axis.abs() * 3 + place.local.y * 0.9
    :body => point.y * 11 + point.x.abs() * 12 - 0.6 + colors.scallop(point) * 1.4
    :wing => point.y * -22 + point.x.abs() * 30
    :iris | :beak | :crest | :outside => point.x * 70 + pi
  }
}

// A small wobble that follows the barbs and scales, so that a band of light has a feathery edge.
fn grain(place: Place, point: Vec2) -> F32 {
  match place.part {
    :vane => sin(colors.barb(place.local) * tau) * 0.22 + place.local.x.abs() * 0.5
    :eye | :pupil => smoothstep(1, 0, colors.from_eye(place.local)) * 2
    :body => colors.scallop(point) * 0.8
    :scale | :wing | :iris | :beak | :crest | :outside => 0
  }
}
