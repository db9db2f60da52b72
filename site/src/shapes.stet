// Outlines to cut glass by. Each function says how far inside its shape a point is, and gives a
// negative number for a point that's outside.
import shading { Vec2, mix, saturate, vec2 }
import ./plane

pub fn circle(point: Vec2, center: Vec2, radius: F32) -> F32 { radius - (point - center).length() }

// This is only exact near the edge, which is where it matters.
pub fn oval(offset: Vec2, radii: Vec2) -> F32 {
  (scaled, steepness) = ((offset / radii).length(), (offset / (radii * radii)).length())
  if scaled < 0.01 { min(radii.x, radii.y) } else { (1 - scaled) * scaled / steepness }
}

// A line with round ends, whose radius changes evenly along it.
pub fn limb(point: Vec2, from: Vec2, from_radius: F32, to: Vec2, to_radius: F32) -> F32 {
  along = plane.share_along(point, from, to)
  circle(point, from.mix(to, along), mix(from_radius, to_radius, along))
}

// A strip that runs along the y axis up to 0, and then closes in a pointed arch of this height.
pub fn pointed_arch(point: Vec2, half_width: F32, height: F32) -> F32 {
  setback = (height * height - half_width * half_width) / (2 * half_width)
  setback + half_width - vec2(point.x.abs() + setback, max(point.y, 0)).length()
}

// Both shapes, with the corner between them filled in.
pub fn blend(one: F32, other: F32, reach: F32) -> F32 {
  overlap = saturate(1 - (one - other).abs() / reach)
  max(one, other) + overlap * overlap * reach / 4
}

expect oval(vec2(0, 2), vec2(1, 2)) == 0 and oval(vec2(0, 0), vec2(1, 2)) == 1
expect pointed_arch(vec2(0, 2), 1, 2) == 0 and pointed_arch(vec2(0.5, -9), 1, 2) == 0.5
