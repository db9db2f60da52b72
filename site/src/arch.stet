// The window around the peacock: its clear panes, its colored border, and the wall that it's set
// in.
import math { pi }
import shading { Rgb, Vec2, exp, floor, fract, noise, random, rgb, smoothstep, vec2 }
import ./garden
import ./plane
import ./shapes
import ./sky { Sky, flame }
import ./view { View }

const radii = vec2(1.52, 1.27)
const border_width: F32 = 0.052
const stone_width: F32 = 0.2
pub const sill: F32 = 0.425

// A bar of lead runs out from the fan for each hour of the day.
const bar_spacing = F32(pi) / 12
const tile_spacing = bar_spacing / 3

// How far inside the opening a point is. Below the hub, the sides go straight down.
pub fn inside(point: Vec2) -> F32 { shapes.oval(vec2(point.x, min(point.y, 0)), radii) }

// The distance to the middle of the nearest of the window's own leads. The bars are thinner than
// the rest, so they count as a little farther.
pub fn gap_to_lead(point: Vec2) -> F32 {
  depth = inside(point)
  if depth < 0 or point.y > sill { return max(depth.abs(), point.y - sill) }
  spacing = if depth < border_width { tile_spacing } else { bar_spacing }
  has_bars = depth < border_width or is_beside_fan(point)
  bar = if has_bars { gap_to_spoke(point, spacing) + 0.0022 } else { 1 }
  min(min(depth, (depth - border_width).abs()), bar)
}

// The bars begin behind the fan, and there are none below it.
fn is_beside_fan(point: Vec2) -> Bool {
  point.length() > 0.8 and plane.bearing_of(point).abs() < bar_spacing * 7
}

fn gap_to_spoke(point: Vec2, spacing: F32) -> F32 {
  (fract(plane.bearing_of(point) / spacing) - 0.5).abs() * spacing * point.length()
}

// Which of the wedges between the spokes a point is in.
fn wedge(point: Vec2, spacing: F32) -> Int {
  (plane.bearing_of(point) / spacing).round().to_int_clamped(-999, 999)
}

pub fn color_at(point: Vec2, view: View, sky: Sky) -> Rgb {
  depth = inside(point)
  if depth < 0 or point.y > sill { return wall(point, sky) }

  // The glass was made by hand, so each pane bends the view in its own way.
  pane = wedge(point, bar_spacing).clamp(-7, 7).abs()
  ripple = vec2(noise(point * 11), noise(point * 11 + 40)) - 0.5
  seen = garden.color_at(point + ripple * 0.006, view, sky) * (0.88 + random(pane) * 0.2)
  if depth > border_width { return seen }
  tile_color(wedge(point, tile_spacing)) * ((seen + sky.ambient) * (0.16 + noise(point * 45) * 0.3))
}

fn tile_color(tile: Int) -> Rgb {
  match tile.abs() % 3 {
    0 => rgb(1.5, 0.55, 0.03)
    else => rgb(0.02, 0.42, 0.36).mix(rgb(0.04, 0.14, 0.75), random(tile.abs()))
  }
}

// The stone is lit by the window and the lantern, and falls away into the dark.
fn wall(point: Vec2, sky: Sky) -> Rgb {
  out = -inside(point)
  (joint, stone) = if out < 0 {
    (point.y - sill + 0.004, 0)
  } else if out < stone_width {
    (min(gap_to_spoke(point, bar_spacing / 2), stone_width - out), wedge(point, bar_spacing / 2))
  } else {
    coursed_stone(point, out - stone_width)
  }

  grain = noise(point * 14) * 0.4 + noise(point * 60) * 0.25 + random(stone) * 0.35
  daylight = (sky.ambient + sky.beam * 0.06) * (exp(max(out, 0) * -4.5) * 0.13 + 0.008)
  lamplight = flame * (sky.lantern * 0.05 / (0.3 + (point - sky.lantern_at).length_squared() * 6))
  rgb(1, 0.8, 0.66) * (daylight + lamplight)
    * ((0.4 + grain) * (0.3 + smoothstep(0, 0.009, joint) * 0.7))
}

// The distance to the nearest joint, and a number for the stone.
fn coursed_stone(point: Vec2, from_arch: F32) -> (F32, Int) {
  course = floor(point.y / 0.14)
  along = point.x / 0.3 + course * 0.5
  joint = min(
    (0.5 - (fract(along) - 0.5).abs()) * 0.3,
    (0.5 - (fract(point.y / 0.14) - 0.5).abs()) * 0.14,
  )
  (min(joint, from_arch), (course * 57 + floor(along)).to_int_clamped(-9999, 9999))
}
