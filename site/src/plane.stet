// The plane of the window. The hub of the peacock's fan is at (0, 0), the fan's radius is 1, and y
// runs down. A bearing is an angle in radians, clockwise from straight up.
import math { pi, tau }
import shading { Vec2, modulo, saturate, sin, cos, vec2 }
import ./chart { Spot }

const cells_per_unit = 240
const steps_per_unit = cells_per_unit * chart.steps_per_cell

pub const cell_size = F32(1) / cells_per_unit

// The part of the plane that the chart covers.
pub const chart_size = vec2(chart.columns, chart.rows) / cells_per_unit
pub const chart_corner = vec2(-chart_size.x / 2, -1.06)

pub fn point_of(spot: Spot) -> Vec2 {
  chart_corner + vec2(F32(spot.x), F32(spot.y)) / steps_per_unit
}

// The nearest spot on the chart.
pub fn spot_of(point: Vec2) -> Spot { moved(Spot { x: 0, y: 0 }, point - chart_corner) }

// This adds in whole numbers, so an offset of zero gives exactly the same spot.
pub fn moved(spot: Spot, offset: Vec2) -> Spot {
  Spot {
    x: (spot.x + whole(offset.x * steps_per_unit, chart.width)).clamp(0, chart.width - 1),
    y: (spot.y + whole(offset.y * steps_per_unit, chart.height)).clamp(0, chart.height - 1),
  }
}

// The nearest whole number that's no further than `limit` from zero.
pub inline fn whole(number: F32, limit: i32) -> i32 {
  require limit >= 0

  i32(number.round().to_int_clamped(-limit, limit))
}

pub fn heading(bearing: F32) -> Vec2 { vec2(sin(bearing), -cos(bearing)) }

// A GPU may give anything for the angle of (0, 0), so that point is nudged.
pub fn bearing_of(offset: Vec2) -> F32 { offset.x.atan2(1e-9 - offset.y) }

// The same bearing, from -pi to pi.
pub fn wrapped(bearing: F32) -> F32 { modulo(bearing + pi, tau) - pi }

// How far along a line its nearest point to `point` is, from 0 to 1.
pub fn share_along(point: Vec2, from: Vec2, to: Vec2) -> F32 {
  saturate((point - from).dot(to - from) / max((to - from).length_squared(), 1e-12))
}

pub fn offset_from_line(point: Vec2, from: Vec2, to: Vec2) -> Vec2 {
  point - from.mix(to, share_along(point, from, to))
}

expect (point_of(spot_of(vec2(0.3, -0.7))) - vec2(0.3, -0.7)).length() < 0.0001
expect spot_of(vec2(-5, 5)) == Spot { x: 0, y: chart.height - 1 }
expect bearing_of(heading(2)).is_near(2, 0.0001) and heading(1).x > 0 and heading(0).y == -1
