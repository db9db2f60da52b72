// Leans as floats, for the code that works out where flakes should turn. A slope is a vector that
// points the way a flake faces, and whose length is the tangent of its tilt.
import shading { Vec2, vec2 }
import ./flake { Lean, Slope, full_slope }
import ./plane

// The light circles the window at about 33 degrees to the glass, so a flake has to be tipped up by
// half of that to catch it. Which way it faces then decides the hour at which it flashes.
pub const catching_tilt: F32 = 0.3

// The slope that flashes when the light is at this bearing.
pub fn toward(bearing: F32) -> Vec2 { plane.heading(bearing) * catching_tilt }

pub fn slope_of(lean: Lean) -> Vec2 { vec2(F32(lean.x), F32(lean.y)) / full_slope }

pub fn lean_of(slope: Vec2) -> Lean { turned(Lean { x: 0, y: 0 }, slope) }

// This adds in whole numbers, so a change of zero gives exactly the same lean.
pub fn turned(lean: Lean, change: Vec2) -> Lean {
  Lean { x: added(lean.x, change.x), y: added(lean.y, change.y) }
}

fn added(slope: Slope, change: F32) -> Slope {
  (slope + plane.whole(change * full_slope, 2 * full_slope)).clamp(-full_slope, full_slope)
}

expect lean_of(vec2(0.5, -7)) == Lean { x: 2048, y: -4096 }
expect slope_of(Lean { x: 2048, y: -4096 }) == vec2(0.5, -1)
