// The tools, and what one of them does to a flake in one step. It only proposes, and flake.stet
// decides.
import math { tau }
import shading { Vec2, exp, sin, smoothstep }
import ./chart { Pane }
import ./leaning
import ./peacock
import ./plane

pub table Tool | label: Str | hint: Str {
  comb | "Comb" | "Stroke the glaze. The flakes will flash when the light is where you stroked toward."
}

// A tool's move in one step. If there's an `only_piece`, the rest of the peacock is masked off.
pub data Touch { tool: Tool, from: Vec2, to: Vec2, radius: F32, only_piece: u32? = none }

// How firmly a point is touched, from 0 to 1.
pub fn Touch.grip(self, point: Vec2, pane: Pane) -> F32 {
  if @only_piece is some(piece) and peacock.piece_of(pane) != piece { return 0 }
  smoothstep(@radius, @radius * 0.55, plane.offset_from_line(point, @from, @to).length())
}

// The slope that a flake is turned toward, and how much of the way it goes if it's fully gripped.
pub fn Touch.pull(self, point: Vec2) -> (Vec2, F32) {
  match @tool {
    :comb => @comb_pull(point)
  }
}

// ## The comb

pub const tooth_spacing: F32 = 0.034

// How far a point is to one side of the comb's path.
pub fn Touch.sideways(self, point: Vec2) -> F32 {
  (@to - @from).normalize_or_zero().cross(point - @to)
}

// The flakes are turned to face the way that the comb goes, with a slight groove for each tooth.
// It's the distance that turns them, so a comb that's held still does nothing.
fn Touch.comb_pull(self, point: Vec2) -> (Vec2, F32) {
  travel = @to - @from
  groove = sin(@sideways(point) * (tau / tooth_spacing)) * 0.14
  (leaning.toward(plane.bearing_of(travel) + groove), 1 - exp(travel.length() * -4.5 / @radius))
}
