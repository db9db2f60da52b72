// The tools, and what one of them does to a flake in one step. It only proposes, and flake.stet
// decides.
import math { tau }
import shading { Vec2, exp, sin, smoothstep, vec2 }
import ./chart { Pane }
import ./leaning
import ./peacock
import ./plane

// `reach` is the tool's radius at its usual size. Fill has only a tip, and makes no touches.
pub table Tool | label: Str | reach: F32 | hint: Str {
  comb         | "Comb"     | 0.085      | "Stroke the way the arrow points to flash now. On any feather, left is dawn, up is noon, right is dusk and down is midnight."
  magnet       | "Magnet"   | 0.27       | "Hold or drag the magnet to tip the flakes up in curved bands."
  lamp         | "Lamp"     | 0.07       | "The lamp cures the glaze for good. What it has shone on will never move again."
  fill         | "Fill"     | 0          | "Press or drag over panes, and let go to fill them. Cured flakes stay. Escape calls it off. Take back undoes the last fill."
}

// A tool's move in one step. If there's an `only_piece`, the rest of the peacock is masked off.
pub data Touch { tool: Tool, from: Vec2, to: Vec2, radius: F32, only_piece: u32? = none }

// How firmly a point is touched, from 0 to 1.
pub fn Touch.grip(self, point: Vec2, pane: Pane) -> F32 {
  if @only_piece is some(piece) and peacock.piece_of(pane) != piece { return 0 }
  core: F32 = if @tool == :comb { 0.55 } else { 0.85 }
  smoothstep(@radius, @radius * core, plane.offset_from_line(point, @from, @to).length())
}

// The slope that a flake is turned toward, and how much of the way it goes if it's fully gripped.
pub fn Touch.pull(self, point: Vec2) -> (Vec2, F32) {
  match @tool {
    :comb => @comb_pull(point)
    :magnet => @magnet_pull(point)
    :lamp | :fill => (Vec2.zero(), 0)
  }
}

// The lamp's beam has a sharp edge, at the tool's radius.
pub fn Touch.cures(self, point: Vec2, pane: Pane) -> Bool {
  @tool == :lamp and @grip(point, pane) > 0
}

// ## The comb

pub const tooth_spacing: F32 = 0.034

// How far a point is to one side of the comb's path.
pub fn Touch.sideways(self, point: Vec2) -> F32 {
  (@to - @from).normalize_or_zero().cross(point - @to)
}

// How much of the way round the comb brings a flake. It's the distance that turns them, so a comb
// that's held still does nothing.
pub fn Touch.comb_share(self) -> F32 { 1 - exp((@to - @from).length() * -4.5 / @radius) }

// The flakes are turned to face the way that the comb goes, with a slight groove for each tooth.
fn Touch.comb_pull(self, point: Vec2) -> (Vec2, F32) {
  groove = sin(@sideways(point) * (tau / tooth_spacing)) * 0.14
  (leaning.toward(plane.bearing_of(@to - @from) + groove), @comb_share())
}

// ## The magnet

// A bar magnet's poles are this share of its reach to either side.
pub const pole_offset: F32 = 0.22

// The field is equally strong along ovals, which pinch in between the poles. Each oval tips its
// flakes a different way, so the light picks out a few of them at a time.
fn field_bearing(offset: Vec2, radius: F32) -> F32 {
  pole = vec2(radius * pole_offset, 0)
  ((offset - pole).length() * (offset + pole).length()).sqrt() / radius * (tau * 2)
}

// A moving magnet lets go of each flake as it passes, and so leaves bands that follow its path.
fn Touch.magnet_pull(self, point: Vec2) -> (Vec2, F32) {
  travel = @to - @from
  bearing = field_bearing(plane.offset_from_line(point, @from, @to), @radius)
  is_passed = travel.length() > 0.0003 and (point - @from).dot(travel) < 0
  (leaning.toward(bearing), if is_passed { 0 } else { min(0.16 + travel.length() * 100, 1) })
}
