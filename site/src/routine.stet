// What the artist does, from her first stroke to her last.
import shading { Vec2, mix }
import ./plane
import ./stroke { Kit }

pub table Stage | caption: Str {
  sundial       | "The artist combs each feather outward: left for dawn, up for noon and right for dusk."
  curing        | "She cures three eyes with the lamp. Nothing can move those flakes now."
  reworking     | "She reworks the feathers around them with the magnet, and the cured eyes stay as they were."
  banding       | "A long sweep of the magnet leaves bands, which will ripple as the light moves."
  lantern       | "Last, she combs the bird downward, to catch the lantern at night."
}

// A place by its bearing from the hub, in degrees, and its distance. Her arm swings about the hub.
data Reach { degrees: F32, distance: F32 }

pub type Gesture {
  pub readonly stage: Stage,
  pub readonly kit: Kit,
  pub readonly steps: Int,
  from: Reach,
  to: Reach,
}

// Where the tool is as `progress` goes from 0 to 1.
pub fn Gesture.point_at(self, progress: F32) -> Vec2 {
  bearing = mix(@from.degrees, @to.degrees, progress).to_radians()
  plane.heading(bearing) * mix(@from.distance, @to.distance, progress)
}

fn reach(degrees: F32, distance: F32) -> Reach { Reach { degrees, distance } }

const outer_eye_distance: F32 = 0.858

pub fn gestures() -> List<Gesture> {
  top_eyes = [
    reach(-15, outer_eye_distance),
    reach(0, outer_eye_distance),
    reach(15, outer_eye_distance),
  ]
  List.filled_by(13, k => comb_outward(F32(k) * 15 - 90))
    + top_eyes.map(eye => hold(:curing, Kit { tool: :lamp, size: 0.95, is_masked: true }, eye))
    + top_eyes.map(eye => hold(:reworking, Kit { tool: :magnet, size: 0.8, is_masked: true }, eye))
    + [sweep_magnet(), comb_down(-1), comb_down(1), comb_down(0)]
}

fn comb_outward(degrees: F32) -> Gesture {
  kit = Kit { size: 1.4 }
  Gesture { stage: :sundial, kit, steps: 48, from: reach(degrees, 0.56), to: reach(degrees, 1.02) }
}

fn hold(stage: Stage, kit: Kit, at: Reach) -> Gesture {
  Gesture { stage, kit, steps: 50, from: at, to: at }
}

fn sweep_magnet() -> Gesture {
  kit = Kit { tool: :magnet, size: 1.05 }
  Gesture { stage: :banding, kit, steps: 420, from: reach(-125, 0.42), to: reach(125, 0.42) }
}

// `side` is -1 or 1 for a wing, and 0 for the breast.
fn comb_down(side: F32) -> Gesture {
  (from, to) = (reach(180 - side * 60, 0.03 + side.abs() * 0.14), reach(180 - side * 19, 0.38))
  Gesture { stage: :lantern, kit: Kit { size: 1.3, is_masked: true }, steps: 70, from, to }
}
