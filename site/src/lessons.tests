// What the page teaches about the comb, and whether it's true.
import shading { Vec2, vec2 }
import ./flake { Flake }
import ./mirror
import ./peacock
import ./plane
import ./pour
import ./sky { Sky }
import ./stroke { Kit }
import ./studio { Studio }
import ./touch { Tool }
import ./world { World }

const leftmost_eye = vec2(-0.858, 0)

fn is_near(flake: Flake, point: Vec2, radius: F32) -> Bool {
  (plane.point_of(flake.spot) - point).length() < radius
}

// The flakes along the middle of a straight stroke through a point, once the comb has gone.
fn combed_through(point: Vec2, heading: Vec2) -> List<Flake> {
  panes = peacock.panes()
  nearby = pour.flakes(panes, :display).filter(flake => is_near(flake, point, 0.1))
  var world = World(Studio(panes, nearby), 0)
  world.obey(:press(point - heading * 0.15, Kit {}))
  world.obey(:drag(point + heading * 0.15))
  world.obey(:lift)
  while world.stroke is not none { world.step(false) }
  world.studio.glaze.flakes.items().filter(flake => is_near(flake, point, 0.03))
}

fn percent_flashing(flakes: [Flake], hour: Int) -> Int {
  light = Sky(sky.bearing_at(hour * 60), 0).catch_lean
  flakes.count(flake => mirror.flash(flake.lean, light) > 0) * 100 / flakes.size
}

test "a stroke at the morning sun sets the leftmost eye for noon, so the hint doesn't ask for one" {
  to_sun = (sky.light_at(sky.bearing_at(9 * 60)) - leftmost_eye).normalize_or_zero()
  flakes = combed_through(leftmost_eye, to_sun)
  expect percent_flashing(flakes, 9) < 20 and percent_flashing(flakes, 12) > 80
  expect not Tool.comb.hint.contains("toward the sun")
}
