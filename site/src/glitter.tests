import ./flake { Lean }
import ./chart { Spot }

fn white_flake(lean: Lean) -> Flake {
  Flake { serial: 5, color: 0xffff_ffff, spot: Spot { x: 0, y: 0 }, lean }
}

test "the light adds nothing to a flake that doesn't face it" (lean: Lean) {
  for hour in 0..24 {
    (flake, light) = (white_flake(lean), Sky(sky.bearing_at(hour * 60), 0))
    if mirror.flash(lean, light.catch_lean) > 0 { continue }
    expect flash_color(flake, light) == shading.black
    expect star_corner(flake, vec2(1, 1), View(800, 600), light) is none
  }
}

test "a resting flake looks the same whichever side the light is on" (lean: Lean) {
  flake = white_flake(lean)
  expect resting_color(flake, Sky(1, 0), none) == resting_color(flake, Sky(-1, 0), none)
}

test "a flake that faces the light is many times brighter than at rest, and can throw a star" {
  light = Sky(sky.bearing_at(each(7, 9, 17, 22, 2) * 60), 0)
  flake = white_flake(light.catch_lean)
  expect flash_color(flake, light).r > resting_color(flake, light, none).r * 5
  expect star_corner(flake, vec2(1, 1), View(800, 600), light) is not none
}
