// What the canvas shows of the peacock, the window and the sky.
import shading { vec2 }
import test_tabs { css, wait }
import ./chance
import ./chart
import ./flake { Flake, Lean }
import ./hand { poured }
import ./keepsake
import ./peacock
import ./places { breast }
import ./plane
import ./viewer { brightness, drag_through, mean_color, open_window, pixel_of, show, show_at }

with test_tabs

test "the peacock has a blue body and a green fan, and the rim of an eye is copper" {
  set_time_limit(15m)
  tab = open_window()
  show(tab)
  (body, vane, rim) = (
    mean_color(tab, vec2(0, 0.1)),
    mean_color(tab, vec2(-0.36, 0)),
    mean_color(tab, vec2(0, -0.925)),
  )
  expect body.b > body.g + 30 and body.b > body.r + 30
  expect vane.g > vane.r and vane.g > vane.b + 10
  expect rim.r > rim.g > rim.b
}

test "the sun is in a blue sky, over dark hills and a pool that mirrors the bird" {
  set_time_limit(15m)
  tab = open_window()
  show(tab)
  (sun, air, hill) = (
    mean_color(tab, vec2(-0.8, -0.84)),
    mean_color(tab, vec2(1.2, -0.02)),
    mean_color(tab, vec2(0.6, 0.39)),
  )
  expect sun.r > 250 and sun.g > 250
  expect air.b > air.g > air.r and air.b > 100
  expect hill.g > hill.r and hill.g < 70
  (mirrored_bird, mirrored_fan) =
    (mean_color(tab, vec2(0, 0.52)), mean_color(tab, vec2(0.22, 0.576)))
  expect mirrored_bird.b > mirrored_bird.g + 15 and mirrored_fan.g > mirrored_fan.b
}

test "clouds drift over the sky, and the window has a colored border in a dark wall" {
  set_time_limit(15m)
  tab = open_window()
  show(tab)
  (cloud, tile) = (mean_color(tab, vec2(-1.1, -0.56)), mean_color(tab, vec2(1.494, 0)))
  expect cloud.r > 110 and cloud.b - cloud.r < 40
  expect tile.r > tile.b + 40 and brightness(tab, vec2(1.7, -0.9)) < 120

  // A thin bar of lead crosses the clear sky here.
  (x, y) = pixel_of(tab, vec2(1.3, -0.171))
  blues = [-2.0, -1.0, 0.0, 1.0, 2.0].map(down => tab.color_at(css("canvas"), x, y + down).b)
  expect blues.any(blue => blue < mean_color(tab, vec2(1.3, -0.1)).b - 40)

  wait(20s)
  show(tab)
  expect mean_color(tab, vec2(-1.1, -0.56)).r < cloud.r - 30
}

test "at night the sky is dark, and the lantern lights what was combed downward" {
  set_time_limit(15m)
  tab = open_window()
  drag_through(tab, [vec2(-0.08, 0.25), vec2(-0.08, 0)])
  drag_through(tab, [vec2(0.08, 0), vec2(0.08, 0.25)])
  show_at(tab, 0)
  lantern = mean_color(tab, vec2(0, 0.545))
  expect lantern.r > 240 and lantern.r > lantern.b
  expect brightness(tab, vec2(-0.8, -0.84)) < 150
  expect mean_color(tab, vec2(0.07, 0.13)).b > mean_color(tab, vec2(-0.07, 0.13)).b + 70
}

// Every flake lies flat but one, which is turned to the noon sun and throws a large star.
fn peacock_with_one_tipped_flake() -> List<u8> {
  panes = peacock.panes()
  var flakes = poured(pattern: :uncombed)
  for edit flake in flakes { flake.lean = Lean { x: 0, y: 0 } }
  var serial: u32 = 0
  while chance.share(serial, :star_size) < 0.99 { serial += 1 }
  spot = plane.spot_of(breast)

  // Only the first flakes throw stars, and the breast has to keep its count.
  in_breast = flakes.find_where(it => chart.pane_at(panes, it.spot) == chart.pane_at(panes, spot))
  flakes.swap(0, in_breast else panic("the breast is empty"))
  flakes[0] = Flake { serial, color: 0xffff_ffff, spot, lean: Lean { x: 0, y: -1229 } }
  keepsake.encode(flakes)
}

test "one flake among dark neighbors flashes at its own hour alone" {
  set_time_limit(15m)
  tab = open_window()
  tab.store_file("peacock", peacock_with_one_tipped_flake())
  tab.reload()
  wait(300ms)
  show_at(tab, 12)
  expect mean_color(tab, breast).r > 150 and mean_color(tab, vec2(0, 0.28)).r < 70

  // The star's rays lie along and across the direction (0.96, 0.28).
  expect mean_color(tab, vec2(0.029, 0.158)).r > mean_color(tab, vec2(0.015, 0.177)).r + 20
  show_at(tab, 16)
  expect mean_color(tab, breast).r < 70
}
