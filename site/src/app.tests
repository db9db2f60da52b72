import shading { vec2 }
import test_tabs { becomes_true, css, wait }
import ./chance
import ./flake { Flake, Lean }
import ./keepsake
import ./places { breast, cured_by_breast_tap, leftmost_eye, noon_sun, top_pupil, view_middle, wall }
import ./plane
import ./viewer { arrow_bearings, brightness, cured_count, drag_through, mean_color, named_hours, open_first_visit, open_window, pixel_of, point_to, show, show_at, tap }

with test_tabs

test "the peacock has a blue body and a green fan, and the rim of an eye is copper" {
  set_time_limit(15m)
  tab = open_window()
  show(tab)
  (body, vane, rim) = (
    mean_color(tab, vec2(0, 0.1)),
    mean_color(tab, vec2(-0.36, 0)),
    mean_color(tab, vec2(0, -0.925)),
  )
  expect body.b > body.g + 30 and body.b > body.r + 30
  expect vane.g > vane.r and vane.g > vane.b + 10
  expect rim.r > rim.g > rim.b
}

test "the keys work the controls, and the help lists them" {
  tab = test_tabs.open_tab("/")
  for key in ["l", "f", "p", "]", ",", ","] { tab.press(key) }
  expect tab.texts(css("[aria-pressed=true]")) == ["Lamp", "One feather"]
  expect tab.has_text(css(".hint"), "The lamp cures") and tab.is_visible("Let the day pass")
  expect tab.value("Tool size").to_float()?.is_near(1.2, 0.001) == true
  expect tab.texts(css("time")) == ["08:20"]

  tab.press("?")
  expect tab.has_text(css("dialog"), "One feather at a time")
  for words in [
    "let go to fill them",
    "All alike",
    "Keep the combing",
    "Escape calls it off",
    "Take back gives",
    "Ctrl+Z or Command+Z",
    "Take back the last fill",
  ] {
    expect tab.has_text(css("dialog"), words)
  }
}

test "the controls fit a phone" {
  set_time_limit(15m)
  tab = test_tabs.open_tab("/")
  tab.resize(360, 700)
  expect tab.bounding_boxes(css(".bar button, .bar input"))
    .all(box => 0 <= box.x <= 360 - box.width)
  expect tab.bounding_box(css("canvas")).height > 480
}

test "a browser with no GPU is told so" {
  expect test_tabs.open_tab("/").is_visible("This page needs WebGPU.")
}

test "the sun is in a blue sky, over dark hills and a pool that mirrors the bird" {
  set_time_limit(15m)
  tab = open_window()
  show(tab)
  (sun, air, hill) = (
    mean_color(tab, vec2(-0.8, -0.84)),
    mean_color(tab, vec2(1.2, -0.02)),
    mean_color(tab, vec2(0.6, 0.39)),
  )
  expect sun.r > 250 and sun.g > 250
  expect air.b > air.g > air.r and air.b > 100
  expect hill.g > hill.r and hill.g < 70
  (mirrored_bird, mirrored_fan) =
    (mean_color(tab, vec2(0, 0.52)), mean_color(tab, vec2(0.22, 0.576)))
  expect mirrored_bird.b > mirrored_bird.g + 15 and mirrored_fan.g > mirrored_fan.b
}

test "clouds drift over the sky, and the window has a colored border in a dark wall" {
  set_time_limit(15m)
  tab = open_window()
  show(tab)
  (cloud, tile) = (mean_color(tab, vec2(-1.1, -0.56)), mean_color(tab, vec2(1.494, 0)))
  expect cloud.r > 110 and cloud.b - cloud.r < 40
  expect tile.r > tile.b + 40 and brightness(tab, vec2(1.7, -0.9)) < 120

  // A thin bar of lead crosses the clear sky here.
  (x, y) = pixel_of(tab, vec2(1.3, -0.171))
  blues = [-2.0, -1.0, 0.0, 1.0, 2.0].map(down => tab.color_at(css("canvas"), x, y + down).b)
  expect blues.any(blue => blue < mean_color(tab, vec2(1.3, -0.1)).b - 40)

  wait(20s)
  show(tab)
  expect mean_color(tab, vec2(-1.1, -0.56)).r < cloud.r - 30
}

test "while the comb moves, a gold ring shows where the light will have to be" {
  set_time_limit(15m)
  tab = open_window()
  point_to(tab, vec2(-0.3, -0.3))
  tab.pointer_down()
  point_to(tab, vec2(0.3, -0.3))
  wait(200ms)
  show(tab)
  (ring, middle) = (mean_color(tab, vec2(1.2, -0.045)), mean_color(tab, vec2(1.2, 0)))
  expect ring.r > middle.r + 40
}

test "the arrow follows the clock round the waiting comb, by day and night, wherever that is" {
  set_time_limit(15m)
  tab = open_window()
  tab.click("Hold the light still")
  for (hour, place, degrees) in [
    (9, leftmost_eye, 315), (12, vec2(0.743, -0.429), 0), (6, breast, 270), (12, breast, 0),
    (18, breast, 90), (0, breast, 180),
  ] {
    point_to(tab, place)
    show_at(tab, hour)
    expect arrow_bearings(tab, place) == [degrees]
  }

  tab.press("l")
  show(tab)
  expect arrow_bearings(tab, breast) == []
}

test "the arrow shows at the closest zoom, where the comb's rim is off the canvas" {
  set_time_limit(15m)
  tab = open_window()
  while tab.is_enabled("Zoom in") { tab.click("Zoom in") }
  point_to(tab, view_middle)
  show_at(tab, 0)
  quarter = tab.bounding_box(css("canvas")).height / 4
  expect arrow_bearings(tab, view_middle, pixels: quarter) == [180]
}

test "at 09:00 the leftmost eye is lit by a stroke along the arrow, and one straight up names noon" {
  set_time_limit(15m)
  tab = open_window()
  tab.click("Hold the light still")
  drag_through(tab, [vec2(-0.858, 0.12), vec2(-0.858, -0.12)])
  expect named_hours(tab) == ["12:00"]
  show_at(tab, 9)
  dark = brightness(tab, leftmost_eye)
  show_at(tab, 12)
  expect brightness(tab, leftmost_eye) > dark + 100

  drag_through(tab, [vec2(-0.758, 0.1), vec2(-0.958, -0.1)])
  expect named_hours(tab) == ["09:00"]
  show_at(tab, 9)
  expect brightness(tab, leftmost_eye) > dark + 100
}

test "the hour is named during a stroke, and stays until the comb next moves through the glaze" {
  set_time_limit(15m)
  tab = open_window()
  tap(tab, breast)
  expect named_hours(tab) == []

  point_to(tab, vec2(0, 0))
  tab.pointer_down()
  point_to(tab, vec2(0, 0.2))
  wait(300ms)
  expect named_hours(tab) == ["00:00"]
  point_to(tab, vec2(-0.3, 0.2))
  wait(300ms)
  tab.pointer_up()
  expect named_hours(tab) == ["06:00"]

  // A still press, a stroke through the sky, the clock and picking the comb again all leave it.
  tap(tab, vec2(0.5, -0.5))
  drag_through(tab, [vec2(1.3, -0.2), vec2(1.3, -0.6)])
  tab.type("Time of day", "720")
  tab.click("Comb")
  wait(200ms)
  expect named_hours(tab) == ["06:00"]
}

test "the hour goes when another tool is picked, even in the middle of a stroke" {
  set_time_limit(15m)
  tab = open_window()
  drag_through(tab, [vec2(0, 0), vec2(0, 0.2)])
  expect named_hours(tab) == ["00:00"]
  for key in ["m", "c"] { tab.press(key) }
  expect named_hours(tab) == []

  point_to(tab, vec2(0, 0.2))
  tab.pointer_down()
  point_to(tab, vec2(0, -0.2))
  wait(100ms)
  tab.press("l")
  tab.pointer_up()
  wait(500ms)
  expect named_hours(tab) == []
}

test "the hour goes with its peacock, or with the GPU in the middle of a stroke" {
  set_time_limit(15m)
  tab = open_window()
  drag_through(tab, [vec2(0, 0), vec2(0, 0.2)])
  expect named_hours(tab) == ["00:00"]
  for label in ["New peacock", "Uncombed"] { tab.click(label) }
  wait(200ms)
  expect named_hours(tab) == []

  point_to(tab, vec2(0, 0.2))
  tab.pointer_down()
  point_to(tab, vec2(0, -0.2))
  wait(200ms)
  expect named_hours(tab) == ["12:00"]
  tab.lose_gpu(missing_for: 1s)
  tab.pointer_up()
  wait(3s)
  expect named_hours(tab) == []
  drag_through(tab, [vec2(0, 0), vec2(0, 0.2)])
  expect named_hours(tab) == ["00:00"]
}

test "on a phone, zoomed in on the head at 18:00, the arrow and the hour both show" {
  set_time_limit(15m)
  tab = open_window()
  tab.resize(360, 700)
  tab.click("Hold the light still")
  for _ in 0..2 { tab.click("Zoom in") }
  drag_through(tab, [vec2(-0.3, -0.31), vec2(0.3, -0.31)])
  expect named_hours(tab) == ["18:00"]
  box = tab.bounding_box(css(".combed"))
  expect 0 <= box.x <= 360 - box.width and not box.overlaps(tab.bounding_box(css(".title")))

  // The arrow is there while the comb is down, too.
  point_to(tab, view_middle)
  tab.pointer_down()
  show_at(tab, 18)
  expect arrow_bearings(tab, view_middle, pixels: 56.0) == [90]
}

test "two combed feathers light up in turn, each at the hour that it was combed for" {
  set_time_limit(15m)
  tab = open_window()
  drag_through(tab, [vec2(-0.62, 0.06), vec2(-1.05, 0.06)])
  drag_through(tab, [vec2(0.62, 0.06), vec2(1.05, 0.06)])
  show_at(tab, 6)
  (left_at_dawn, right_at_dawn) =
    (brightness(tab, vec2(-0.76, 0.04)), brightness(tab, vec2(0.76, 0.04)))
  show_at(tab, 18)
  (left_at_dusk, right_at_dusk) =
    (brightness(tab, vec2(-0.76, 0.04)), brightness(tab, vec2(0.76, 0.04)))
  expect left_at_dawn > left_at_dusk + 80 and right_at_dusk > right_at_dawn + 80
}

test "at night the sky is dark, and the lantern lights what was combed downward" {
  set_time_limit(15m)
  tab = open_window()
  drag_through(tab, [vec2(-0.08, 0.25), vec2(-0.08, 0)])
  drag_through(tab, [vec2(0.08, 0), vec2(0.08, 0.25)])
  show_at(tab, 0)
  lantern = mean_color(tab, vec2(0, 0.545))
  expect lantern.r > 240 and lantern.r > lantern.b
  expect brightness(tab, vec2(-0.8, -0.84)) < 150
  expect mean_color(tab, vec2(0.07, 0.13)).b > mean_color(tab, vec2(-0.07, 0.13)).b + 70
}

test "the magnet is drawn in hand, and leaves bright and dark bands" {
  set_time_limit(15m)
  tab = open_window()
  tab.click("Magnet")
  expect tab.has_text(css(".hint"), "curved bands")
  drag_through(tab, [breast, breast])
  point_to(tab, vec2(0.6, -0.4))
  show_at(tab, 12)
  pole = mean_color(tab, vec2(0.57, -0.4))
  expect pole.r > pole.g + 50
  expect brightness(tab, vec2(0, 0.271)) > brightness(tab, vec2(0, 0.182)) + 60
  expect brightness(tab, vec2(0, 0.029)) > brightness(tab, vec2(0, 0.118)) + 60
}

test "a cured patch goes on flashing after the rest is combed away, and the lamp shows it" {
  set_time_limit(15m)
  tab = open_window()
  drag_through(tab, [vec2(0, 0.3), vec2(0, -0.1)])
  tab.click("Lamp")
  tap(tab, vec2(0, 0.05))
  tab.click("Comb")
  drag_through(tab, [vec2(0, -0.1), vec2(0, 0.35)])
  show_at(tab, 12)
  expect brightness(tab, vec2(0, 0.05)) > brightness(tab, vec2(0, 0.2)) + 100

  tab.click("Lamp")
  point_to(tab, vec2(0.6, -0.4))
  show_at(tab, 18)
  expect mean_color(tab, vec2(0, 0.05)).r > mean_color(tab, vec2(0, 0.14)).r + 40
}

test "the clock runs until it's held, and dragging the sun sets it" {
  set_time_limit(15m)
  tab = open_window()
  expect tab.texts(css("time")) == ["09:00"]

  // An hour takes 4.5 seconds, and 0.3 have gone.
  wait(4600ms)
  tab.click("Hold the light still")
  wait(2s)
  expect tab.texts(css("time")) == ["10:00"]

  drag_through(tab, [vec2(-0.56, -1), vec2(0.51, -0.5)])
  expect tab.texts(css("time")) == ["15:00"]
  show(tab)
  expect brightness(tab, vec2(0.82, -0.81)) > 700 and brightness(tab, vec2(-0.56, -1)) < 500
}

test "zooming in enlarges the peacock about the middle, and the tools follow" {
  set_time_limit(15m)
  tab = open_window()
  tab.click("Zoom in")
  tab.click("Lamp")

  // The breast is now where the pool was, and the top eye is off the canvas.
  tap(tab, vec2(0, 0.55))
  point_to(tab, vec2(1, -1))
  show_at(tab, 18)
  (cured, wet) = (mean_color(tab, vec2(0, 0.55)), mean_color(tab, vec2(0, 0.3)))
  expect cured.r > wet.r + 40 and wet.b > wet.g + 30

  // The lead at the side of the breast is a dull bronze.
  (x, y) = pixel_of(tab, vec2(-0.244, 0.61))
  lead = tab.color_at(css("canvas"), x, y)
  expect lead.b < lead.g < lead.r < 90
}

test "a pinch zooms, and doesn't use the tool" {
  set_time_limit(15m)
  tab = open_window()
  tab.click("Lamp")
  (x, y) = pixel_of(tab, vec2(0, 0.1))
  tab.finger_down(css("canvas"), x, y)
  wait(100ms)
  tab.finger_down(css("canvas"), x + 40, y, finger: 2)
  tab.finger_move(css("canvas"), x + 120, y, finger: 2)
  wait(500ms)
  tab.finger_up(finger: 2)
  tab.finger_up()
  tab.click("Show all")
  expect cured_count(tab) == 0

  tab.finger_down(css("canvas"), x, y)
  tab.finger_up()
  wait(300ms)
  expect cured_count(tab) > 0
}

test "the work outlasts a reload and the loss of the GPU, until a new peacock is poured" {
  set_time_limit(15m)
  tab = open_window()
  tab.click("Lamp")
  tap(tab, breast)
  cured = cured_count(tab)
  expect cured == cured_by_breast_tap

  tab.lose_gpu(missing_for: 1s)
  tap(tab, top_pupil)
  wait(3s)
  expect cured_count(tab) == cured
  tab.reload()
  expect becomes_true(2s, () => cured_count(tab) == cured)

  tab.click("New peacock")
  tab.click("Keep this one")
  wait(200ms)
  expect cured_count(tab) == cured
  tab.click("New peacock")
  tab.click("Uncombed")
  expect becomes_true(2s, () => cured_count(tab) == 0)
}

test "a day of moving light leaves every flake on the GPU as it was" {
  set_time_limit(15m)
  tab = open_window()
  drag_through(tab, [vec2(0, 0.3), vec2(0.2, -0.5)])
  wait(2s)
  before = tab.stored_file("peacock") else panic("the work wasn't kept")
  tab.store_file("peacock", none)

  tab.type("Time of day", "720")
  drag_through(tab, [noon_sun, vec2(0.5, -0.3), vec2(0, 0.2), vec2(-0.5, -0.3)])

  // The comb waits over the glass meanwhile, and its arrow goes round.
  point_to(tab, breast)
  for hour in 0..24 {
    tab.type("Time of day", "{hour * 60}")
    wait(500ms)
  }

  // A touch on the wall reaches no flake, and has the page keep them again.
  tap(tab, wall)
  wait(2s)
  expect tab.stored_file("peacock")?.body == before.body
}

test "a peacock that can't be read is replaced, and the person is told" {
  set_time_limit(15m)
  tab = open_window()
  tab.store_file("peacock", "scraps".bytes)
  tab.reload()
  expect becomes_true(2s, () => tab.has_text(css("body"), "couldn't be read"))
}

test "on a first visit the artist comes with her comb, and a touch sends her away" {
  set_time_limit(15m)
  tab = open_first_visit()
  wait(1900ms)
  expect tab.has_text(css(".hint"), "The artist combs each feather outward")

  // Her comb is about to go down at the left, and its brass spine is toward the tips.
  show(tab)
  (x, y) = pixel_of(tab, vec2(-0.579, 0))
  spine = tab.color_at(css("canvas"), x, y)
  expect spine.r > 130 and spine.r > spine.b + 30

  tap(tab, breast)
  expect tab.has_text(css(".hint"), "up is noon")
  wait(2s)
  tab.reload()
  wait(500ms)
  expect tab.has_text(css(".hint"), "up is noon")

  tab.click("Artist")
  tab.click("Let her")
  expect becomes_true(1s, () => tab.has_text(css(".hint"), "The artist combs"))
}

test "the tool's size and the mask limit what the lamp cures" {
  set_time_limit(15m)
  tab = open_window()
  tab.click("Lamp")
  tab.type("Tool size", "0.5")
  tap(tab, breast)
  small = cured_count(tab)
  expect 240 < small < 320

  // This circle would cover 6,800 flakes, but the feather at its middle has under 2,500.
  tab.type("Tool size", "2.5")
  tab.click("One feather")
  tap(tab, vec2(0.62, 0.07))
  expect 800 < cured_count(tab) - small < 2500
}

test "the wheel zooms in" {
  set_time_limit(15m)
  tab = open_window()
  expect tab.is_disabled("Zoom out")
  tab.scroll_by(css("canvas"), 0, -600)
  expect tab.is_enabled("Zoom out")
}

// Every flake lies flat but one, which is turned to the noon sun and throws a large star.
fn peacock_with_one_tipped_flake() -> List<u8> {
  panes = peacock.panes()
  var flakes = pour.flakes(panes, :uncombed)
  for edit flake in flakes { flake.lean = Lean { x: 0, y: 0 } }
  var serial: u32 = 0
  while chance.share(serial, 7) < 0.99 { serial += 1 }
  spot = plane.spot_of(breast)

  // Only the first flakes throw stars, and the breast has to keep its count.
  in_breast = flakes.find_where(it => chart.pane_at(panes, it.spot) == chart.pane_at(panes, spot))
  flakes.swap(0, in_breast else panic("the breast is empty"))
  flakes[0] = Flake { serial, color: 0xffff_ffff, spot, lean: Lean { x: 0, y: -1229 } }
  keepsake.encode(flakes)
}

test "one flake among dark neighbors flashes at its own hour alone" {
  set_time_limit(15m)
  tab = open_window()
  tab.store_file("peacock", peacock_with_one_tipped_flake())
  tab.reload()
  wait(300ms)
  show_at(tab, 12)
  expect mean_color(tab, breast).r > 150 and mean_color(tab, vec2(0, 0.28)).r < 70

  // The star's rays lie along and across the direction (0.96, 0.28).
  expect mean_color(tab, vec2(0.029, 0.158)).r > mean_color(tab, vec2(0.015, 0.177)).r + 20
  show_at(tab, 16)
  expect mean_color(tab, breast).r < 70
}

test "the artist's hours are named, and what she has cured is counted even if she's sent away" {
  set_time_limit(15m)
  tab = open_first_visit()
  expect becomes_true(5s, () => named_hours(tab) == ["06:00"])
  expect becomes_true(30s, () => tab.has_text(css(".hint"), "She cures three eyes"))
  expect named_hours(tab) == []
  wait(900ms)
  tab.click("Artist")
  wait(2s)
  expect 600 < cured_count(tab) < 1000
}
