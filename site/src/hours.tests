// How the page tells the comb's hour: by the arrow, the gold ring and the words.
import shading { vec2 }
import test_tabs { css, wait }
import ./places { breast, leftmost_eye, view_middle }
import ./viewer {
  arrow_bearings, brightness, drag_through, mean_color, named_hours, open_window, point_to, show,
  show_at, tap,
}

with test_tabs

test "while the comb moves, a gold ring shows where the light will have to be" {
  set_time_limit(15m)
  tab = open_window()
  point_to(tab, vec2(-0.3, -0.3))
  tab.pointer_down()
  point_to(tab, vec2(0.3, -0.3))
  wait(200ms)
  show(tab)
  (ring, middle) = (mean_color(tab, vec2(1.2, -0.045)), mean_color(tab, vec2(1.2, 0)))
  expect ring.r > middle.r + 40
}

test "the arrow follows the clock round the waiting comb, by day and night, wherever that is" {
  set_time_limit(15m)
  tab = open_window()
  tab.click("Hold the light still")
  for (hour, place, degrees) in [
    (9, leftmost_eye, 315), (12, vec2(0.743, -0.429), 0), (6, breast, 270), (12, breast, 0),
    (18, breast, 90), (0, breast, 180),
  ] {
    point_to(tab, place)
    show_at(tab, hour)
    expect arrow_bearings(tab, place) == [degrees]
  }

  tab.press("l")
  show(tab)
  expect arrow_bearings(tab, breast) == []
}

test "the arrow shows at the closest zoom, where the comb's rim is off the canvas" {
  set_time_limit(15m)
  tab = open_window()
  while tab.is_enabled("Zoom in") { tab.click("Zoom in") }
  point_to(tab, view_middle)
  show_at(tab, 0)
  quarter = tab.bounding_box(css("canvas")).height / 4
  expect arrow_bearings(tab, view_middle, pixels: quarter) == [180]
}

test "at 09:00 the leftmost eye is lit by a stroke along the arrow, and one straight up names noon" {
  set_time_limit(15m)
  tab = open_window()
  tab.click("Hold the light still")
  drag_through(tab, [vec2(-0.858, 0.12), vec2(-0.858, -0.12)])
  expect named_hours(tab) == ["12:00"]
  show_at(tab, 9)
  dark = brightness(tab, leftmost_eye)
  show_at(tab, 12)
  expect brightness(tab, leftmost_eye) > dark + 100

  drag_through(tab, [vec2(-0.758, 0.1), vec2(-0.958, -0.1)])
  expect named_hours(tab) == ["09:00"]
  show_at(tab, 9)
  expect brightness(tab, leftmost_eye) > dark + 100
}

test "the hour is named during a stroke, and stays until the comb next moves through the glaze" {
  set_time_limit(15m)
  tab = open_window()
  tap(tab, breast)
  expect named_hours(tab) == []

  point_to(tab, vec2(0, 0))
  tab.pointer_down()
  point_to(tab, vec2(0, 0.2))
  wait(300ms)
  expect named_hours(tab) == ["00:00"]
  point_to(tab, vec2(-0.3, 0.2))
  wait(300ms)
  tab.pointer_up()
  expect named_hours(tab) == ["06:00"]

  // A still press, a stroke through the sky, the clock and picking the comb again all leave it.
  tap(tab, vec2(0.5, -0.5))
  drag_through(tab, [vec2(1.3, -0.2), vec2(1.3, -0.6)])
  tab.type("Time of day", "720")
  tab.click("Comb")
  wait(200ms)
  expect named_hours(tab) == ["06:00"]
}

test "the hour goes when another tool is picked, even in the middle of a stroke" {
  set_time_limit(15m)
  tab = open_window()
  drag_through(tab, [vec2(0, 0), vec2(0, 0.2)])
  expect named_hours(tab) == ["00:00"]
  for key in ["m", "c"] { tab.press(key) }
  expect named_hours(tab) == []

  point_to(tab, vec2(0, 0.2))
  tab.pointer_down()
  point_to(tab, vec2(0, -0.2))
  wait(100ms)
  tab.press("l")
  tab.pointer_up()
  wait(500ms)
  expect named_hours(tab) == []
}

test "the hour goes with its peacock, or with the GPU in the middle of a stroke" {
  set_time_limit(15m)
  tab = open_window()
  drag_through(tab, [vec2(0, 0), vec2(0, 0.2)])
  expect named_hours(tab) == ["00:00"]
  for label in ["New peacock", "Uncombed"] { tab.click(label) }
  wait(200ms)
  expect named_hours(tab) == []

  point_to(tab, vec2(0, 0.2))
  tab.pointer_down()
  point_to(tab, vec2(0, -0.2))
  wait(200ms)
  expect named_hours(tab) == ["12:00"]
  tab.lose_gpu(missing_for: 1s)
  tab.pointer_up()
  wait(3s)
  expect named_hours(tab) == []
  drag_through(tab, [vec2(0, 0), vec2(0, 0.2)])
  expect named_hours(tab) == ["00:00"]
}

test "on a phone, zoomed in on the head at 18:00, the arrow and the hour both show" {
  set_time_limit(15m)
  tab = open_window()
  tab.resize(360, 700)
  tab.click("Hold the light still")
  for _ in 0..2 { tab.click("Zoom in") }
  drag_through(tab, [vec2(-0.3, -0.31), vec2(0.3, -0.31)])
  expect named_hours(tab) == ["18:00"]
  box = tab.bounding_box(css(".combed"))
  expect 0 <= box.x <= 360 - box.width and not box.overlaps(tab.bounding_box(css(".title")))

  // The arrow is there while the comb is down, too.
  point_to(tab, view_middle)
  tab.pointer_down()
  show_at(tab, 18)
  expect arrow_bearings(tab, view_middle, pixels: 56.0) == [90]
}
