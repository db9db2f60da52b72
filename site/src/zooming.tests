// Zooming by the buttons, a pinch and the wheel.
import shading { vec2 }
import test_tabs { css, wait }
import ./viewer { cured_count, mean_color, open_window, pixel_of, point_to, show_at, tap }

with test_tabs

test "zooming in enlarges the peacock about the middle, and the tools follow" {
  set_time_limit(15m)
  tab = open_window()
  tab.click("Zoom in")
  tab.click("Lamp")

  // The breast is now where the pool was, and the top eye is off the canvas.
  tap(tab, vec2(0, 0.55))
  point_to(tab, vec2(1, -1))
  show_at(tab, 18)
  (cured, wet) = (mean_color(tab, vec2(0, 0.55)), mean_color(tab, vec2(0, 0.3)))
  expect cured.r > wet.r + 40 and wet.b > wet.g + 30

  // The lead at the side of the breast is a dull bronze.
  (x, y) = pixel_of(tab, vec2(-0.244, 0.61))
  lead = tab.color_at(css("canvas"), x, y)
  expect lead.b < lead.g < lead.r < 90
}

test "a pinch zooms, and doesn't use the tool" {
  set_time_limit(15m)
  tab = open_window()
  tab.click("Lamp")
  (x, y) = pixel_of(tab, vec2(0, 0.1))
  tab.finger_down(css("canvas"), x, y)
  wait(100ms)
  tab.finger_down(css("canvas"), x + 40, y, finger: 2)
  tab.finger_move(css("canvas"), x + 120, y, finger: 2)
  wait(500ms)
  tab.finger_up(finger: 2)
  tab.finger_up()
  tab.click("Show all")
  expect cured_count(tab) == 0

  tab.finger_down(css("canvas"), x, y)
  tab.finger_up()
  wait(300ms)
  expect cured_count(tab) > 0
}

test "the wheel zooms in" {
  set_time_limit(15m)
  tab = open_window()
  expect tab.is_disabled("Zoom out")
  tab.scroll_by(css("canvas"), 0, -600)
  expect tab.is_enabled("Zoom out")
}
