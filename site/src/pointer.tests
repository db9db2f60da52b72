// A cure can't be undone, nor can every fill, so a press that isn't meant for the tool must cure
// and fill nothing.
import shading { Vec2, vec2 }
import test_tabs { BrowserTab, css, wait }
import ./flake { Flake }
import ./hand { is_near }
import ./places { breast, cured_by_breast_tap, top_pupil, wall }
import ./plane
import ./viewer {
  cured_count, expect_nothing_cured, expect_nothing_filled, force_copy_and_read_cured,
  open_with_fill, open_with_lamp, pixel_of, point_to, stored_cured, tallies, tap, touch_at,
}

with test_tabs

test "a drag with Shift cures nothing, even if Shift is let go on the way" {
  set_time_limit(15m)
  tab = open_with_lamp()
  tab.key_down("shift")
  point_to(tab, top_pupil)
  tab.pointer_down()
  point_to(tab, vec2(0.3, -0.6))
  wait(400ms)
  tab.key_up("shift")
  point_to(tab, vec2(0.6, -0.3))
  wait(400ms)
  tab.pointer_up()
  expect_nothing_cured(tab)
}

test "a press of the right button cures nothing" {
  set_time_limit(15m)
  tab = open_with_lamp()
  point_to(tab, top_pupil)
  tab.right_click(css("canvas"))
  expect_nothing_cured(tab)
}

test "a touch that's canceled before it has lingered cures nothing" {
  set_time_limit(15m)
  tab = open_with_lamp()
  touch_at(tab, top_pupil)
  wait(200ms)
  tab.cancel_touch()
  expect_nothing_cured(tab)
}

test "a touch that's canceled later keeps what it has cured, and lifts the lamp" {
  set_time_limit(15m)
  tab = open_with_lamp()
  touch_at(tab, breast)
  wait(800ms)
  tab.cancel_touch()
  point_to(tab, top_pupil)
  wait(500ms)
  expect cured_count(tab) == cured_by_breast_tap
    and force_copy_and_read_cured(tab).size == cured_count(tab)
}

fn has_one_at(flakes: [Flake], place: Vec2) -> Bool {
  flakes.any(flake => is_near(flake, place, 0.03))
}

// No time passes for the page here, as when it's waiting for its turn or for the shelf.
test "a lamp that's held up still cures each tap, and goes round a corner and not across it" {
  set_time_limit(15m)
  tab = open_with_lamp()
  point_to(tab, breast)
  tab.pointer_down()
  tab.pointer_up()
  point_to(tab, vec2(-0.6, -0.2))
  tab.pointer_down()
  for place in [vec2(0, -0.8), vec2(0.6, -0.2)] { point_to(tab, place) }
  tab.pointer_up()
  wait(1s)
  cured = force_copy_and_read_cured(tab)
  expect not has_one_at(cured, vec2(0.3, -0.2))
  expect has_one_at(cured, vec2(0, -0.8)) and has_one_at(cured, breast)
}

test "a mouse that passes over the glass doesn't carry off the lamp that a finger is holding" {
  set_time_limit(15m)
  tab = open_with_lamp()
  touch_at(tab, breast)
  wait(500ms)
  point_to(tab, top_pupil)
  wait(500ms)
  tab.finger_up()
  expect force_copy_and_read_cured(tab).size == cured_by_breast_tap
}

test "zooming while the lamp is down doesn't drag it across the glass" {
  set_time_limit(15m)
  tab = open_with_lamp()
  point_to(tab, vec2(0.6, -0.3))
  tab.pointer_down()
  wait(300ms)
  tab.press_in("Zoom in", "enter")
  point_to(tab, vec2(0.61, -0.3))
  wait(300ms)
  tab.pointer_up()
  expect 700 < force_copy_and_read_cured(tab).size < 1300
}

type Distraction = hover | wheel_in | wheel_out | zoom_button | resize | clock | other_tool

fn distract(tab: BrowserTab, distraction: Distraction) {
  match distraction {
    :hover => point_to(tab, vec2(-0.5, -0.5))
    :wheel_in => tab.scroll_by(css("canvas"), 0, -300)
    :wheel_out => tab.scroll_by(css("canvas"), 0, 600)
    :zoom_button => tab.press_in("Zoom in", "enter")
    :resize => tab.resize(600, 480)
    :clock => tab.press(".")
    :other_tool => for key in ["m", "]", "[", "l"] { tab.press(key) }
  }
}

// The view starts at twice the size, where the finger is over (0.3, -0.45).
test "a lamp that a finger holds in one place cures only there, whatever else goes on" {
  set_time_limit(15m)
  tab = open_with_lamp()
  for distraction in Distraction.all {
    tab.resize(720, 480)
    for label in ["Zoom in", "Show all", "Zoom in"] { tab.click(label) }
    (column, row) = pixel_of(tab, vec2(0.6, -0.59))
    tab.finger_down(css("canvas"), column, row)
    wait(400ms)
    distract(tab, distraction)
    tab.finger_move(css("canvas"), column + 1, row)
    wait(300ms)
    tab.finger_up()
    wait(300ms)
    reaches =
      stored_cured(tab).map(flake => (plane.point_of(flake.spot) - vec2(0.3, -0.45)).length())
    expect (distraction, reaches.max()?.is_near(0.07, 0.005)) == (distraction, true)
  }
}

// ## Fill

type Interruption =
  | escape
  | shift_escape
  | escape_in_help
  | wheel
  | zoom_button
  | zoom_and_back
  | resize
  | other_tool
  | hidden
  | lost_gpu
  | canceled_touch
  | second_finger
  | finger_on_bar

fn interrupt(tab: BrowserTab, interruption: Interruption) {
  match interruption {
    :escape => tab.press("escape")
    :shift_escape => tab.press("shift+escape")
    :escape_in_help => for key in ["?", "escape"] { tab.press(key) }
    :wheel => tab.scroll_by(css("canvas"), 0, -100)
    :zoom_button => tab.press_in("Zoom in", "enter")
    :zoom_and_back => for label in ["Zoom in", "Zoom out"] { tab.press_in(label, "enter") }
    :resize => tab.resize(600, 480)
    :other_tool => for key in ["m", "g"] { tab.press(key) }
    :hidden => {
      tab.hide()
      tab.show()
    }
    :lost_gpu => {
      tab.lose_gpu(missing_for: 1s)
      wait(2500ms)
    }
    :canceled_touch => tab.cancel_touch()
    :second_finger | :finger_on_bar => {
      target = if interruption == :second_finger { css("canvas") } else { css(".hint") }
      tab.finger_down(target, 300, 10, finger: 2)
      tab.finger_up(finger: 2)
    }
  }
}

fn show_all(tab: BrowserTab) {
  tab.resize(720, 480)
  for label in ["Zoom in", "Show all"] { tab.click(label) }
}

test "nothing is filled if anything but letting go ends a finger's stroke, however soon" {
  set_time_limit(15m)
  tab = open_with_fill()

  // A finger's press is held back for a quarter of a second.
  for time in [100ms, 1s] {
    for interruption in Interruption.all {
      // So soon, it isn't yet any tool's stroke, and Fill is picked again before it is.
      if time == 100ms and interruption == :other_tool { continue }
      touch_at(tab, breast)
      wait(time)
      interrupt(tab, interruption)
      if interruption != :canceled_touch { tab.finger_up() }
      wait(300ms)
      expect (time, interruption, tallies(tab)) == (time, interruption, [])
      show_all(tab)
    }
  }

  expect_nothing_filled(tab)
  touch_at(tab, breast)
  tab.finger_up()
  wait(300ms)
  expect tallies(tab) == ["7,161 filled, 0 cured left"]
}

test "nothing is filled if anything but letting go ends the mouse's stroke, though it then moves on" {
  set_time_limit(15m)
  tab = open_with_fill()
  for interruption in [Interruption.escape, :escape_in_help, :wheel, :other_tool, :hidden] {
    point_to(tab, breast)
    tab.pointer_down()
    wait(100ms)
    interrupt(tab, interruption)
    point_to(tab, vec2(0.3, -0.3))
    tab.pointer_up()
    wait(300ms)
    expect (interruption, tallies(tab)) == (interruption, [])
    show_all(tab)
  }

  expect_nothing_filled(tab)
}

test "nothing is filled if another tab works during the stroke, even one that had the last turn" {
  set_time_limit(15m)
  (first, second) = (open_with_fill(), open_with_lamp())
  tap(second, wall)
  point_to(first, breast)
  first.pointer_down()
  wait(300ms)
  tap(second, wall)
  first.pointer_up()
  expect_nothing_filled(first)
}

test "Escape doesn't lift the lamp" {
  set_time_limit(15m)
  tab = open_with_lamp()
  touch_at(tab, breast)
  tab.press("escape")
  wait(500ms)
  tab.finger_up()
  expect force_copy_and_read_cured(tab).size == cured_by_breast_tap
}
