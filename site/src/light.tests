// Moving the light, by the clock or by a drag, never disturbs the work.
import random
import shading { Vec2, vec2 }
import test_tabs { BrowserTab, css, wait }
import ./chart
import ./hand { poured }
import ./peacock
import ./places { breast, noon_sun, top_vane, wall }
import ./plane
import ./sky
import ./viewer {
  brightness, cured_count, drag_through, expect_nothing_cured, expect_nothing_filled, force_copy,
  force_copy_and_read_cured, mean_color, open_window, open_with_fill, open_with_lamp, pixel_of,
  point_to, scale_of, show, stored_flakes, tallies, tap, touch_at,
}

with test_tabs

test "the clock runs until it's held, and dragging the sun sets it" {
  set_time_limit(15m)
  tab = open_window()
  expect tab.texts(css("time")) == ["09:00"]

  // An hour takes 4.5 seconds, and 0.3 have gone.
  wait(4600ms)
  tab.click("Hold the light still")
  wait(2s)
  expect tab.texts(css("time")) == ["10:00"]

  drag_through(tab, [vec2(-0.56, -1), vec2(0.51, -0.5)])
  expect tab.texts(css("time")) == ["15:00"]
  show(tab)
  expect brightness(tab, vec2(0.82, -0.81)) > 700 and brightness(tab, vec2(-0.56, -1)) < 500
}

test "the comma and period keys take the clock past midnight both ways, and change no flake" {
  set_time_limit(15m)
  tab = open_window()
  tab.click("Hold the light still")
  tab.type("Time of day", "10")
  for (key, clock) in [(",", "23:50"), (".", "00:10"), (".", "00:30")] {
    tab.press(key)
    wait(200ms)
    expect tab.texts(css("time")) == [clock]
  }

  force_copy(tab)
  expect stored_flakes(tab) == poured()
}

test "a day of moving light leaves every flake on the GPU as it was" {
  set_time_limit(15m)
  tab = open_window()
  drag_through(tab, [vec2(0, 0.3), vec2(0.2, -0.5)])
  wait(2s)
  before = tab.stored_file("peacock") else panic("the work wasn't kept")
  tab.store_file("peacock", none)

  tab.type("Time of day", "720")
  drag_through(tab, [noon_sun, vec2(0.5, -0.3), vec2(0, 0.2), vec2(-0.5, -0.3)])

  // The comb waits over the glass meanwhile, and its arrow goes round.
  point_to(tab, breast)
  for hour in 0..24 {
    tab.type("Time of day", "{hour * 60}")
    wait(500ms)
  }

  // A touch on the wall reaches no flake, and has the page keep them again.
  tap(tab, wall)
  wait(2s)
  expect tab.stored_file("peacock")?.body == before.body
}

test "dragging the sun over the glass cures nothing, by mouse or by finger" {
  set_time_limit(15m)
  tab = open_with_lamp()
  tab.click("Hold the light still")
  tab.type("Time of day", "720")
  wait(100ms)
  drag_through(tab, [noon_sun, vec2(0, -0.5), vec2(0.5, 0)])
  expect tab.texts(css("time")) == ["18:00"]

  touch_at(tab, vec2(1.2, 0))
  (column, row) = pixel_of(tab, vec2(-0.5, -0.49))
  tab.finger_move(css("canvas"), column, row)
  wait(400ms)
  tab.finger_up()
  expect tab.texts(css("time")) == ["08:50"]
  expect_nothing_cured(tab)
}

// The lantern floats along one line of the pool, as far across as its bearing takes it.
test "dragging the lantern over the glass cures nothing, at midnight or any hour of the night" {
  set_time_limit(15m)
  tab = open_with_lamp()
  tab.click("Hold the light still")
  for hour in [0, 1, 2, 3, 4, 20, 21, 22, 23] {
    tab.type("Time of day", "{hour * 60}")
    wait(100ms)
    across = F32(hour * -15).to_radians().tan() * 0.545
    drag_through(tab, [vec2(across, 0.545), breast, vec2(0.6, 0)])
    expect (hour, tab.texts(css("time")), cured_count(tab)) == (hour, ["18:00"], 0)
  }

  expect_nothing_cured(tab)
}

test "on a wide screen, the lantern that's lit as the sun sets can be dragged too" {
  set_time_limit(15m)
  tab = open_with_lamp()
  tab.resize(1100, 480)
  tab.click("Hold the light still")
  tab.type("Time of day", "{19 * 60 + 5}")
  show(tab)
  expect mean_color(tab, vec2(1.87, 0.545)).r > 200
  drag_through(tab, [vec2(1.87, 0.545), breast, vec2(0.6, 0)])
  expect cured_count(tab) == 0 and tab.texts(css("time")) == ["18:00"]
}

test "a drag from beside the sun fills nothing, and nor does one of the sun, or with Shift" {
  set_time_limit(15m)
  tab = open_with_fill()
  tab.click("Hold the light still")
  tab.type("Time of day", "720")
  wait(100ms)
  drag_through(tab, [noon_sun + vec2(F32(32.0 / scale_of(tab)), 0), breast])
  expect tab.texts(css("time")) == ["12:00"]
  drag_through(tab, [noon_sun, breast])
  expect tab.texts(css("time")) == ["00:00"]
  tab.key_down("shift")
  drag_through(tab, [breast, vec2(0.3, -0.3)])
  tab.key_up("shift")
  expect_nothing_filled(tab)
}

// ## Which presses take hold of the light, and which use the tool

// Slides the finger to a place and lifts it. Returns what the clock showed just before that.
fn slide_to(tab: BrowserTab, place: Vec2) -> Text {
  (column, row) = pixel_of(tab, place)
  tab.finger_move(css("canvas"), column, row)
  wait(200ms)
  clock = tab.texts(css("time"))[0]
  tab.finger_up()
  wait(500ms)
  clock
}

test "a finger that rests on the moving lantern has hold of it, and uses no tool" {
  set_time_limit(15m)
  tab = open_window(has_touch: true)
  tab.resize(844, 390)
  tab.set_frame_rate(60)
  for (tool, rest) in [("Lamp", 300ms), ("Lamp", 2s), ("Comb", 300ms)] {
    tab.click(tool)
    tab.type("Time of day", "{19 * 60 + 10}")
    wait(20ms)
    touch_at(tab, vec2(1.73, 0.545))
    wait(rest)
    expect (tool, rest, slide_to(tab, breast), cured_count(tab)) == (tool, rest, "00:00", 0)
  }

  tab.set_frame_rate(10)
  tab.resize(720, 480)
  expect force_copy_and_read_cured(tab) == [] and stored_flakes(tab) == poured()
}

fn open_phone_at_noon(tool: Str) -> BrowserTab {
  tab = open_window(has_touch: true)
  tab.resize(390, 664)
  for label in [tool, "Hold the light still"] { tab.click(label) }
  tab.type("Time of day", "720")
  wait(100ms)
  tab
}

test "on a phone, a finger within 30 pixels of the sun has hold of it, and one at 40 has the lamp" {
  set_time_limit(15m)
  tab = open_phone_at_noon("Lamp")
  (column, row) = pixel_of(tab, noon_sun)
  for (pixels, clock) in [(17.0, "17:10"), (26.0, "17:10"), (40.0, "12:00")] {
    tab.type("Time of day", "720")
    wait(100ms)
    tab.finger_down(css("canvas"), column + pixels, row)
    expect (pixels, slide_to(tab, vec2(0.9, -0.2))) == (pixels, clock)
    expect (cured_count(tab) > 0) == (pixels == 40.0)
  }
}

test "a tap on a pane uses the tool, though it's only 22 pixels from the sun" {
  set_time_limit(15m)
  tab = open_phone_at_noon("Fill")
  touch_at(tab, top_vane)
  tab.finger_up()
  wait(300ms)
  expect tallies(tab) == ["2,253 filled, 0 cured left"]
}

// The rule as README.md gives it, for a canvas with this many pixels to the fan's radius. It's none
// for a press that's too near to a limit to call.
fn should_take_hold(point: Vec2, light: Vec2, scale: F32) -> Bool? {
  pixels = (point - light).length() * scale
  is_on_pane = peacock.place_at(point).outline() != chart.no_pane
  reach = if is_on_pane { 0.1 * scale } else { max(0.1 * scale, 30) }
  if (pixels - reach).abs() < 1 { none } else { pixels < reach }
}

// Half of these are in the night's first or last half hour, when the lantern goes fastest.
fn draw_minute(edit rng: random.Rng) -> Int {
  match rng.below(4) {
    0 => 19 * 60 + 10 + rng.below(30)
    1 => 4 * 60 + 20 + rng.below(30)
    2 => 7 * 60 + rng.below(10 * 60)
    else => (20 * 60 + rng.below(8 * 60)) % sky.minutes_in_day
  }
}

test "where the light is as a press lands decides whether it takes hold, however long it rests" {
  set_time_limit(15m)
  (tab, (width, height)) = (open_with_lamp(), each((390, 664), (844, 390), (1280, 600)))
  tab.resize(width, height)
  tab.type("Tool size", "0.3")
  (box, zoom_buttons) = (tab.bounding_box(css("canvas")), tab.bounding_box("Zoom out"))
  scale = F32(scale_of(tab))
  var rng = random.new(width), outcomes = List<Bool>()
  while outcomes.size < 25 {
    minute = draw_minute(edit rng)
    light = sky.light_at(sky.bearing_at(minute))
    point = light + plane.heading(F32(rng.float() * 6.283)) * (F32(rng.float()) * 50 / scale)
    (x, y) = pixel_of(tab, point)
    if not (0.0 < x < box.width and 0.0 < y < box.height) { continue }
    if x > zoom_buttons.x - 90.0 and y > zoom_buttons.y - 10.0 { continue }
    takes_hold = should_take_hold(point, light, scale) else continue
    (is_finger, rest) = (rng.below(4) > 0, [0ms, 200ms, 400ms, 1s][rng.below(4)])

    // The day is passing, and no frame comes between setting the clock and the press.
    before = cured_count(tab)
    tab.type("Time of day", "{minute}")
    (column, row) = pixel_of(tab, vec2(0.8, F32(0.01 + rng.float() * 0.02)))
    if is_finger {
      tab.finger_down(css("canvas"), x, y)
      wait(rest)
      tab.finger_move(css("canvas"), column, row)
    } else {
      tab.point_at(css("canvas"), x, y)
      tab.pointer_down()
      wait(rest)
      tab.point_at(css("canvas"), column, row)
    }

    wait(100ms)
    has_followed = tab.texts(css("time")) == ["18:00"]
    if is_finger { tab.finger_up() } else { tab.pointer_up() }
    wait(600ms)
    expect (minute, point, rest, has_followed) == (minute, point, rest, takes_hold)
    if takes_hold { expect cured_count(tab) == before }
    outcomes.push(takes_hold)
  }

  expect outcomes.has(true) and outcomes.has(false) and cured_count(tab) > 0
}

test "a finger that lands ahead of the lantern has the tool, though the lantern then reaches it" {
  set_time_limit(15m)
  tab = open_with_lamp()
  tab.resize(1280, 600)
  tab.type("Time of day", "{19 * 60 + 10}")
  touch_at(tab, vec2(1.58, 0.545))
  wait(400ms)
  expect slide_to(tab, breast).starts_with("19:") and cured_count(tab) > 1000
}
