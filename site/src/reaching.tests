// Which presses take hold of the light, and which use the tool.
import test_tabs { BrowserTab, css, wait }
import ./viewer {
  cured_count, cured_flakes, open_window, pixel_of, poured, stored_flakes, tallies, touch_at,
}

with test_tabs

// Slides the finger to a place and lifts it. Returns what the clock showed just before that.
fn slide_to(tab: BrowserTab, x: F64, y: F64) -> Text {
  (column, row) = pixel_of(tab, x, y)
  tab.finger_move(css("canvas"), column, row)
  wait(200ms)
  clock = tab.texts(css("time"))[0]
  tab.finger_up()
  wait(500ms)
  clock
}

test "a finger that rests on the moving lantern has hold of it, and uses no tool" {
  set_time_limit(15m)
  tab = open_window(has_touch: true)
  tab.resize(844, 390)
  tab.set_frame_rate(60)
  for (tool, rest) in [("Lamp", 300ms), ("Lamp", 2s), ("Comb", 300ms)] {
    tab.click(tool)
    tab.type("Time of day", "{19 * 60 + 10}")
    wait(20ms)
    touch_at(tab, 1.73, 0.545)
    wait(rest)
    expect (tool, rest, slide_to(tab, 0, 0.15), cured_count(tab)) == (tool, rest, "00:00", 0)
  }

  tab.set_frame_rate(10)
  tab.resize(720, 480)
  expect cured_flakes(tab) == [] and stored_flakes(tab) == poured()
}

fn open_phone_at_noon(tool: Str) -> BrowserTab {
  tab = open_window(has_touch: true)
  tab.resize(390, 664)
  for label in [tool, "Hold the light still"] { tab.click(label) }
  tab.type("Time of day", "720")
  wait(100ms)
  tab
}

test "on a phone, a finger within 30 pixels of the sun has hold of it, and one at 40 has the lamp" {
  set_time_limit(15m)
  tab = open_phone_at_noon("Lamp")
  (column, row) = pixel_of(tab, 0, -1.125)
  for (pixels, clock) in [(17.0, "17:10"), (26.0, "17:10"), (40.0, "12:00")] {
    tab.type("Time of day", "720")
    wait(100ms)
    tab.finger_down(css("canvas"), column + pixels, row)
    expect (pixels, slide_to(tab, 0.9, -0.2)) == (pixels, clock)
    expect (cured_count(tab) > 0) == (pixels == 40.0)
  }
}

test "a tap on a pane uses the tool, though it's only 22 pixels from the sun" {
  set_time_limit(15m)
  tab = open_phone_at_noon("Fill")
  touch_at(tab, 0, -0.98)
  tab.finger_up()
  wait(300ms)
  expect tallies(tab) == ["2,253 filled, 0 cured left"]
}
