// All that a mouse can do to the glass, a keyboard can.
import shading { vec2 }
import test_tabs { BrowserTab, css, wait }
import ./hand { is_near }
import ./places { breast, view_middle }
import ./viewer {
  cured_count, expect_nothing_filled, force_copy_and_read_cured, named_hours, open_window, point_to,
  stored_flakes, tab_to, tallies,
}

with test_tabs

fn open_on_glass(tool: Str) -> BrowserTab {
  tab = open_window()
  tab.click(tool)
  tab.focus(css("canvas"))
  tab.press("down")
  tab
}

fn hold_keys(tab: BrowserTab, keys: [Str], time: Duration) {
  for key in keys { tab.key_down(key) }
  wait(time)
  for key in keys { tab.key_up(key) }
  wait(300ms)
}

test "the arrow keys move the lamp, and it only shines while Space is held" {
  set_time_limit(15m)
  tab = open_on_glass("Lamp")
  hold_keys(tab, ["right"], 1s)
  expect cured_count(tab) == 0
  hold_keys(tab, ["space"], 200ms)
  hold_keys(tab, ["up"], 500ms)
  cured = force_copy_and_read_cured(tab)
  expect cured.size > 800 and cured.all(flake => is_near(flake, view_middle + vec2(0.58, 0), 0.15))
}

test "the keys comb for the hour of their direction, and Enter for the present one" {
  set_time_limit(15m)
  tab = open_on_glass("Comb")
  hold_keys(tab, ["space", "down", "right"], 500ms)
  expect named_hours(tab) == ["21:00"]

  tab.click("Hold the light still")
  tab.type("Time of day", "{10 * 60 + 20}")
  tab.focus(css("canvas"))
  hold_keys(tab, ["space", "enter"], 700ms)
  expect named_hours(tab) == ["10:20"]
}

test "a tool that the keys hold is lifted when the focus goes, and isn't moved by the mouse" {
  set_time_limit(15m)
  tab = open_on_glass("Lamp")
  tab.key_down("space")
  point_to(tab, breast)
  tab.scroll_by(css("canvas"), 0, 300)
  tab.hover("Comb")
  hold_keys(tab, ["up"], 100ms)
  tab.focus("Tool size")
  tab.key_up("space")
  tab.focus(css("canvas"))
  hold_keys(tab, ["left"], 1s)
  cured = force_copy_and_read_cured(tab)
  expect cured.size > 500 and cured.all(flake => is_near(flake, view_middle, 0.15))
}

// At four times the size, the canvas reaches down to -0.07, and the breast is below that.
test "the keys reach what's off the canvas when it's zoomed in" {
  set_time_limit(15m)
  tab = open_window()
  for label in ["Lamp", "Zoom in", "Zoom in"] { tab.click(label) }
  tab.focus(css("canvas"))
  hold_keys(tab, ["down"], 3300ms)
  hold_keys(tab, ["space"], 200ms)
  tab.click("Show all")
  cured = force_copy_and_read_cured(tab)
  expect cured.size > 1000 and cured.all(flake => is_near(flake, breast, 0.1))
}

test "Space cures nothing until the lamp can be seen" {
  set_time_limit(15m)
  tab = open_window()
  tab.click("Lamp")
  tab.focus(css("canvas"))
  hold_keys(tab, ["space"], 200ms)
  expect cured_count(tab) == 0
  hold_keys(tab, ["space"], 200ms)
  expect cured_count(tab) > 500
}

test "at 320 pixels wide, the keys alone choose a color and fill the body" {
  set_time_limit(15m)
  tab = open_window()
  tab.resize(320, 568)
  tab.press("g")
  tab_to(tab, "My own color")
  tab.type("My own color", "#0000ff")
  tab_to(tab, css("canvas"))

  // The tip begins on the head.
  hold_keys(tab, ["space"], 200ms)
  expect tallies(tab) == ["7,161 filled, 0 cured left"]
  expect stored_flakes(tab).count(flake => flake.color & 0xffff == 0) == 7161
  news = tab.bounding_box(css(".filled"))
  expect 0 <= news.x <= 320 - news.width and not news.overlaps(tab.bounding_box(css(".title")))

  hold_keys(tab, ["space", "left"], 300ms)
  expect tallies(tab).size == 1 and tallies(tab) != ["7,161 filled, 0 cured left"]
}

test "a fill that Space holds is called off by Escape, a modifier, a resize or a change of focus" {
  set_time_limit(15m)
  tab = open_on_glass("Fill")
  tab.type("Color", "Gold")
  for ending in 0..4 {
    tab.focus(css("canvas"))
    tab.key_down("space")
    wait(200ms)
    match ending {
      0 => tab.press("escape")
      1 => tab.press("ctrl")
      2 => tab.focus("Tool size")
      else => tab.resize(600, 480)
    }

    tab.key_up("space")
    wait(200ms)
    expect (ending, tallies(tab)) == (ending, [])
  }

  tab.resize(720, 480)
  expect_nothing_filled(tab)
}
