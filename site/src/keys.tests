// All that a mouse can do to the glass, a keyboard can.
import shading { Vec2, vec2 }
import test_tabs { BrowserTab, css, wait }
import ./plane
import ./viewer { cured_count, cured_flakes, named_hours, open_window }

with test_tabs

// The tool begins in the middle of the canvas.
const middle = vec2(0, -0.31)

fn open_on_glass(tool: Str) -> BrowserTab {
  tab = open_window()
  tab.click(tool)
  tab.focus(css("canvas"))
  tab.press("down")
  tab
}

fn hold(tab: BrowserTab, keys: [Str], time: Duration) {
  for key in keys { tab.key_down(key) }
  wait(time)
  for key in keys { tab.key_up(key) }
  wait(300ms)
}

fn cured_points(tab: BrowserTab) -> List<Vec2> {
  wait(300ms)
  viewer.stored_flakes(tab).filter(flake => flake.is_cured).map(flake => plane.point_of(flake.spot))
}

test "the arrow keys move the lamp, and it only shines while Space is held" {
  set_time_limit(15m)
  tab = open_on_glass("Lamp")
  hold(tab, ["right"], 1s)
  expect cured_count(tab) == 0
  hold(tab, ["space"], 200ms)
  hold(tab, ["up"], 500ms)
  points = cured_points(tab)
  expect points.size > 800 and points.all(point => (point - middle - vec2(0.58, 0)).length() < 0.15)
}
