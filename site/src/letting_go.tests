// A tool only works while it's held down. A page test can't lose the release of a button, so here
// it stays down, unheard of by the page. slow/real_browser.py does lose it.
import shading { vec2 }
import test_tabs { BrowserTab, css, wait }
import ./plane
import ./viewer { cured_count, cured_flakes, drag_through, open_with_lamp, point_to }

with test_tabs

fn look_away(tab: BrowserTab) {
  tab.hide()
  wait(300ms)
  tab.show()
}

test "the lamp is let go when the tab is hidden, and the next click cures as usual" {
  set_time_limit(15m)
  tab = open_with_lamp()
  point_to(tab, 0, 0.15)
  tab.pointer_down()
  wait(300ms)
  look_away(tab)
  for (x, y) in [(-0.6, -0.4), (0.6, -0.4)] {
    point_to(tab, x, y)
    wait(300ms)
  }

  tab.pointer_up()
  expect cured_flakes(tab).size == 1117
  drag_through(tab, [(0.0, -0.86)])
  expect cured_count(tab) == 1117 + 846
}

test "what the lamp had yet to catch up with when the tab was hidden is still cured" {
  set_time_limit(15m)
  tab = open_with_lamp()
  point_to(tab, 0, 0.15)
  tab.pointer_down()
  point_to(tab, 0, -0.86)
  look_away(tab)
  wait(1s)
  tab.pointer_up()
  cured = cured_flakes(tab).map(flake => plane.point_of(flake.spot))
  for place in [vec2(0, 0.15), vec2(0, -0.5), vec2(0, -0.86)] {
    expect cured.any(point => (point - place).length() < 0.02)
  }
}
