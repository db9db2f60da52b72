// After storing has failed, the page tries again, and never at the cost of what's been kept.
import test_tabs { BrowserTab, wait }
import ./viewer {
  cured_count, cured_flakes, drag_through, idle, open_with_lamp, point_to, warnings,
}

with test_tabs

const top_eye = (0.0, -0.86)
const right = (0.6, -0.2)
const breast = (0.0, 0.15)

fn tap(tab: BrowserTab, place: (F64, F64)) { drag_through(tab, [place]) }

fn hold(tab: BrowserTab, place: (F64, F64)) {
  point_to(tab, place.0, place.1)
  tab.pointer_down()
  wait(500ms)
}

fn reload(tab: BrowserTab) {
  tab.reload()
  wait(500ms)
}

// The top eye is kept and the right isn't, and room has just been made.
fn miss_one_tap(tab: BrowserTab) {
  tap(tab, top_eye)
  expect cured_count(tab) == 846 and warnings(tab) == 0
  tab.set_storage_full(true)
  tap(tab, right)
  expect cured_count(tab) == 1637 and warnings(tab) == 1
  tab.set_storage_full(false)
}

test "once there's room, what was cured before and since is kept, each flake as it was" {
  set_time_limit(15m)
  calm = open_with_lamp(browser: "calm")
  for place in [top_eye, right, breast] { tap(calm, place) }
  expected = cured_flakes(calm)
  calm.close()

  tab = open_with_lamp()
  miss_one_tap(tab)
  tap(tab, breast)
  idle([tab], 12s)
  reload(tab)
  expect cured_count(tab) == 2754 and tab.browser_messages() == []
  expect cured_flakes(tab) == expected
}

test "once there's room, the work is kept though nothing is touched" {
  set_time_limit(15m)
  tab = open_with_lamp()
  miss_one_tap(tab)
  idle([tab], 12s)
  reload(tab)
  expect cured_count(tab) == 1637
}

test "once the work is kept again, so is each touch of the lamp" {
  set_time_limit(15m)
  tab = open_with_lamp()
  miss_one_tap(tab)
  idle([tab], 12s)
  hold(tab, breast)
  reload(tab)
  expect cured_count(tab) == 2754
}
