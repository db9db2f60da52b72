// Taking back a fill on the page: which flakes change, what's said of them, and how they're kept.
import shading { vec2 }
import test_tabs { BrowserTab, css, wait }
import ./flake { Flake }
import ./hand { home_of, is_blue, is_red, poured }
import ./places { breast, cured_by_breast_tap, cured_by_pupil_tap, open_sky, top_pupil, top_vane }
import ./viewer {
  Holder, cured_count, drag_through, expect_nothing_filled, fill, force_copy_and_read_cured,
  hold_down, idle, let_go, mean_color, open_with_fill, open_with_lamp, point_to, reload, show,
  stored_cured, stored_flakes, tab_to, tallies, tap, warnings,
}

with test_tabs

// Presses these keys, and returns what the page then says.
fn press(tab: BrowserTab, keys: Str) -> List<Text> {
  tab.press(keys)
  wait(300ms)
  tallies(tab)
}

fn take_back(tab: BrowserTab) -> List<Text> {
  tab.click("Take back")
  wait(300ms)
  tallies(tab)
}

fn reload_and_pick_fill(tab: BrowserTab) {
  reload(tab)
  tab.press("g")
}

// The button is disabled, and the keys don't even have a copy stored.
fn expect_nothing_to_take_back(tab: BrowserTab) {
  before = (tallies(tab), tab.stored_file("peacock"))
  expect tab.is_disabled("Take back")
  expect (press(tab, "ctrl+z"), tab.stored_file("peacock")) == before
}

fn is_body_red(tab: BrowserTab) -> Bool {
  show(tab)
  color = mean_color(tab, vec2(0, 0))
  color.r > color.b
}

test "a pupil that's taken back leaves every flake as it was poured, also after a reload" {
  set_time_limit(15m)
  tab = open_with_fill()
  expect_nothing_to_take_back(tab)
  expect fill(tab, [top_pupil]) == ["426 filled, 0 cured left"]
  expect take_back(tab) == ["426 put back, 0 cured left"] and stored_flakes(tab) == poured()
  reload_and_pick_fill(tab)
  expect tab.browser_messages() == []
  expect_nothing_filled(tab)
}

test "Command+Z goes back one fill, and no further" {
  set_time_limit(15m)
  tab = open_with_fill()
  tap(tab, breast)
  red = stored_flakes(tab)
  tab.type("My own color", "#0000ff")
  tap(tab, breast)
  expect red.count(is_red) == 7161 and stored_flakes(tab).count(is_blue) == 7161
  expect press(tab, "meta+z") == ["7,161 put back, 0 cured left"] and stored_flakes(tab) == red
  expect press(tab, "meta+z") == ["7,161 put back, 0 cured left"] and stored_flakes(tab) == red
  expect_nothing_to_take_back(tab)
}

test "a double click is taken back as one fill, however long there is between its clicks" {
  set_time_limit(15m)
  tab = open_with_fill()
  tab.click("All alike")
  for (keeps_combing, pause) in [(true, 0s), (true, 10s), (false, 0s)] {
    if not keeps_combing { tab.click("Keep the combing") }
    point_to(tab, top_vane)
    if pause == 0s {
      tab.double_click(css("canvas"))
      wait(300ms)
    } else {
      tap(tab, top_vane)
      idle([tab], pause)
      tap(tab, top_vane)
    }

    expect tallies(tab) == ["59,169 filled, 0 cured left"]
    expect press(tab, "ctrl+z") == ["59,169 put back, 0 cured left"]
    expect stored_flakes(tab) == poured() and tab.is_disabled("Take back")
  }
}

test "a fill that changes nothing leaves nothing to take back, though it says how many it filled" {
  set_time_limit(15m)
  tab = open_with_fill()
  tap(tab, breast)
  reload_and_pick_fill(tab)
  expect fill(tab, [breast]) == ["7,161 filled, 0 cured left"]
  expect_nothing_to_take_back(tab)
}

test "after combing, the body's flakes stay where they are, and only turn if the fill turned them" {
  set_time_limit(15m)
  (tab, keeps_combing) = (open_with_fill(), each(true, false))
  if not keeps_combing { tab.click("Keep the combing") }
  tap(tab, breast)
  tab.click("Comb")
  drag_through(tab, [vec2(0, 0.3), vec2(0, 0)])

  // That stroke only just misses the flakes beside the body, so this one is on the top feather.
  drag_through(tab, [vec2(-0.1, -0.86), vec2(0.1, -0.86)])
  wait(2s)
  (before, combed) = (poured(), stored_flakes(tab))
  expect press(tab, "ctrl+z") == [] and stored_flakes(tab) == combed

  // It's the switch as it was for the fill that counts.
  for label in ["Fill", "Keep the combing"] { tab.click(label) }
  expect take_back(tab) == ["7,161 put back, 0 cured left"]
  var moved = 0, turned_outside = 0
  for k, flake in stored_flakes(tab) {
    if home_of(flake).part == :body {
      lean = if keeps_combing { combed[k].lean } else { before[k].lean }
      expect flake == Flake { ..before[k], spot: combed[k].spot, lean }
      if flake.spot != before[k].spot { moved += 1 }
    } else {
      expect flake == combed[k]
      if flake.lean != before[k].lean { turned_outside += 1 }
    }
  }

  expect moved > 1000 and turned_outside > 1000
}

test "what's been cured since the fill stays as it is, and the rest is kept before the lamp goes on" {
  set_time_limit(15m)
  tab = open_with_fill()
  tab.click("Keep the combing")
  tap(tab, breast)
  tab.click("Lamp")
  tap(tab, breast)
  red = stored_cured(tab)
  tab.click("Fill")
  expect take_back(tab) == ["6,044 put back, 1,117 cured left"]
  before = poured()
  for k, flake in stored_flakes(tab) { expect flake.is_cured or flake == before[k] }
  expect stored_flakes(tab).filter(is_red) == red and red.size == cured_by_breast_tap

  // The lamp is still down on the pupil when the page is left.
  tap(tab, top_pupil)
  for keys in ["ctrl+z", "l"] { tab.press(keys) }
  hold_down(tab, top_pupil)
  reload_and_pick_fill(tab)
  tab.pointer_up()
  expect cured_count(tab) == cured_by_breast_tap + cured_by_pupil_tap
    and force_copy_and_read_cured(tab).filter(is_red) == red
}

test "a fill that's all been cured can't be taken back, and one that finds no wet flake doesn't count" {
  set_time_limit(15m)
  tab = open_with_fill()
  tap(tab, top_pupil)
  tab.click("Lamp")
  tap(tab, top_pupil)
  tab.click("Fill")
  expect_nothing_to_take_back(tab)
  expect fill(tab, [top_pupil]) == ["0 filled, 426 cured left"]
  expect_nothing_to_take_back(tab)

  before = stored_flakes(tab)
  for place in [breast, top_pupil] { tap(tab, place) }
  expect take_back(tab) == ["7,161 put back, 0 cured left"] and stored_flakes(tab) == before
}

test "Ctrl+Z only calls off a stroke that's held, and one off the peacock doesn't count" {
  set_time_limit(15m)
  tab = open_with_fill()
  for place in [top_pupil, open_sky] { tap(tab, place) }
  red = stored_flakes(tab)
  point_to(tab, breast)
  tab.pointer_down()
  expect press(tab, "ctrl+z") == []
  tab.pointer_up()
  wait(300ms)
  expect tallies(tab) == [] and stored_flakes(tab) == red and red.count(is_red) == 426
  expect press(tab, "ctrl+z") == ["426 put back, 0 cured left"] and stored_flakes(tab) == poured()
}

test "a fill can be taken back before it's been made, wherever the focus is" {
  set_time_limit(15m)
  tab = open_with_fill()
  for target in [css("canvas"), "My own color", "Color", "Mix in the second color"] {
    point_to(tab, breast)
    tab.pointer_down()
    tab.pointer_up()
    tab.focus(target)
    expect press(tab, "ctrl+z") == ["7,161 put back, 0 cured left"]
  }

  // The button that has the focus is disabled by its own press, and the keys are still heard.
  tap(tab, breast)
  expect take_back(tab) != [] and press(tab, "c") == [] and not tab.is_visible("Take back")
  expect stored_flakes(tab) == poured()
}

test "taking back reaches another tab, and that one's work leaves nothing to take back" {
  set_time_limit(15m)
  (first, second) = (open_with_fill(), open_with_fill())
  tap(first, breast)
  expect is_body_red(first) and is_body_red(second) and second.is_disabled("Take back")

  // Keys that do nothing in the second tab don't take the turn from the first.
  expect_nothing_to_take_back(second)
  expect take_back(first) == ["7,161 put back, 0 cured left"]
  expect not is_body_red(first) and not is_body_red(second)
  reload_and_pick_fill(first)
  expect not is_body_red(first) and stored_flakes(first) == poured()

  tap(first, breast)
  second.click("Comb")
  drag_through(second, [vec2(0, -0.7), vec2(0, -1)])
  second.click("Fill")
  wait(2s)
  for tab in [first, second] {
    expect_nothing_to_take_back(tab)
    expect is_body_red(tab) and stored_flakes(tab).count(is_red) == 7161
  }
}

test "nothing is taken back over a lamp that's still down in another tab" {
  set_time_limit(15m)
  (first, second) = (open_with_fill(), open_with_lamp())
  tap(first, breast)
  point_to(second, breast)
  second.pointer_down()
  wait(300ms)
  first.press("ctrl+z")
  wait(1s)
  second.pointer_up()
  expect_nothing_to_take_back(first)
  expect force_copy_and_read_cured(first).size == cured_by_breast_tap
    and stored_flakes(first).count(is_red) == 7161
}

test "there's nothing to take back after a reload, a new peacock or a lost GPU" {
  set_time_limit(15m)
  tab = open_with_fill()
  tap(tab, breast)
  reload_and_pick_fill(tab)
  expect is_body_red(tab)
  expect_nothing_to_take_back(tab)

  tap(tab, top_pupil)
  expect tab.is_enabled("Take back")
  for label in ["New peacock", "Uncombed"] { tab.click(label) }
  wait(300ms)
  expect_nothing_to_take_back(tab)

  tap(tab, breast)
  tab.lose_gpu(missing_for: 1s)
  wait(200ms)
  expect_nothing_to_take_back(tab)
  wait(2500ms)
  expect_nothing_to_take_back(tab)
  expect is_body_red(tab)
}

type Asking = keys | button

// Ctrl goes down before Z does, and both repeat.
fn hold_ctrl_z(tab: BrowserTab) {
  for key in ["ctrl", "z"] {
    tab.key_down(key)
    tab.key_repeat(key)
  }

  for key in ["z", "ctrl"] { tab.key_up(key) }
}

test "however a stroke is held, the keys and the button only call it off" {
  set_time_limit(15m)
  tab = open_with_fill()
  tap(tab, top_pupil)
  red = stored_flakes(tab)
  for holder in [Holder.fresh_finger, :finger, :space] {
    for asking in Asking.all {
      hold_down(tab, breast, holder: holder)
      if asking == :keys { hold_ctrl_z(tab) } else { tab.click("Take back") }
      let_go(tab, holder)
      wait(300ms)
      expect (holder, asking, tab.is_enabled("Take back")) == (holder, asking, true)
      expect stored_flakes(tab) == red
    }
  }

  tab.press_in("Take back", "enter")
  wait(300ms)
  expect tallies(tab) == ["426 put back, 0 cured left"]
}

test "once Ctrl has called off a stroke and been let go, the keys take back the last fill" {
  set_time_limit(15m)
  tab = open_with_fill()
  tap(tab, top_pupil)
  hold_down(tab, breast, holder: :space)
  tab.press("ctrl")
  expect press(tab, "ctrl+z") == ["426 put back, 0 cured left"]
}

test "a press on the button calls off a stroke even while it's disabled" {
  set_time_limit(15m)
  tab = open_with_fill()
  hold_down(tab, breast, holder: :finger)
  (button, bar) = (tab.bounding_box("Take back"), tab.bounding_box(css(".bar")))
  tab.finger_down(css(".bar"), button.x + 10, button.y - bar.y + 10, finger: 2)
  for finger in [2, 1] { tab.finger_up(finger: finger) }
  expect_nothing_filled(tab)
}

test "with storage full, the keys alone reach Take back, and the result is kept once there's room" {
  set_time_limit(15m)
  tab = open_with_fill()
  tab.set_storage_full(true)
  for (width, height) in [(320, 568), (1280, 720)] {
    tap(tab, breast)
    tab.resize(width, height)
    tab_to(tab, "Take back")
    expect press(tab, "enter") == ["7,161 put back, 0 cured left"] and warnings(tab) == 1
    news = tab.bounding_box(css(".filled"))
    expect 0 <= news.x <= F64(width) - news.width
    expect not tab.bounding_boxes(css(".title, .toast")).any(box => box.overlaps(news))
    tab.resize(720, 480)
  }

  tab.set_storage_full(false)
  idle([tab], 10s)
  expect warnings(tab) == 0 and stored_flakes(tab) == poured()
}
