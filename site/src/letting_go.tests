// A tool only works while it's held down. A page test can't lose the release of a button, so here
// it stays down, unheard of by the page. slow/real_browser.py does lose it.
import shading { vec2 }
import test_tabs { BrowserTab, css, wait }
import ./hand { is_near, poured }
import ./places { breast, cured_by_breast_tap, cured_by_pupil_tap, top_pupil, wall }
import ./touch { Tool }
import ./viewer {
  Holder, cured_count, force_copy, force_copy_and_read_cured, hold_down, let_go, open_window,
  open_with_lamp, pixel_of, point_to, stored_flakes, tallies, tap,
}

with test_tabs

fn look_away(tab: BrowserTab) {
  tab.hide()
  wait(300ms)
  tab.show()
}

test "the lamp is let go when the tab is hidden, and the next click cures as usual" {
  set_time_limit(15m)
  tab = open_with_lamp()
  point_to(tab, breast)
  tab.pointer_down()
  wait(300ms)
  look_away(tab)
  for place in [vec2(-0.6, -0.4), vec2(0.6, -0.4)] {
    point_to(tab, place)
    wait(300ms)
  }

  tab.pointer_up()
  expect force_copy_and_read_cured(tab).size == cured_by_breast_tap
  tap(tab, top_pupil)
  expect cured_count(tab) == cured_by_breast_tap + cured_by_pupil_tap
}

test "what the lamp had yet to catch up with when the tab was hidden is still cured" {
  set_time_limit(15m)
  tab = open_with_lamp()
  point_to(tab, breast)
  tab.pointer_down()
  point_to(tab, top_pupil)
  look_away(tab)
  wait(1s)
  tab.pointer_up()
  cured = force_copy_and_read_cured(tab)
  for place in [breast, vec2(0, -0.5), top_pupil] {
    expect cured.any(flake => is_near(flake, place, 0.02))
  }
}

// Goes up and to the right, and only then lets go.
fn wander_off(tab: BrowserTab, holder: Holder) {
  (column, row) = pixel_of(tab, vec2(0.4, -0.8))
  match holder {
    :mouse => point_to(tab, vec2(0.4, -0.8))
    :finger | :fresh_finger => tab.finger_move(css("canvas"), column, row)
    :space => for key in ["up", "right"] { tab.key_down(key) }
  }

  wait(if holder == :space { 1s } else { 300ms })
  if holder == :space {
    for key in ["up", "right"] { tab.key_up(key) }
  }

  let_go(tab, holder)
  wait(200ms)
}

test "once the tab's been hidden, no tool works beyond where it was held, whatever held it" {
  set_time_limit(15m)
  (tab, before, tool) = (open_window(), poured(), each(Tool.all))
  for holder in Holder.all {
    tab.click(tool.label)
    hold_down(tab, breast, holder: holder)
    look_away(tab)
    wander_off(tab, holder)
    expect (holder, tallies(tab)) == (holder, [])

    force_copy(tab)
    var strays = 0
    for k, flake in stored_flakes(tab) {
      is_in_reach = is_near(flake, breast, tool.reach + 0.001)
      if flake != before[k] and not is_in_reach { strays += 1 }
    }

    expect (holder, strays) == (holder, 0)
  }
}

test "once the tab's been hidden, the light doesn't follow whatever held it, and the day goes on" {
  set_time_limit(15m)
  tab = open_with_lamp()
  for holder in Holder.all {
    tab.type("Time of day", "540")
    hold_down(tab, vec2(-0.82, -0.82), holder: holder)
    look_away(tab)
    wait(1s)
    wander_off(tab, holder)
    expect (holder, "09:10" <= tab.texts(css("time"))[0] < "10:00") == (holder, true)
  }

  expect force_copy_and_read_cured(tab) == []
}

test "a finger whose lifting was never heard doesn't turn the next tap into a pinch" {
  set_time_limit(15m)
  tab = open_with_lamp()
  hold_down(tab, wall, holder: :finger)
  look_away(tab)
  (column, row) = pixel_of(tab, breast)
  tab.finger_down(css("canvas"), column, row, finger: 2)
  tab.finger_up(finger: 2)
  wait(500ms)
  expect cured_count(tab) == cured_by_breast_tap
}
