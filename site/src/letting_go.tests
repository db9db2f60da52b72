// A tool only works while it's held down. A page test can't lose the release of a button, so here
// it stays down, unheard of by the page. slow/real_browser.py does lose it.
import shading { Vec2, vec2 }
import test_tabs { BrowserTab, css, wait }
import ./hand { poured }
import ./places { breast, top_pupil, wall }
import ./plane
import ./touch { Tool }
import ./viewer {
  cured_count, cured_flakes, drag_through, open_window, open_with_lamp, pixel_of, point_to,
  stored_flakes, tallies, touch_at,
}

with test_tabs

fn look_away(tab: BrowserTab) {
  tab.hide()
  wait(300ms)
  tab.show()
}

test "the lamp is let go when the tab is hidden, and the next click cures as usual" {
  set_time_limit(15m)
  tab = open_with_lamp()
  point_to(tab, breast)
  tab.pointer_down()
  wait(300ms)
  look_away(tab)
  for place in [vec2(-0.6, -0.4), vec2(0.6, -0.4)] {
    point_to(tab, place)
    wait(300ms)
  }

  tab.pointer_up()
  expect cured_flakes(tab).size == 1117
  drag_through(tab, [top_pupil])
  expect cured_count(tab) == 1117 + 846
}

test "what the lamp had yet to catch up with when the tab was hidden is still cured" {
  set_time_limit(15m)
  tab = open_with_lamp()
  point_to(tab, breast)
  tab.pointer_down()
  point_to(tab, top_pupil)
  look_away(tab)
  wait(1s)
  tab.pointer_up()
  cured = cured_flakes(tab).map(flake => plane.point_of(flake.spot))
  for place in [breast, vec2(0, -0.5), top_pupil] {
    expect cured.any(point => (point - place).length() < 0.02)
  }
}

type Holder = mouse | finger | fresh_finger | space

fn hold(tab: BrowserTab, holder: Holder, place: Vec2) {
  match holder {
    :mouse => {
      point_to(tab, place)
      tab.pointer_down()
    }
    :finger | :fresh_finger => touch_at(tab, place)
    :space => {
      point_to(tab, place)
      tab.focus(css("canvas"))
      tab.key_down("space")
    }
  }

  // A finger's press is held back for a quarter of a second.
  wait(if holder == :fresh_finger { 100ms } else { 400ms })
}

// Goes up and to the right, and only then lets go.
fn wander_off(tab: BrowserTab, holder: Holder) {
  (column, row) = pixel_of(tab, vec2(0.4, -0.8))
  match holder {
    :mouse => point_to(tab, vec2(0.4, -0.8))
    :finger | :fresh_finger => tab.finger_move(css("canvas"), column, row)
    :space => for key in ["up", "right"] { tab.key_down(key) }
  }

  wait(if holder == :space { 1s } else { 300ms })
  match holder {
    :mouse => tab.pointer_up()
    :finger | :fresh_finger => tab.finger_up()
    :space => for key in ["up", "right", "space"] { tab.key_up(key) }
  }

  wait(200ms)
}

test "once the tab's been hidden, no tool works beyond where it was held, whatever held it" {
  set_time_limit(15m)
  (tab, before, tool) = (open_window(), poured(), each(Tool.all))
  for holder in Holder.all {
    tab.click(tool.label)
    hold(tab, holder, breast)
    look_away(tab)
    wander_off(tab, holder)
    expect (holder, tallies(tab)) == (holder, [])

    // This has the flakes kept.
    _ = cured_flakes(tab)
    var strays = 0
    for k, flake in stored_flakes(tab) {
      is_in_reach = (plane.point_of(flake.spot) - breast).length() < tool.reach + 0.001
      if flake != before[k] and not is_in_reach { strays += 1 }
    }

    expect (holder, strays) == (holder, 0)
  }
}

test "nor does the light follow, and the day goes on" {
  set_time_limit(15m)
  tab = open_with_lamp()
  for holder in Holder.all {
    tab.type("Time of day", "540")
    hold(tab, holder, vec2(-0.82, -0.82))
    look_away(tab)
    wait(1s)
    wander_off(tab, holder)
    expect (holder, "09:10" <= tab.texts(css("time"))[0] < "10:00") == (holder, true)
  }

  expect cured_flakes(tab) == []
}

test "a finger whose lifting was never heard doesn't turn the next tap into a pinch" {
  set_time_limit(15m)
  tab = open_with_lamp()
  hold(tab, :finger, wall)
  look_away(tab)
  (column, row) = pixel_of(tab, breast)
  tab.finger_down(css("canvas"), column, row, finger: 2)
  tab.finger_up(finger: 2)
  wait(500ms)
  expect cured_count(tab) == 1117
}
