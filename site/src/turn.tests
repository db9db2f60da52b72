// Several tabs share one peacock, and none may move what another has cured.
import shading { Vec2, vec2 }
import test_tabs { BrowserTab, becomes_true, css, wait }
import ./places { breast, noon_sun, top_pupil }
import ./flake { Flake }
import ./plane
import ./viewer {
  cured_count, cured_flakes, drag_through, named_hours, open_first_visit, open_window, point_to,
  stored_flakes,
}

with test_tabs

fn comb_the_breast(tab: BrowserTab) {
  tab.click("Comb")
  drag_through(tab, [vec2(0, 0.3), vec2(0, -0.1)])
  wait(2s)
}

fn hold_lamp(tab: BrowserTab, place: Vec2) {
  tab.click("Lamp")
  point_to(tab, place)
  tab.pointer_down()
  wait(500ms)
}

fn has_artist(tab: BrowserTab) -> Bool { tab.has_text(css(".hint"), "The artist combs") }

test "what's cured in one tab outlasts a comb stroke in another that was already open" {
  set_time_limit(15m)
  (first, second) = (open_window(), open_window())
  first.click("Lamp")
  drag_through(first, [breast])
  before = stored_flakes(first)
  cured = before.filter(flake => flake.is_cured)
  expect cured.size > 1000 and becomes_true(1s, () => cured_count(second) == cured.size)

  comb_the_breast(second)
  expect stored_flakes(second) != before
  first.reload()
  wait(300ms)
  expect cured_count(first) == cured.size and cured_flakes(first) == cured
}

type Ending = none_yet | hidden | closed | lost_gpu

test "a lamp that's still down in one tab is respected by the next, whatever became of the first" {
  set_time_limit(15m)
  calm = open_window(browser: "calm")
  hold_lamp(calm, breast)
  calm.pointer_up()
  expected = cured_flakes(calm)
  calm.close()

  for ending in Ending.all {
    (first, second) = (open_window(browser: ending.name), open_window(browser: ending.name))
    hold_lamp(first, breast)
    match ending {
      :none_yet => {}
      :hidden => first.hide()
      :closed => first.close()
      :lost_gpu => {
        // Every tab loses it.
        first.lose_gpu(missing_for: 1s)
        wait(2500ms)
      }
    }

    comb_the_breast(second)
    expect cured_count(second) == expected.size > 1000 and cured_flakes(second) == expected
    if ending != :closed { first.close() }
    second.close()
  }
}

test "three tabs that all press at once lose nothing that any of them has cured" {
  set_time_limit(15m)
  tabs = [open_window(), open_window(), open_window()]
  var cured = List<Flake>()
  for round in 0..3 {
    for k, tab in tabs {
      tab.click(if k == round { "Comb" } else { "Lamp" })
      point_to(tab, vec2(F32(round) * 0.3 - 0.3, F32(k) * 0.05 - 0.6))
    }

    // They all press in one frame, and then a frame or two apart.
    for tab in tabs {
      tab.pointer_down()
      wait(100ms * round)
    }

    for tab in tabs { point_to(tab, vec2(0, -0.7)) }
    wait(300ms)
    for tab in tabs { tab.pointer_up() }
    wait(300ms)
    counts = tabs.map(cured_count)
    now = cured_flakes(tabs[round])
    kept = Set.of(now)
    expect cured.all(flake => kept.has(flake)) and counts.all(count => count <= now.size)
    cured = now
  }

  expect cured.size > 1000
  for tab in tabs { expect cured_flakes(tab) == cured }
}

test "a new peacock in one tab isn't undone by a stroke in another" {
  set_time_limit(15m)
  (first, second) = (open_window(), open_window())
  hold_lamp(first, breast)
  first.pointer_up()
  first.hide()
  for label in ["New peacock", "Uncombed"] { second.click(label) }
  wait(500ms)
  first.show()
  drag_through(first, [top_pupil])
  cured = cured_flakes(second)
  expect cured.size > 500 and cured.all(flake => plane.point_of(flake.spot).y < -0.7)
}

test "the artist waits in a hidden tab, ignores the sun in another, and gives way to a tool there" {
  set_time_limit(15m)
  second = open_window()
  first = open_first_visit()
  first.hide()
  wait(300ms)
  first.show()
  second.type("Time of day", "720")
  drag_through(second, [noon_sun, vec2(0.5, -0.3)])
  expect has_artist(first) and becomes_true(3s, () => named_hours(first) == ["06:00"])

  drag_through(second, [vec2(0, 0), vec2(0, 0.2)])
  expect not has_artist(first) and named_hours(second) == ["00:00"]
}

test "combing that hasn't come to rest is kept when its tab is hidden, or gives way to another" {
  set_time_limit(15m)
  (first, second) = (open_window(), open_window())
  expect cured_flakes(first) == []
  first.click("Comb")
  before = stored_flakes(first)
  drag_through(first, [vec2(0, 0.3), vec2(0, -0.1)])
  expect stored_flakes(first) == before
  first.hide()
  wait(200ms)
  combed = stored_flakes(second)
  expect combed != before

  first.show()
  drag_through(first, [vec2(0.4, -0.6), vec2(0.7, -0.3)])
  expect stored_flakes(first) == combed and cured_flakes(second) == []
  expect stored_flakes(second).count(flake => flake.lean.x > 700 and flake.lean.y > 700)
    > combed.count(flake => flake.lean.x > 700 and flake.lean.y > 700) + 1000
}

test "a new peacock that was asked for with no GPU isn't poured over another tab's later work" {
  set_time_limit(15m)
  first = open_window()
  first.lose_gpu(missing_for: 1s)
  for label in ["New peacock", "Uncombed"] { first.click(label) }
  first.hide()
  wait(2500ms)
  second = open_window()
  second.click("Lamp")
  drag_through(second, [breast])
  first.show()
  wait(1s)
  expect cured_count(first) == cured_count(second) and cured_flakes(first).size > 1000
}
