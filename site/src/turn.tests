// Several tabs share one peacock, and none may move what another has cured.
import shading { vec2 }
import test_tabs { BrowserTab, becomes_true, css, wait }
import ./flake { Flake }
import ./places { breast, noon_sun, top_pupil }
import ./plane
import ./viewer {
  cured_count, drag_through, force_copy_and_read_cured, hold_down, named_hours, open_first_visit,
  open_window, point_to, stored_flakes, tap,
}

with test_tabs

fn comb_the_breast(tab: BrowserTab) {
  tab.click("Comb")
  drag_through(tab, [vec2(0, 0.3), vec2(0, -0.1)])
  wait(2s)
}

fn has_artist(tab: BrowserTab) -> Bool { tab.has_text(css(".hint"), "The artist combs") }

test "what's cured in one tab outlasts a comb stroke in another that was already open" {
  set_time_limit(15m)
  (first, second) = (open_window(), open_window())
  first.click("Lamp")
  tap(first, breast)
  before = stored_flakes(first)
  cured = before.filter(flake => flake.is_cured)
  expect cured.size > 1000 and becomes_true(1s, () => cured_count(second) == cured.size)

  comb_the_breast(second)
  expect stored_flakes(second) != before
  first.reload()
  wait(300ms)
  expect cured_count(first) == cured.size and force_copy_and_read_cured(first) == cured
}

type Ending = none_yet | hidden | closed | lost_gpu

test "a lamp that's still down in one tab is respected by the next, whatever became of the first" {
  set_time_limit(15m)
  calm = open_window(browser: "calm")
  calm.click("Lamp")
  hold_down(calm, breast)
  calm.pointer_up()
  expected = force_copy_and_read_cured(calm)
  calm.close()

  for ending in Ending.all {
    (first, second) = (open_window(browser: ending.name), open_window(browser: ending.name))
    first.click("Lamp")
    hold_down(first, breast)
    match ending {
      :none_yet => {}
      :hidden => first.hide()
      :closed => first.close()
      :lost_gpu => {
        // Every tab loses it.
        first.lose_gpu(missing_for: 1s)
        wait(2500ms)
      }
    }

    comb_the_breast(second)
    expect cured_count(second) == expected.size > 1000
      and force_copy_and_read_cured(second) == expected
    if ending != :closed { first.close() }
    second.close()
  }
}

test "three tabs that all press at once lose nothing that any of them has cured" {
  set_time_limit(15m)
  tabs = [open_window(), open_window(), open_window()]
  var cured = List<Flake>()
  for round in 0..3 {
    for k, tab in tabs {
      tab.click(if k == round { "Comb" } else { "Lamp" })
      point_to(tab, vec2(F32(round) * 0.3 - 0.3, F32(k) * 0.05 - 0.6))
    }

    // They all press in one frame, and then a frame or two apart.
    for tab in tabs {
      tab.pointer_down()
      wait(100ms * round)
    }

    for tab in tabs { point_to(tab, vec2(0, -0.7)) }
    wait(300ms)
    for tab in tabs { tab.pointer_up() }
    wait(300ms)
    counts = tabs.map(cured_count)
    now = force_copy_and_read_cured(tabs[round])
    kept = Set.of(now)
    expect cured.all(flake => kept.has(flake)) and counts.all(count => count <= now.size)
    cured = now
  }

  expect cured.size > 1000
  for tab in tabs { expect force_copy_and_read_cured(tab) == cured }
}

test "a new peacock in one tab isn't undone by a stroke in another" {
  set_time_limit(15m)
  (first, second) = (open_window(), open_window())
  first.click("Lamp")
  hold_down(first, breast)
  first.pointer_up()
  first.hide()
  for label in ["New peacock", "Uncombed"] { second.click(label) }
  wait(500ms)
  first.show()
  tap(first, top_pupil)
  cured = force_copy_and_read_cured(second)
  expect cured.size > 500 and cured.all(flake => plane.point_of(flake.spot).y < -0.7)
}

test "the artist waits in a hidden tab, ignores the sun in another, and gives way to a tool there" {
  set_time_limit(15m)
  second = open_window()
  first = open_first_visit()
  first.hide()
  wait(300ms)
  first.show()
  second.type("Time of day", "720")
  drag_through(second, [noon_sun, vec2(0.5, -0.3)])
  expect has_artist(first) and becomes_true(3s, () => named_hours(first) == ["06:00"])

  drag_through(second, [vec2(0, 0), vec2(0, 0.2)])
  expect not has_artist(first) and named_hours(second) == ["00:00"]
}

test "combing that hasn't come to rest is kept when its tab is hidden, or gives way to another" {
  set_time_limit(15m)
  (first, second) = (open_window(), open_window())
  expect force_copy_and_read_cured(first) == []
  first.click("Comb")
  before = stored_flakes(first)
  drag_through(first, [vec2(0, 0.3), vec2(0, -0.1)])
  expect stored_flakes(first) == before
  first.hide()
  wait(200ms)
  combed = stored_flakes(second)
  expect combed != before

  first.show()
  drag_through(first, [vec2(0.4, -0.6), vec2(0.7, -0.3)])
  expect stored_flakes(first) == combed and force_copy_and_read_cured(second) == []
  expect stored_flakes(second).count(flake => flake.lean.x > 700 and flake.lean.y > 700)
    > combed.count(flake => flake.lean.x > 700 and flake.lean.y > 700) + 1000
}

test "a new peacock that was asked for with no GPU isn't poured over another tab's later work" {
  set_time_limit(15m)
  first = open_window()
  first.lose_gpu(missing_for: 1s)
  for label in ["New peacock", "Uncombed"] { first.click(label) }
  first.hide()
  wait(2500ms)
  second = open_window()
  second.click("Lamp")
  tap(second, breast)
  first.show()
  wait(1s)
  expect cured_count(first) == cured_count(second) and force_copy_and_read_cured(first).size > 1000
}
