// Filling on the page: which flakes change, what's said of them, and how they're kept.
import shading { vec2 }
import test_tabs { BrowserTab, becomes_true, css, wait }
import ./chart
import ./colors
import ./flake { Flake }
import ./hand { home_of, is_blue, is_red, percent_flashing, poured }
import ./peacock
import ./places { breast, cured_by_breast_tap, cured_by_pupil_tap, top_pupil, top_vane }
import ./plane
import ./pour
import ./viewer {
  cured_count, drag_through, fill, force_copy_and_read_cured, hold_down, idle, mean_color,
  open_window, open_with_fill, point_to, show, stored_flakes, tallies, tap,
}

with test_tabs

// The flakes that differ from those before, all of which have to be wet and in the same places.
fn changed(before: [Flake], after: [Flake]) -> List<Flake> {
  var found = List<Flake>()
  for k, flake in after {
    if flake == before[k] { continue }
    expect flake.spot == before[k].spot and not flake.is_cured and not before[k].is_cured
    found.push(flake)
  }

  found
}

test "a tap fills one pupil with shades of red, which outlast a reload" {
  set_time_limit(15m)
  tab = open_with_fill()
  expect fill(tab, [top_pupil]) == ["426 filled, 0 cured left"]
  (before, after) = (poured(), stored_flakes(tab))
  fresh = changed(before, after)
  expect fresh.size == 426 and fresh.all(flake => is_red(flake) and home_of(flake).part == :pupil)
  expect Set.of(fresh.map(flake => flake.color)).size > 30
  expect after.map(flake => flake.lean) == before.map(flake => flake.lean)

  tab.reload()
  wait(300ms)
  expect tab.browser_messages() == [] and tallies(tab) == []
  tab.press("g")
  expect fill(tab, [vec2(0.01, -0.43)]) == ["382 filled, 0 cured left"]
  (behind_crest, panes) = (changed(after, stored_flakes(tab)), peacock.panes())
  expect behind_crest.size == 382 and behind_crest.all(is_red)
  expect Set.of(behind_crest.map(flake => chart.pane_at(panes, flake.spot))).size == 7
}

test "cured flakes are left in their old colors, and are counted" {
  set_time_limit(15m)
  tab = open_with_fill()
  tab.click("Lamp")
  tap(tab, top_pupil)
  before = stored_flakes(tab)
  tab.click("Fill")
  expect cured_count(tab) == cured_by_pupil_tap
    and fill(tab, [top_pupil, top_vane]) == ["2,332 filled, 846 cured left"]
  after = stored_flakes(tab)
  expect changed(before, after).size == 2332
  expect fill(tab, [top_pupil]) == ["0 filled, 426 cured left"] and stored_flakes(tab) == after
}

test "one quick move fills three feathers when it's let go, or with One feather the first" {
  set_time_limit(15m)
  tab = open_with_fill()
  point_to(tab, vec2(-0.22, -0.83))
  tab.pointer_down()
  point_to(tab, vec2(0.22, -0.83))
  wait(2s)
  expect tallies(tab) == [] and tab.stored_file("peacock") is none
  tab.pointer_up()
  wait(200ms)
  red = stored_flakes(tab)
  expect tallies(tab) == ["9,571 filled, 0 cured left"] and changed(poured(), red).size == 9571

  tab.type("My own color", "#0000ff")
  tab.click("One feather")
  expect fill(tab, [vec2(-0.22, -0.83), vec2(0.22, -0.83)]) == ["3,198 filled, 0 cured left"]
  (fresh, left) = (changed(red, stored_flakes(tab)), peacock.place_at(vec2(-0.22, -0.83)).piece)
  expect fresh.size == 3198 and fresh.all(flake => is_blue(flake) and home_of(flake).piece == left)
}

test "All alike fills every pupil, unless One feather is on too" {
  set_time_limit(15m)
  tab = open_with_fill()
  tab.click("All alike")
  expect fill(tab, [top_pupil]) == ["9,556 filled, 0 cured left"]
  homes = changed(poured(), stored_flakes(tab)).map(home_of)
  expect homes.size == 9556 and homes.all(home => home.part == :pupil)
  expect Set.of(homes.map(home => home.piece)).size == 39
  tab.click("One feather")
  expect fill(tab, [top_pupil]) == ["426 filled, 0 cured left"]
}

test "a quarter of blue is mixed into the body, whose flakes lie as if uncombed" {
  set_time_limit(15m)
  tab = open_with_fill()
  tab.type("My own second color", "#0000ff")
  tab.type("Mix in the second color", "25")
  tab.click("Keep the combing")
  expect fill(tab, [breast]) == ["7,161 filled, 0 cured left"]
  fresh = changed(poured(), stored_flakes(tab))
  expect fresh.size == 7161 and fresh.all(flake => is_red(flake) or is_blue(flake))
  expect 22 * 7161 <= fresh.count(is_blue) * 100 <= 28 * 7161

  // The GPU rounds a little differently. A full slope is 4,096.
  uncombed = Map.of(poured(pattern: :uncombed), flake => (flake.spot, flake.lean))
  for flake in fresh {
    lean = uncombed.get(flake.spot) else panic("no flake was poured there")
    expect (flake.lean.x - lean.x).abs() <= 2 and (flake.lean.y - lean.y).abs() <= 2
  }
}

test "with the mix at 100%, every fresh flake takes the second color" {
  set_time_limit(15m)
  tab = open_with_fill()
  tab.type("My own second color", "#0000ff")
  tab.type("Mix in the second color", "100")
  expect fill(tab, [breast]) == ["7,161 filled, 0 cured left"]
  fresh = changed(poured(), stored_flakes(tab))
  expect fresh.size == 7161 and fresh.all(is_blue)
}

// Whether a flake has the color that a new peacock has where it lies. The GPU's sines may put the
// edge of a ring a twentieth of a cell to one side, and it may round a level the other way.
fn is_as_painted(flake: Flake) -> Bool {
  nearby = [vec2(0, 0), vec2(-1, -1), vec2(1, -1), vec2(-1, 1), vec2(1, 1)].map(offset => {
    point = plane.point_of(flake.spot) + offset * 0.0002
    pour.shaded(colors.at(peacock.place_at(point), point), flake.serial)
  })

  [0, 8, 16, 24].all(by => {
    misses = nearby.map(color => Int((color >> by) & 0xff) - Int((flake.color >> by) & 0xff))
    misses.any(miss => miss >= -1) and misses.any(miss => miss <= 1)
  })
}

test "Painted makes a smeared feather sharp again, though it's still flowing, and keeps its hour" {
  set_time_limit(15m)
  tab = open_window()
  for _ in 0..5 { drag_through(tab, [vec2(0, -0.7), vec2(0, -1)]) }
  for _ in 0..5 { drag_through(tab, [vec2(-0.15, -0.86), vec2(0.15, -0.86)]) }
  tab.click("Fill")
  expect fill(tab, [top_pupil, top_vane]) == ["3,178 filled, 0 cured left"]
  wait(2s)
  top = peacock.place_at(top_pupil).piece
  (flakes, before) = (stored_flakes(tab), poured())
  var feather = List<Flake>(), smeared = 0
  for k, flake in flakes {
    if home_of(flake).piece != top { continue }
    feather.push(flake)
    if not is_as_painted(Flake { ..flake, color: before[k].color }) { smeared += 1 }
  }

  expect feather.size == 3178 and smeared > 1500 and feather.all(is_as_painted)
  middle = feather.filter(flake => (plane.point_of(flake.spot).y + 0.86).abs() < 0.04)
  expect percent_flashing(middle, 18 * 60) > 80 and percent_flashing(middle, 720) < 10
}

test "what's cured just after a fill comes back in its new color, in every tab" {
  set_time_limit(15m)
  (first, second) = (open_with_fill(), open_with_fill())
  point_to(first, breast)
  first.pointer_down()
  first.pointer_up()
  first.press("l")
  hold_down(first, breast)
  first.reload()
  first.pointer_up()
  wait(1s)
  for tab in [first, second] {
    show(tab)
    color = mean_color(tab, vec2(0, 0))
    expect cured_count(tab) == cured_by_breast_tap and color.r > color.b + 40
  }

  second.type("My own color", "#0000ff")
  expect fill(second, [breast]) == ["6,044 filled, 1,117 cured left"]
  body = stored_flakes(second).filter(flake => home_of(flake).part == :body)
  expect body.all(flake => if flake.is_cured { is_red(flake) } else { is_blue(flake) })
  expect force_copy_and_read_cured(first) == body.filter(flake => flake.is_cured)
}

test "a fill is kept at once, though a comb goes on straight after it" {
  set_time_limit(15m)
  tab = open_with_fill()
  point_to(tab, breast)
  tab.pointer_down()
  tab.pointer_up()
  tab.press("c")
  point_to(tab, vec2(0.6, -0.2))
  tab.pointer_down()
  wait(300ms)
  expect stored_flakes(tab).count(is_red) == 7161
}

test "with full storage a color can still be chosen, and its fill is kept once there's room" {
  set_time_limit(15m)
  tab = open_with_fill()
  tab.set_storage_full(true)
  tab.type("My own color", "#0000ff")
  expect fill(tab, [breast]) == ["7,161 filled, 0 cured left"] and tab.is_visible("Not kept")
  tab.lose_gpu(missing_for: 1s)
  tab.set_storage_full(false)
  idle([tab], 10s)
  expect not tab.is_visible("Not kept") and force_copy_and_read_cured(tab) == []
  expect stored_flakes(tab).count(is_blue) == 7161
}

test "a new peacock comes in the painted colors, and the tally goes with the old one" {
  set_time_limit(15m)
  tab = open_with_fill()
  expect fill(tab, [breast]) != []
  for label in ["New peacock", "Uncombed"] { tab.click(label) }
  wait(300ms)
  expect tallies(tab) == [] and stored_flakes(tab).count(is_red) == 0
}

test "with All alike, one stroke through a pane of every kind fills the whole peacock" {
  set_time_limit(15m)
  tab = open_with_fill()
  tab.click("All alike")

  // These are a jewel, the bird's eye, its beak and a wing.
  bird = [vec2(-0.016, -0.465), vec2(0.026, -0.319), vec2(0.09, -0.294), vec2(0.15, 0.22)]
  expect fill(tab, [top_vane, top_pupil] + bird) == ["100,000 filled, 0 cured left"]
  expect stored_flakes(tab).all(is_red)
}
