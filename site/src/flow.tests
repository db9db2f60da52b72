// The comb carries the flakes along, and leaves them about as evenly spread as they were poured.
import random
import shading { vec2 }
import test_tabs { wait }
import ./hand { Pace, flakes_near, flakes_of, point_of, poured }
import ./peacock
import ./places { breast }
import ./pour
import ./sky
import ./stroke { Kit, Stroke }
import ./studio { Studio }
import ./viewer { open_window, point_to, stored_flakes }

const half_a_second: Pace = 30

fn comb(edit studio: Studio, kit: Kit, from: Vec2, to: Vec2, pace: Pace) {
  var stroke = Stroke(kit, from)
  for k in 1..=pace {
    stroke.aim_at(from.mix(to, F32(k) / F32(pace)))
    studio.step(stroke.advance())
  }

  stroke.lift()
  while not stroke.is_over() { studio.step(stroke.advance()) }
}

fn settled_flakes(edit studio: Studio) -> List<Flake> {
  while not studio.is_still() { studio.step(none) }
  flakes_of(studio)
}

fn count_around(flakes: [Flake], x: F32, y: F32) -> Int {
  flakes_near(flakes, vec2(x, y), 0.03).size
}

// Counts the flakes in each circle of radius 0.03 whose middle is at whole hundredths.
fn counts_by_circle(flakes: [Flake]) -> Map<(Int, Int), Int> {
  var counts = Map<(Int, Int), Int>()
  for flake in flakes {
    at = plane.point_of(flake.spot) * 100
    (column, row) = (at.x.round().to_int_clamped(), at.y.round().to_int_clamped())
    for x in column - 3..=column + 3 {
      for y in row - 3..=row + 3 {
        if (vec2(F32(x), F32(y)) - at).length() < 3 { counts.get_or_insert((x, y), 0) += 1 }
      }
    }
  }

  counts
}

// Each circle that was poured 100 flakes or more has from 60% to 160% of them.
fn expect_evenly_spread(before: [Flake], flakes: [Flake]) {
  counts = counts_by_circle(flakes)
  var least = 100.0, most = 100.0
  for circle, count in counts_by_circle(before) {
    percent = F64(counts.get(circle) else 0) * 100.0 / F64(count)
    if count >= 100 { (least, most) = (min(least, percent), max(most, percent)) }
  }

  expect 60.0 <= least and most <= 160.0
}

test "twenty strokes of the usual comb leave no bare glass on the top feather" {
  set_time_limit(10m)
  before = poured()
  var studio = Studio(peacock.panes(), before)
  for _ in 0..20 {
    comb(edit studio, Kit {}, vec2(0, -0.68), vec2(0, -1), half_a_second)
  }

  flakes = settled_flakes(edit studio)
  expect count_around(before, 0.01, -0.67) == 140 and count_around(flakes, 0.01, -0.67) >= 84
  expect_evenly_spread(before, flakes)
}

test "one stroke carries half of the flakes at the breast by 0.02 or more" {
  set_time_limit(2m)
  before = poured()
  var studio = Studio(peacock.panes(), before)
  comb(edit studio, Kit {}, vec2(0, -0.05), vec2(0, 0.35), half_a_second)
  var drifts = List<F32>()
  for k, flake in settled_flakes(edit studio) {
    start = plane.point_of(before[k].spot)
    if (start - breast).length() < 0.03 { drifts.push((plane.point_of(flake.spot) - start).y) }
  }

  expect drifts.count(drift => drift >= 0.02) * 2 >= drifts.size > 100
}

// All the flakes of each pane that comes this near to a line, which is quicker than every pane's.
fn panes_along(from: Vec2, to: Vec2, reach: F32) -> List<Flake> {
  (panes, before) = (peacock.panes(), poured())
  near = before.filter(it => {
    plane.offset_from_line(plane.point_of(it.spot), from, to).length() < reach
  })

  reached = Set.of(near.map(flake => chart.pane_at(panes, flake.spot)))
  before.filter(flake => reached.has(chart.pane_at(panes, flake.spot)))
}

// A case takes seconds, so a few are drawn from seeds, and not the hundred of a generated test.
test "twenty strokes anywhere, of any size, length and pace, leave the flakes evenly spread" {
  set_time_limit(20m)
  var rng = random.new(each(0..10))
  kit = Kit { size: F32(3 + rng.below(23)) / 10, is_masked: rng.below(5) == 0 }
  middle = point_of(rng.below(pour.flake_count))
  heading = plane.heading(sky.bearing_at(rng.below(sky.minutes_in_day)))
  reach = heading * (F32(5 + rng.below(25)) / 100)
  (pace, is_to_and_fro) = (1 + rng.below(40), rng.below(3) == 0)

  before = panes_along(middle - reach, middle + reach, kit.radius())
  var studio = Studio(peacock.panes(), before)
  for k in 0..20 {
    way = if is_to_and_fro and k % 2 == 1 { -reach } else { reach }
    comb(edit studio, kit, middle - way, middle + way, pace)
  }

  flakes = settled_flakes(edit studio)
  expect flakes.map(flake => flake.spot) != before.map(flake => flake.spot)
  expect_evenly_spread(before, flakes)
}

// This one is on the page, since a GPU's floats aren't the CPU's.
test "the largest comb leaves no bare glass or heaps beside the bird" with test_tabs {
  set_time_limit(15m)
  (tab, before) = (open_window(), poured())
  tab.click("Hold the light still")
  tab.type("Tool size", "2.5")
  expect (count_around(before, -0.21, 0.01), count_around(before, 0.18, -0.04)) == (196, 163)
  for _ in 0..2 {
    for _ in 0..10 {
      point_to(tab, vec2(0, -0.05))
      tab.pointer_down()
      for k in 1..=5 {
        point_to(tab, vec2(0, F32(k) * 0.08 - 0.05))
        wait(100ms)
      }

      tab.pointer_up()
      wait(200ms)
    }

    wait(2s)
    flakes = stored_flakes(tab)
    expect count_around(flakes, -0.21, 0.01) >= 118 and count_around(flakes, 0.18, -0.04) <= 260
    expect flakes != before
    expect_evenly_spread(before, flakes)
  }
}
