import shading { vec2 }
import ./hand {
  blue, every_pane, flakes_near, flakes_of, home_of, is_near, is_shade, marks_at, new_studio,
  percent_flashing, red,
}
import ./peacock
import ./places { breast, cured_by_breast_tap, top_pupil, wall }
import ./recipe { Recipe }
import ./touch { Tool }

fn stroke(edit studio: Studio, tool: Tool, from: Vec2, to: Vec2, only_piece: u32? = none) {
  for k in 0..12 {
    (start, end) = (from.mix(to, F32(k) / 12), from.mix(to, F32(k + 1) / 12))
    studio.step(Touch { tool, from: start, to: end, radius: tool.reach, only_piece })
  }
}

fn settle(edit studio: Studio) {
  for _ in 0..settling_steps { studio.step(none) }
}

test "combed flakes flash at the hour of the stroke's direction, and not otherwise" {
  set_time_limit(5m)
  (hour, heading) = each((6, vec2(-1, 0)), (15, vec2(0.7, -0.7)), (0, vec2(0, 1)))
  var studio = new_studio()
  stroke(edit studio, :comb, breast - heading * 0.15, breast + heading * 0.15)
  settle(edit studio)
  combed = flakes_near(flakes_of(studio), breast, 0.03)
  expect percent_flashing(combed, hour * 60) > 80
  expect percent_flashing(combed, (hour + 6) * 60) < 10
  expect percent_flashing(combed, (hour + 12) * 60) < 10
}

test "the flakes drift with the comb and come back along the lead, and far ones stay put" {
  set_time_limit(5m)
  var studio = new_studio()
  before = flakes_of(studio)
  stroke(edit studio, :comb, breast + vec2(0, 0.1), breast - vec2(0, 0.1))
  settle(edit studio)
  expect studio.is_still()

  for k, flake in flakes_of(studio) {
    rise = plane.point_of(before[k].spot).y - plane.point_of(flake.spot).y
    if is_near(before[k], breast, 0.02) { expect rise > 0.01 }
    if is_near(before[k], breast + vec2(0.085, 0), 0.01) {
      expect rise < 0 and flake.lean != before[k].lean
    }

    if not is_near(before[k], breast, 0.55) { expect flake == before[k] }
  }
}

test "a comb that's held still does nothing" {
  var studio = new_studio()
  before = flakes_of(studio)
  stroke(edit studio, :comb, breast, breast)
  expect flakes_of(studio) == before
}

test "with a mask, only one feather is combed" {
  set_time_limit(5m)
  var studio = new_studio()
  (before, panes) = (flakes_of(studio), peacock.panes())
  piece = peacock.place_at(top_pupil).piece
  stroke(edit studio, :comb, vec2(-0.4, -0.8), vec2(0.4, -0.8), only_piece: piece)
  var changed = Set<u32>()
  for k, flake in flakes_of(studio) {
    if flake != before[k] {
      changed.add(peacock.piece_of(chart.pane_at(panes, flake.spot)))
    }
  }

  expect changed == Set.of([piece])
}

// The crest's stalks cut the feather behind it into several panes.
test "a mask takes in all the panes of its feather" {
  var studio = new_studio()
  (panes, piece) = (peacock.panes(), peacock.place_at(vec2(0, -0.49)).piece)
  at = vec2(0, -0.43)
  studio.step(Touch { tool: :lamp, from: at, to: at, radius: 0.17, only_piece: piece })
  var cured_in = Set<Pane>()
  for flake in flakes_of(studio) {
    expect flake.is_cured == (home_of(flake).piece == piece)
    if flake.is_cured { cured_in.add(chart.pane_at(panes, flake.spot)) }
  }

  expect cured_in.size == 7
}

test "long stirring leaves the flakes evenly spread" {
  set_time_limit(5m)
  var studio = new_studio()
  for _ in 0..40 {
    stroke(edit studio, :comb, breast + vec2(0, 0.15), breast - vec2(0, 0.15))
  }

  // About 200 flakes are poured into a circle of this size, and chance alone varies that by 14.
  for x in -2..=2 {
    for y in -2..=2 {
      point = breast + vec2(F32(x) * 0.03, F32(y) * 0.05)
      expect 150 < flakes_of(studio).count(flake => is_near(flake, point, 0.03)) < 250
    }
  }
}

test "the magnet tips flat flakes up in bands around it, and moves none" {
  var studio = new_studio(pattern: :uncombed)
  before = flakes_of(studio)
  for _ in 0..3 { stroke(edit studio, :magnet, breast, breast) }
  flakes = flakes_of(studio)
  expect flakes.map(flake => flake.spot) == before.map(flake => flake.spot)

  // One oval crosses the axes at these distances, and the next one in is dark.
  for offset in [vec2(0, 0.121), vec2(0, -0.121), vec2(0.147, 0), vec2(-0.147, 0)] {
    expect percent_flashing(flakes_near(flakes, breast + offset, 0.007), 12 * 60) > 70
  }

  for offset in [vec2(0, 0.032), vec2(0, -0.032), vec2(0.09, 0), vec2(-0.09, 0)] {
    expect percent_flashing(flakes_near(flakes, breast + offset, 0.007), 12 * 60) < 15
  }
}

test "a dragged magnet leaves bands along its path" {
  var studio = new_studio(pattern: :uncombed)
  stroke(edit studio, :magnet, breast - vec2(0.3, 0), breast + vec2(0.3, 0))
  flakes = flakes_of(studio)
  for x in [vec2(-0.06, 0), vec2(0, 0), vec2(0.06, 0)] {
    expect percent_flashing(flakes_near(flakes, breast + x + vec2(0, 0.121), 0.007), 12 * 60) > 70
    expect percent_flashing(flakes_near(flakes, breast + x + vec2(0, 0.032), 0.007), 12 * 60) < 15
  }
}

test "the lamp cures what it shines on and nothing else" {
  var studio = new_studio()
  before = flakes_of(studio)
  stroke(edit studio, :lamp, breast, breast)
  for k, flake in flakes_of(studio) {
    expect flake == Flake { ..before[k], is_cured: is_near(flake, breast, Tool.lamp.reach) }
  }
}

test "the lamp stills the flow, and the next touch doesn't set the old flow going again" {
  var studio = new_studio()
  stroke(edit studio, :comb, breast + vec2(0.15, 0), breast - vec2(0.15, 0))
  before = flakes_of(studio)
  studio.step(Touch { tool: :lamp, from: breast, to: breast, radius: 0.02 })
  stroke(edit studio, :comb, wall, wall)
  expect flakes_of(studio).map(flake => Flake { ..flake, is_cured: false }) == before
}

test "a cured patch keeps its hour while the rest is reworked, and the glaze flows around it" {
  set_time_limit(5m)
  var studio = new_studio()
  stroke(edit studio, :comb, breast + vec2(0.15, 0), breast - vec2(0.15, 0))
  stroke(edit studio, :lamp, breast, breast)
  cured = flakes_of(studio).filter(flake => flake.is_cured)

  // It's the same when the work is taken up again on another visit.
  if each(false, true) { studio = Studio(peacock.panes(), flakes_of(studio)) }
  stroke(edit studio, :magnet, breast, breast)
  for _ in 0..4 {
    stroke(edit studio, :comb, breast + vec2(0, 0.15), breast - vec2(0, 0.25))
  }

  expect flakes_near(flakes_of(studio), breast, 0.06).all(flake => flake.is_cured)
  expect flakes_of(studio).filter(flake => flake.is_cured) == cured
  expect percent_flashing(flakes_near(flakes_of(studio), breast, 0.03), 6 * 60) > 80
  expect percent_flashing(flakes_near(flakes_of(studio), breast - vec2(0, 0.12), 0.03), 12 * 60)
    > 80
}

// ## Filling, and taking a fill back

test "a fill stills the flow, and the next touch doesn't set it going again" {
  var studio = new_studio()
  studio.step(Touch { tool: :comb, from: breast, to: breast + vec2(0, 0.05), radius: 0.085 })
  before = flakes_of(studio)
  studio.fill(Fill { marks: marks_at(breast), recipe: Recipe { first: red } })
  expect studio.is_still()
  studio.step(Touch { tool: :comb, from: wall, to: wall, radius: 0.085 })
  expect flakes_of(studio).map(it => (it.spot, it.lean)) == before.map(it => (it.spot, it.lean))
}

test "taking back a fill straight away leaves every flake as it was, even one of an earlier fill" {
  var studio = new_studio()
  studio.fill(Fill { marks: marks_at(breast), recipe: Recipe { first: blue } })
  studio.step(Touch { tool: :lamp, from: breast, to: breast, radius: 0.04 })
  before = flakes_of(studio)
  recipe = Recipe { first: red, keeps_combing: each(true, false) }
  studio.fill(Fill { marks: every_pane(), recipe })
  expect flakes_of(studio) != before
  for _ in 0..2 {
    studio.take_back()
    expect flakes_of(studio) == before and studio.last_fill is none
  }
}

test "taking back stills the flow, and leaves what's been cured since and what wasn't filled" {
  var studio = new_studio()
  (before, keeps_combing) = (flakes_of(studio), each(true, false))
  studio.fill(Fill { marks: marks_at(breast), recipe: Recipe { first: red, keeps_combing } })
  studio.step(Touch { tool: :lamp, from: breast, to: breast, radius: 0.07 })
  studio.step(Touch { tool: :comb, from: vec2(0.1, 0.3), to: vec2(0.1, 0), radius: 0.2 })
  combed = flakes_of(studio)
  studio.take_back()
  expect studio.is_still()

  var put_back = 0
  for k, flake in flakes_of(studio) {
    if is_shade(combed[k], 0) and not combed[k].is_cured {
      lean = if keeps_combing { combed[k].lean } else { before[k].lean }
      expect flake == Flake { ..before[k], spot: combed[k].spot, lean }
      put_back += 1
    } else {
      expect flake == combed[k]
    }
  }

  expect put_back == 7161 - cured_by_breast_tap
}

test "a fill of panes that are all cured doesn't count" {
  var studio = new_studio()
  studio.step(Touch { tool: :lamp, from: top_pupil, to: top_pupil, radius: 0.07 })
  before = flakes_of(studio)
  studio.fill(Fill { marks: marks_at(top_pupil), recipe: Recipe { first: red } })
  expect studio.last_fill is none
  for at in [breast, top_pupil] {
    studio.fill(Fill { marks: marks_at(at), recipe: Recipe { first: red } })
  }

  studio.take_back()
  expect flakes_of(studio) == before
}
