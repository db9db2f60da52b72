import shading { Vec2, rgb, vec2 }
import ./chart
import ./hand { flakes_of, home_of, new_studio, poured }
import ./places { breast, cured_by_breast_tap, top_pupil, wall }
import ./touch { Touch }

const red = rgb(1, 0, 0)
const blue = rgb(0, 0, 1)

fn marks_at(point: Vec2) -> Marks { Marks.of([peacock.place_at(point).outline()]) }

fn every_pane() -> Marks { Marks.of(peacock.panes()) }

// sRGB has 218 for seven tenths of full brightness.
fn is_shade(flake: Flake, channel: u32) -> Bool {
  level = (flake.color >> (channel * 8)) & 0xff
  level >= 218 and (flake.color & 0xff_ffff) == level << (channel * 8)
}

test "a fill gives the wet flakes of an outline's panes its color, and touches no other flake" {
  var studio = new_studio()
  at = vec2(0.01, -0.43)
  studio.step(Touch { tool: :lamp, from: at, to: at, radius: 0.04 })
  (before, panes) = (flakes_of(studio), peacock.panes())
  studio.fill(Fill { marks: marks_at(at), recipe: Recipe { first: red } })

  var met = Set<u32>(), shades = Set<u32>(), cured = 0
  for k, flake in flakes_of(studio) {
    is_marked = home_of(flake).piece == peacock.place_at(at).piece
    if is_marked { met.add(chart.pane_at(panes, flake.spot)) }
    if is_marked and flake.is_cured { cured += 1 }
    if is_marked and not flake.is_cured {
      expect is_shade(flake, 0) and flake == Flake { ..before[k], color: flake.color }
      shades.add(flake.color)
    } else {
      expect flake == before[k]
    }
  }

  expect met.size == 7 and cured > 50 and shades.size > 30
}

test "the painted colors with no combing make an Uncombed peacock, whatever was there" {
  var studio = new_studio()
  studio.fill(Fill { marks: every_pane(), recipe: Recipe { first: red } })
  studio.fill(Fill { marks: every_pane(), recipe: Recipe { keeps_combing: false } })
  expect flakes_of(studio) == poured(pattern: :uncombed)
}

test "the second color takes its share all over a pane, and no flake is a blend" {
  set_time_limit(2m)
  percent = each(0, 5, 25, 50, 95, 100)
  var studio = new_studio()
  recipe = Recipe { first: red, second: blue, second_share: F32(percent) / 100 }
  before = flakes_of(studio)
  studio.fill(Fill { marks: marks_at(breast), recipe })
  var fresh = List<Flake>()
  for k, flake in flakes_of(studio) {
    if flake != before[k] { fresh.push(flake) }
  }

  expect fresh.size == 7161 and fresh.all(flake => is_shade(flake, 0) or is_shade(flake, 2))
  for order in [fresh.sorted_by(flake => flake.spot.x), fresh.sorted_by(flake => flake.spot.y)] {
    for band in order.chunks(1023) {
      miss = (band.count(flake => is_shade(flake, 2)) * 1000 / band.size - percent * 10).abs()
      expect miss <= if percent is 0 | 100 { 0 } else { 50 }
    }
  }
}

test "a fill stills the flow, and the next touch doesn't set it going again" {
  var studio = new_studio()
  studio.step(Touch { tool: :comb, from: breast, to: breast + vec2(0, 0.05), radius: 0.085 })
  before = flakes_of(studio)
  studio.fill(Fill { marks: marks_at(breast), recipe: Recipe { first: red } })
  expect studio.is_still()
  studio.step(Touch { tool: :comb, from: wall, to: wall, radius: 0.085 })
  expect flakes_of(studio).map(it => (it.spot, it.lean)) == before.map(it => (it.spot, it.lean))
}

// ## Taking back

test "taking back a fill straight away leaves every flake as it was, even one of an earlier fill" {
  var studio = new_studio()
  studio.fill(Fill { marks: marks_at(breast), recipe: Recipe { first: blue } })
  studio.step(Touch { tool: :lamp, from: breast, to: breast, radius: 0.04 })
  before = flakes_of(studio)
  recipe = Recipe { first: red, keeps_combing: each(true, false) }
  studio.fill(Fill { marks: every_pane(), recipe })
  expect flakes_of(studio) != before
  for _ in 0..2 {
    studio.take_back()
    expect flakes_of(studio) == before and studio.last_fill is none
  }
}

test "taking back stills the flow, and leaves what's been cured since and what wasn't filled" {
  var studio = new_studio()
  (before, keeps_combing) = (flakes_of(studio), each(true, false))
  studio.fill(Fill { marks: marks_at(breast), recipe: Recipe { first: red, keeps_combing } })
  studio.step(Touch { tool: :lamp, from: breast, to: breast, radius: 0.07 })
  studio.step(Touch { tool: :comb, from: vec2(0.1, 0.3), to: vec2(0.1, 0), radius: 0.2 })
  combed = flakes_of(studio)
  studio.take_back()
  expect studio.is_still()

  var put_back = 0
  for k, flake in flakes_of(studio) {
    if is_shade(combed[k], 0) and not combed[k].is_cured {
      lean = if keeps_combing { combed[k].lean } else { before[k].lean }
      expect flake == Flake { ..before[k], spot: combed[k].spot, lean }
      put_back += 1
    } else {
      expect flake == combed[k]
    }
  }

  expect put_back == 7161 - cured_by_breast_tap
}

test "a fill of panes that are all cured doesn't count" {
  var studio = new_studio()
  studio.step(Touch { tool: :lamp, from: top_pupil, to: top_pupil, radius: 0.07 })
  before = flakes_of(studio)
  studio.fill(Fill { marks: marks_at(top_pupil), recipe: Recipe { first: red } })
  expect studio.last_fill is none
  for at in [breast, top_pupil] {
    studio.fill(Fill { marks: marks_at(at), recipe: Recipe { first: red } })
  }

  studio.take_back()
  expect flakes_of(studio) == before
}
