import shading { vec2 }
import ./chart
import ./hand { blue, every_pane, flakes_of, home_of, is_shade, marks_at, new_studio, poured, red }
import ./places { breast }
import ./touch { Touch }

test "a fill gives the wet flakes of an outline's panes its color, and touches no other flake" {
  var studio = new_studio()
  at = vec2(0.01, -0.43)
  studio.step(Touch { tool: :lamp, from: at, to: at, radius: 0.04 })
  (before, panes) = (flakes_of(studio), peacock.panes())
  studio.fill(Fill { marks: marks_at(at), recipe: Recipe { first: red } })

  var met = Set<u32>(), shades = Set<u32>(), cured = 0
  for k, flake in flakes_of(studio) {
    is_marked = home_of(flake).piece == peacock.place_at(at).piece
    if is_marked { met.add(chart.pane_at(panes, flake.spot)) }
    if is_marked and flake.is_cured { cured += 1 }
    if is_marked and not flake.is_cured {
      expect is_shade(flake, 0) and flake == Flake { ..before[k], color: flake.color }
      shades.add(flake.color)
    } else {
      expect flake == before[k]
    }
  }

  expect met.size == 7 and cured > 50 and shades.size > 30
}

test "the painted colors with no combing make an Uncombed peacock, whatever was there" {
  var studio = new_studio()
  studio.fill(Fill { marks: every_pane(), recipe: Recipe { first: red } })
  studio.fill(Fill { marks: every_pane(), recipe: Recipe { keeps_combing: false } })
  expect flakes_of(studio) == poured(pattern: :uncombed)
}

test "the second color takes its share all over a pane, and no flake is a blend" {
  set_time_limit(2m)
  percent = each(0, 5, 25, 50, 95, 100)
  var studio = new_studio()
  recipe = Recipe { first: red, second: blue, second_share: F32(percent) / 100 }
  before = flakes_of(studio)
  studio.fill(Fill { marks: marks_at(breast), recipe })
  var fresh = List<Flake>()
  for k, flake in flakes_of(studio) {
    if flake != before[k] { fresh.push(flake) }
  }

  expect fresh.size == 7161 and fresh.all(flake => is_shade(flake, 0) or is_shade(flake, 2))
  for order in [fresh.sorted_by(flake => flake.spot.x), fresh.sorted_by(flake => flake.spot.y)] {
    for band in order.chunks(1023) {
      miss = (band.count(flake => is_shade(flake, 2)) * 1000 / band.size - percent * 10).abs()
      expect miss <= if percent is 0 | 100 { 0 } else { 50 }
    }
  }
}
