import shading { vec2 }
import test_tabs { BrowserTab, TestColor, css, wait }
import ./hand { blue, every_pane, flakes_of, new_studio, poured, red }
import ./places { breast, top_pupil, top_vane }
import ./recipe { Fill, Recipe }
import ./studio { Studio }
import ./touch { Touch }
import ./viewer {
  drag_through, fill, mean_color, open_with_fill, pixel_of, point_to, show, stored_flakes, tallies,
  tap,
}

// Points all over the glass that shows, with the slivers and the gaps by the wires that no flake
// lies in.
fn glass_points() -> List<Vec2> {
  List
    .filled_by(chart.cell_count, cell => peacock.cell_center(cell) + vec2(0.0013, -0.0017))
    .filter(point => {
      place = peacock.place_at(point)
      place.part != :outside and place.depth > peacock.lead_reach and place.to_wire > 0.0016
    })
}

fn fill_all(edit studio: Studio, first: Rgb?) {
  studio.fill(Fill { marks: every_pane(), recipe: Recipe { first } })
}

fn cure_at(edit studio: Studio, point: Vec2) {
  studio.step(Touch { tool: :lamp, from: point, to: point, radius: 0.07 })
}

fn glass_colors(studio: Studio, points: [Vec2]) -> List<Rgb> {
  panes = peacock.panes()
  backing = Backing(flakes_of(studio), panes)
  points.map(point => backing.color_at(peacock.place_at(point), point, panes))
}

test "the glass is as painted however the flakes are smeared, and again after a Painted fill" {
  set_time_limit(2m)
  points = glass_points()
  var studio = new_studio()
  for _ in 0..10 {
    studio.step(Touch { tool: :comb, from: top_pupil, to: vec2(0, -0.5), radius: 0.2 })
  }

  painted = points.map(point => colors.at(peacock.place_at(point), point))
  expect glass_colors(studio, points) == painted
  for color in [some(red), none] { fill_all(edit studio, color) }
  expect glass_colors(studio, points) == painted
}

test "the glass has a fill's color everywhere but behind what was cured, which stays as it was" {
  set_time_limit(2m)
  points = glass_points()
  var studio = new_studio()
  cure_at(edit studio, top_pupil)
  fill_all(edit studio, red)
  cure_at(edit studio, breast)
  before = glass_colors(studio, points)
  fill_all(edit studio, blue)
  for k, color in glass_colors(studio, points) {
    point = points[k]
    (to_pupil, to_breast) = ((point - top_pupil).length(), (point - breast).length())
    if to_pupil < 0.064 { expect color == colors.at(peacock.place_at(point), point) }
    if to_breast < 0.064 { expect color == before[k] and color.r > 0.6 and color.b == 0 }
    if min(to_pupil, to_breast) > 0.078 { expect color.r == 0 and color.g == 0 and color.b > 0.6 }
  }
}

fn colors_around(tab: BrowserTab, place: Vec2, spacing: F64) -> List<TestColor> {
  show(tab)
  (column, row) = pixel_of(tab, place)
  List.filled_by(100, k => {
    (across, down) = (F64(k % 10 - 5) * spacing, F64(k / 10 - 5) * spacing)
    tab.color_at(css("canvas"), column + across, row + down)
  })
}

// The place stays where it is on the canvas.
fn pinch_right_in(tab: BrowserTab, place: Vec2) {
  point_to(tab, place)
  (x, y) = pixel_of(tab, place)
  tab.finger_down(css("canvas"), x - 4, y)
  tab.finger_down(css("canvas"), x + 4, y, finger: 2)
  tab.finger_move(css("canvas"), x - 60, y)
  tab.finger_move(css("canvas"), x + 60, y, finger: 2)
  for finger in [1, 2] { tab.finger_up(finger: finger) }
  tab.hover("Comb")
  expect tab.is_disabled("Zoom in")
}

test "zoomed right in, no cobalt shows between red flakes, here or in another tab" with test_tabs {
  set_time_limit(15m)
  (first, second) = (open_with_fill(), open_with_fill())
  first.click("Keep the combing")
  tap(first, breast)
  wait(300ms)
  for tab in [first, second] {
    pinch_right_in(tab, breast)
    expect colors_around(tab, breast, 7).all(color => color.r > color.b * 3)
  }

  for label in ["New peacock", "Uncombed"] { first.click(label) }
  wait(300ms)
  expect colors_around(first, breast, 7).all(color => color.b > color.r)
}

test "a cured disc looks as it did when the feather is filled round it" with test_tabs {
  set_time_limit(15m)
  tab = open_with_fill()
  tab.click("Hold the light still")
  tab.type("Time of day", "0")
  tab.click("Lamp")
  tap(tab, top_pupil)
  tab.click("Fill")
  before = colors_around(tab, top_pupil, 1.4)
  drag_through(tab, [top_pupil, top_vane])
  for k, color in colors_around(tab, top_pupil, 1.4) {
    expect [color.r - before[k].r, color.g - before[k].g, color.b - before[k].b].all(
      change => change.abs() <= 8
    )
  }

  around = mean_color(tab, vec2(0, -0.97))
  expect around.r > around.g * 2
}

test "once every vane is taken back, no red shows between their flakes" with test_tabs {
  set_time_limit(15m)
  tab = open_with_fill()
  for label in ["All alike", "Keep the combing"] { tab.click(label) }
  expect fill(tab, [top_vane]) == ["59,169 filled, 0 cured left"]
  pinch_right_in(tab, top_vane)
  expect colors_around(tab, top_vane, 3).all(color => color.r > color.g)
  tab.press("ctrl+z")
  wait(300ms)
  expect tallies(tab) == ["59,169 put back, 0 cured left"]
  expect stored_flakes(tab) == poured()
  expect colors_around(tab, top_vane, 3).all(color => color.g > color.r)
}
