import test_tabs { becomes_true, css, wait }
import ./peacock
import ./places { breast }
import ./touch { Tool, Touch }
import ./viewer { cured_count, named_hours, open_first_visit, pixel_of, show, tap }

fn all_touches() -> List<Touch> {
  var artist = Artist(), stroke: Stroke? = none, touches = List<Touch>()
  while artist.step(edit stroke) {
    if edit stroke is some(hers) { touches.push(hers.advance()) }
    if stroke?.is_over() == true { stroke = none }
  }

  touches
}

test "the artist uses every tool but Fill, finishes, and only cures the three top eyes" {
  touches = all_touches()
  expect Set.of(touches.map(touch => touch.tool)) == Set.of([Tool.comb, :magnet, :lamp])
  expect touches.size < 60 * 60

  cured = touches.filter(touch => touch.tool == :lamp).map(touch => peacock.place_at(touch.to))
  expect cured.all(
    place => place.row == 3 and place.local.length() < 0.1 and place.axis.abs() < 0.3
  )
  expect Set.of(cured.map(place => place.piece)).size == 3
}

test "on a first visit the artist comes with her comb, and a touch sends her away" with test_tabs {
  set_time_limit(15m)
  tab = open_first_visit()
  wait(1900ms)
  expect tab.has_text(css(".hint"), "The artist combs each feather outward")

  // Her comb is about to go down at the left, and its brass spine is toward the tips.
  show(tab)
  (x, y) = pixel_of(tab, vec2(-0.579, 0))
  spine = tab.color_at(css("canvas"), x, y)
  expect spine.r > 130 and spine.r > spine.b + 30

  tap(tab, breast)
  expect tab.has_text(css(".hint"), "up is noon")
  wait(2s)
  tab.reload()
  wait(500ms)
  expect tab.has_text(css(".hint"), "up is noon")

  tab.click("Artist")
  tab.click("Let her")
  expect becomes_true(1s, () => tab.has_text(css(".hint"), "The artist combs"))
}

test "the artist's hours are named, and what she has cured is counted even if she's sent away"
    with test_tabs {
  set_time_limit(15m)
  tab = open_first_visit()
  expect becomes_true(5s, () => named_hours(tab) == ["06:00"])
  expect becomes_true(30s, () => tab.has_text(css(".hint"), "She cures three eyes"))
  expect named_hours(tab) == []
  wait(900ms)
  tab.click("Artist")
  wait(2s)
  expect 600 < cured_count(tab) < 1000
}
