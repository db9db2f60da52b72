import ./peacock
import ./touch { Tool, Touch }

fn all_touches() -> List<Touch> {
  var artist = Artist(), stroke: Stroke? = none, touches = List<Touch>()
  while artist.step(edit stroke) {
    if edit stroke is some(hers) { touches.push(hers.advance()) }
    if stroke?.is_over() == true { stroke = none }
  }

  touches
}

test "the artist uses every tool but Fill, finishes, and only cures the three top eyes" {
  touches = all_touches()
  expect Set.of(touches.map(touch => touch.tool)) == Set.of([Tool.comb, :magnet, :lamp])
  expect touches.size < 60 * 60

  cured = touches.filter(touch => touch.tool == :lamp).map(touch => peacock.place_at(touch.to))
  expect cured.all(
    place => place.row == 3 and place.local.length() < 0.1 and place.axis.abs() < 0.3
  )
  expect Set.of(cured.map(place => place.piece)).size == 3
}
