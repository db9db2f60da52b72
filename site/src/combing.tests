import shading { vec2 }
import ./hand {
  Anywhere, CombSize, Minute, Pace, brightest_minute, flakes_near, flakes_of, minutes_apart,
  point_of, shine, world_around,
}
import ./places { breast, leftmost_eye }
import ./stroke { Kit }
import ./world { World }

// Strokes through these places, and gives each hour that's named on the way.
fn hours_named(edit world: World, places: [Vec2], kit: Kit = Kit {}, pace: Pace = 10) -> List<Int> {
  var named = List<Int>()
  world.obey(:press(places[0], kit))
  for k in 1..places.size {
    for step in 1..=pace + 10 {
      world.obey(:drag(places[k - 1].mix(places[k], min(F32(step) / F32(pace), 1))))
      step_and_note(edit world, edit named)
    }
  }

  world.obey(:lift)
  while not world.jobs.is_empty() { step_and_note(edit world, edit named) }
  named
}

fn step_and_note(edit world: World, edit named: List<Int>) {
  world.step(false)
  if world.combing?.sample(world.studio.glaze).minute() is some(minute) { named.push(minute) }
}

test "a straight stroke names the hour of its direction, whether it ends on the glass or off it" {
  set_time_limit(5m)
  (hour, heading) =
    each((9, vec2(-0.707, -0.707)), (12, vec2(0, -1)), (18, vec2(1, 0)), (0, vec2(0, 1)))
  var world = world_around(leftmost_eye, radius: 0.5)
  end = leftmost_eye + heading * each(0.05, 0.35)
  expect hours_named(edit world, [leftmost_eye - heading * 0.1, end]).last() == hour * 60
}

test "a stroke that's a hair short of straight down still names midnight" {
  var world = world_around(breast)
  expect hours_named(edit world, [vec2(0, 0), vec2(each(-0.002, 0.002), 0.2)]).last() == 0
}

// A line's length is in twentieths of the comb's radius, so the shortest is a nudge.
type Twentieths = Int where 1 <= it <= 40
data Line { way: Minute, length: Twentieths }
data Stroking { first: Line?, last: Line, size: CombSize, pace: Pace }

fn Stroking.kit(self) -> Kit { Kit { size: F32(@size) / 10 } }

fn Line.offset(self, radius: F32) -> Vec2 {
  plane.heading(sky.bearing_at(@way)) * (F32(@length) / 20 * radius)
}

// Makes the stroke so that it ends here. Gives the last hour named, and the world once it's still.
fn Stroking.ending_at(self, end: Vec2) -> (Int, World) {
  radius = @kit().radius()
  var places: List<Vec2> = [end - @last.offset(radius), end]
  if @first is some(line) { places.insert(0, places[0] - line.offset(radius)) }
  var world = world_around(end)
  named = hours_named(edit world, places, kit: @kit(), pace: @pace).last() else panic("no hour")
  while not world.is_at_rest() { world.step(false) }
  (named, world)
}

test "the hour that's named is when the flakes in the comb's wake are brightest" (
  place: Anywhere,
  drawn: Stroking,
) {
  set_time_limit(10m)

  // Its last line is at least a radius long, and goes on a little beyond the place.
  stroking = Stroking { ..drawn, last: Line { ..drawn.last, length: drawn.last.length / 2 + 20 } }
  (wake, radius) = (point_of(place), stroking.kit().radius())
  (named, world) = stroking.ending_at(wake + Line { ..drawn.last, length: 6 }.offset(radius))
  flakes = flakes_near(flakes_of(world.studio), wake, radius * 0.6)
  limit = if flakes.size < 100 { 30 } else { 20 }
  expect minutes_apart(named, brightest_minute(flakes)) <= limit
}

// This goes the way of 00:15, and the flow along the wing's lead then turns its flakes earlier
// still.
test "a stroke that's halfway between two ticks names the one that its flakes are nearer to" {
  set_time_limit(2m)
  stroking = Stroking { first: none, last: Line { way: 15, length: 24 }, size: 16, pace: 1 }
  (wake, radius) = (point_of(22_497), stroking.kit().radius())
  (named, world) = stroking.ending_at(wake + Line { way: 15, length: 6 }.offset(radius))
  expect named == 10
  expect minutes_apart(
    named,
    brightest_minute(flakes_near(flakes_of(world.studio), wake, radius * 0.6)),
  ) <= 20
}

// A nudge or a sharp turn can leave the flakes facing several ways, and about as bright at hours
// that are far apart. So this compares how bright they are.
test "after any stroke, the flakes under the comb are near their brightest at the hour named" (
  place: Anywhere,
  stroking: Stroking,
) {
  set_time_limit(10m)
  (named, world) = stroking.ending_at(point_of(place))
  flakes = flakes_near(flakes_of(world.studio), point_of(place), stroking.kit().radius() * 0.64)
  expect shine(flakes, named) * 100 >= shine(flakes, brightest_minute(flakes)) * 90
}

test "a nudge names the hour that it has brought the flakes to, and not its own" {
  var world = world_around(breast)
  expect hours_named(edit world, [vec2(0, 0.3), vec2(0, 0)]).last() == 12 * 60

  // This brings them halfway from noon to dusk.
  named = hours_named(edit world, [breast, breast + vec2(0.013, 0)]).last() else panic("no hour")
  expect minutes_apart(named, 15 * 60) <= 20
  expect minutes_apart(named, brightest_minute(flakes_near(flakes_of(world.studio), breast, 0.03)))
    <= 20
}

test "a press that doesn't move names no hour, and changes no flake" {
  var world = world_around(breast)
  before = flakes_near(flakes_of(world.studio), breast, 1)
  expect hours_named(edit world, [breast, breast]) == []
  expect flakes_near(flakes_of(world.studio), breast, 1) == before
}

test "the magnet and the lamp name no hour" {
  var world = world_around(breast)
  expect hours_named(edit world, [breast, vec2(0, 0)], kit: Kit { tool: each(:magnet, :lamp) })
    == []
}

test "a stroke names nothing more once it has left the glass" {
  var world = world_around(leftmost_eye, radius: 0.5)
  expect hours_named(edit world, [leftmost_eye, vec2(-1.2, 0), vec2(-1.2, -0.3)]).last() == 6 * 60
  expect hours_named(edit world, [vec2(-1.2, -0.3), vec2(-1.2, 0.2)]) == []
}

test "a masked stroke names nothing more once it has left its feather" {
  var world = world_around(leftmost_eye, radius: 0.5)
  places = [leftmost_eye, vec2(-0.858, -0.3), vec2(-0.6, -0.3)]
  is_masked = each(true, false)
  named = hours_named(edit world, places, kit: Kit { is_masked })
  expect named.last() == if is_masked { 12 * 60 } else { 18 * 60 }
}

test "a stroke over cured glaze names no hour" {
  var world = world_around(breast)
  _ = hours_named(edit world, [breast], kit: Kit { tool: :lamp, size: 2 })
  expect hours_named(edit world, [vec2(-0.05, 0.15), vec2(0.05, 0.15)]) == []
}
