import shading { rgb, vec2 }
import ./flake { Flake }
import ./hand { CombSize, flakes_near, flakes_of, home_of, poured }
import ./peacock
import ./places { breast, noon_sun, open_sky, top_pupil, wall }
import ./recipe { Recipe }
import ./touch { Tool, Touch }
import ./chart

// The world begins at noon, and a pixel is as large as in a desktop's window.
const pixel: F32 = 0.003

// A tenth of the flakes are enough here.
fn new_world() -> World { World(Studio(peacock.panes(), poured()[..10_000]), 0) }

test "dragging the sun over the peacock moves the light and leaves the flakes alone" {
  var world = new_world()
  before = flakes_of(world.studio)
  for order in [
    Order.land(vec2(0.03, -1.1), pixel),
    :press(vec2(0.03, -1.1), Kit {}),
    :drag(vec2(0.5, -0.5)),
    :drag(vec2(0.5, 0)),
  ] {
    world.obey(order)
    world.step(true)
  }

  expect world.bearing.is_near(1.571, 0.001) and flakes_of(world.studio) == before
  world.obey(:lift)
  world.step(true)
  expect world.bearing > 1.571
}

// The places of the lights that are drawn in this sky.
fn lights_in(seen: Sky) -> List<Vec2> {
  var places = List<Vec2>()
  if seen.sun_at.y < sky.horizon + 0.08 { places.push(seen.sun_at) }
  if seen.lantern > 0 { places.push(seen.lantern_at) }
  places
}

test "at every minute, a drag from any part of the sun or the lantern moves it and uses no tool" {
  set_time_limit(2m)
  var world = World(Studio(List.filled(chart.cell_count, chart.no_pane), []), 0)
  offsets = [Vec2.zero()] + List.filled_by(4, k => plane.heading(F32(k) * 1.571) * 0.05)
  var missed = Set<Int>()
  for minute in 0..sky.minutes_in_day {
    bearing = sky.bearing_at(minute)
    for place in lights_in(Sky(bearing, 0)).flat_map(light => offsets.map(it => light + it)) {
      for tool in Tool.all {
        for order in [
          Order.move_light(bearing),
          :land(place, pixel),
          :press(place, Kit { tool }),
          :drag(vec2(0.6, 0)),
        ] {
          world.obey(order)
        }

        if not world.is_at_rest() or sky.minute_at(world.bearing) != 18 * 60 { missed.add(minute) }
        world.obey(:lift)
        if not world.is_at_rest() { world.stop_work() }
      }
    }
  }

  expect missed == Set()
}

test "the same strokes leave the same flakes, whatever the light does meanwhile" {
  set_time_limit(2m)
  var calm = new_world(), hectic = new_world()
  for tool in Tool.all {
    for order in [Order.press(vec2(-0.5, -0.3), Kit { tool }), :drag(vec2(0.4, -0.6)), :lift] {
      calm.obey(order)
      hectic.obey(order)
      for k in 0..5 {
        hectic.obey(:move_light(F32(k) - 2))
        calm.step(false)
        hectic.step(true)
      }
    }
  }

  expect flakes_of(calm.studio) == flakes_of(hectic.studio)
    and flakes_of(calm.studio) != flakes_of(new_world().studio)
}

test "a tap that's over before the next step still counts" {
  var world = new_world()
  world.obey(:press(breast, Kit { tool: :lamp }))
  world.obey(:lift)
  world.step(true)
  expect flakes_of(world.studio).any(flake => flake.is_cured) and world.jobs.is_empty()
}

test "the artist works on while the sun is dragged, and gives way to a press on the glass" {
  set_time_limit(2m)
  var world = new_world(), undisturbed = new_world()
  world.obey(:call_artist)
  undisturbed.obey(:call_artist)
  for k in 0..180 {
    if k == 160 {
      for order in [
        Order.land(noon_sun, pixel),
        :press(noon_sun, Kit {}),
        :drag(vec2(1, 0)),
        :lift,
        :drag(vec2(0, 0)),
      ] {
        world.obey(order)
      }
    }

    world.step(false)
    undisturbed.step(false)
  }

  expect world.bearing > 1.5
    and world.stroke() is not none
    and flakes_of(world.studio) == flakes_of(undisturbed.studio)
  world.obey(:press(vec2(0, 0), Kit { tool: :magnet }))
  expect world.artist is none and world.stroke()?.kit.tool == :magnet
}

test "a flick goes on to its end while the sun is dragged" {
  set_time_limit(2m)
  var world = new_world(), undisturbed = new_world()
  for order in [Order.press(vec2(-0.5, -0.3), Kit {}), :drag(vec2(0.4, -0.6)), :lift] {
    world.obey(order)
    undisturbed.obey(order)
  }

  for order in [
    Order.land(noon_sun, pixel),
    :press(noon_sun, Kit { tool: :lamp }),
    :drag(vec2(0.5, 0)),
    :lift,
  ] {
    world.obey(order)
    world.step(true)
    undisturbed.step(false)
  }

  expect world.bearing > 1.5 and world.stroke() is not none and world.jobs == undisturbed.jobs
  expect flakes_of(world.studio) == flakes_of(undisturbed.studio)
}

test "the gold ring is at midnight while the comb goes slowly down" {
  var world = new_world()
  world.obey(:press(vec2(0, 0), Kit {}))
  for k in 1..=40 {
    world.obey(:drag(vec2(0, F32(k) * 0.005)))
    world.step(false)
  }

  expect world.cursor().map(cursor => sky.minute_at(plane.bearing_of(cursor.heading))) == 0
}

// A place on a coarse grid or just beside one, and how many steps the world gets once it's reached.
type Notch = Int where -5 <= it <= 5
type Steps = Int where 0 <= it <= 3
data Stop { x: Notch, y: Notch, nudge: Notch, steps: Steps }
data Gesture { tool: Tool, size: CombSize, first: Stop, rest: List<Stop> where it.size <= 6 }
type Gestures = List<Gesture> where it.size <= 3

fn Stop.point(self) -> Vec2 {
  vec2(F32(@x) * 0.1 + F32(@nudge) * 0.004, F32(@y) * 0.1 - 0.3)
}

fn Gesture.kit(self) -> Kit { Kit { tool: @tool, size: F32(@size) / 10 } }

// The lines that the hand drew, as if each were one touch.
fn Gesture.lines(self) -> List<Touch> {
  points = [@first.point()] + @rest.map(stop => stop.point())
  List.filled_by(points.size, k => {
    Touch { tool: @tool, from: points[max(k - 1, 0)], to: points[k], radius: @kit().radius() }
  })
}

fn step_noting(edit world: World, edit touches: List<Touch>) {
  if world.next_act() is :touch(touch) { touches.push(touch) }
  expect touches.size < 400
  world.step(false)
}

// All of this line is within a quarter of its radius of one of the others, with the same tool.
fn is_along(line: Touch, others: [Touch]) -> Bool {
  List.filled_by(21, k => line.from.mix(line.to, F32(k) / 20)).all(point => others.any(other => {
    (other.tool, other.radius) == (line.tool, line.radius)
      and plane.offset_from_line(point, other.from, other.to).length() <= line.radius / 4
  }))
}

test "the tools go where the hand went and nowhere else, however few steps they get meanwhile" (
  gestures: Gestures,
) {
  set_time_limit(10m)
  no_glass = List.filled(chart.cell_count, chart.no_pane)
  var world = World(Studio(no_glass, []), 0), touches = List<Touch>()
  for gesture in gestures {
    world.obey(:press(gesture.first.point(), gesture.kit()))
    for stop in [gesture.first] + gesture.rest {
      world.obey(:drag(stop.point()))
      for _ in 0..stop.steps { step_noting(edit world, edit touches) }
    }

    world.obey(:lift)
  }

  while not world.jobs.is_empty() { step_noting(edit world, edit touches) }

  // Fill makes no touches.
  drawn = gestures.filter(gesture => gesture.tool != :fill).flat_map(gesture => gesture.lines())
  for touch in touches { expect is_along(touch, drawn) }
  for line in drawn { expect is_along(line, touches) }
}

// ## Fill

const red_fill = Kit { tool: :fill, recipe: Recipe { first: rgb(1, 0, 0) } }
const blue_fill = Kit { tool: :fill, recipe: Recipe { first: rgb(0, 0, 1) } }

fn finish(edit world: World) {
  while not world.jobs.is_empty() { world.step(false) }
}

test "fills and strokes that pile up are made in order, as if each had been waited for" {
  set_time_limit(2m)
  var patient = new_world(), hasty = new_world()
  for kit in [Kit {}, red_fill, Kit { tool: :lamp }, blue_fill, Kit { tool: :magnet }] {
    for order in [Order.press(breast, kit), :drag(breast + vec2(0, 0.02)), :lift] {
      patient.obey(order)
      hasty.obey(order)
    }

    finish(edit patient)
  }

  finish(edit hasty)
  expect flakes_of(hasty.studio) == flakes_of(patient.studio)
  near = flakes_near(flakes_of(hasty.studio), breast, 0.11)
  expect 100 < near.count(flake => flake.is_cured) < near.size - 100
  expect near.all(flake => flake.color & (if flake.is_cured { 0xff_ff00 } else { 0xffff }) == 0)
}

test "nothing is filled before the stroke is let go, or if anything else ends it" {
  var world = new_world()
  before = flakes_of(world.studio)
  world.obey(:press(breast, red_fill))
  for _ in 0..3 { world.step(false) }
  expect flakes_of(world.studio) == before and not world.is_at_rest()

  ending = each(
    Order.call_off_fill,
    Order.press(wall, red_fill),
    Order.land(noon_sun, pixel),
    Order.call_artist,
  )

  for order in [ending, :drag(breast), :lift, :dismiss_artist] { world.obey(order) }
  for _ in 0..3 { world.step(false) }
  expect flakes_of(world.studio) == before and world.is_at_rest()

  // It's too late once the stroke has been let go.
  for order in [Order.press(breast, red_fill), :lift, :call_off_fill] { world.obey(order) }
  world.step(false)
  expect flakes_of(world.studio) != before and world.is_at_rest()
}

test "calling off a fill does nothing to another tool" {
  var world = new_world()
  world.obey(:press(breast, Kit { tool: each(Tool.comb, Tool.magnet, Tool.lamp) }))
  before = world.jobs
  world.obey(:call_off_fill)
  expect world.jobs == before
}

// ## Taking back

fn tap(edit world: World, point: Vec2, kit: Kit) {
  for order in [Order.press(point, kit), :lift] { world.obey(order) }
}

test "while a stroke of Fill is held, taking back only calls it off" {
  var world = new_world()
  before = flakes_of(world.studio)
  tap(edit world, breast, red_fill)
  finish(edit world)
  red = flakes_of(world.studio)
  for order in [Order.press(each(breast, open_sky), blue_fill), :take_back, :lift] {
    world.obey(order)
  }

  finish(edit world)
  expect flakes_of(world.studio) == red and world.can_take_back()
  world.obey(:take_back)
  expect not world.can_take_back() and world.cursor() is none
  finish(edit world)
  expect flakes_of(world.studio) == before
}

test "taking back lifts another tool and sends away the artist, but not if there's no fill" {
  var world = new_world()
  (is_filled, work) = (each(true, false), each(Order.press(breast, Kit {}), Order.call_artist))
  if is_filled { tap(edit world, breast, red_fill) }
  finish(edit world)
  for order in [work, :take_back] { world.obey(order) }
  for _ in 0..3 { world.step(false) }
  expect world.is_at_rest() == is_filled
}

test "there's nothing to take back once the lamp has cured the last of a fill's flakes" {
  var world = new_world()
  tap(edit world, top_pupil, red_fill)
  for size in [F32(0.3), 1] {
    expect world.can_take_back()
    tap(edit world, top_pupil, Kit { tool: :lamp, size })
    finish(edit world)
  }

  expect not world.can_take_back()
}

// The lamp reaches all of the pupil, and part of the body.
table Target | at: Vec2 {
  pupil      | top_pupil
  body       | breast
  sky        | open_sky
}

type Deed =
  | fill(Target, is_red: Bool, keeps_combing: Bool)
  | cure(Target)
  | comb(Target)
  | take_back

type Deeds = List<Deed> where it.size <= 10

fn ask_for(edit world: World, deed: Deed) {
  match deed {
    :fill(target, is_red, keeps_combing) => {
      kit = if is_red { red_fill } else { blue_fill }
      tap(edit world, target.at, Kit { ..kit, recipe: Recipe { ..kit.recipe, keeps_combing } })
    }
    :cure(target) => tap(edit world, target.at, Kit { tool: :lamp })
    :comb(target) => for order in [
      Order.press(target.at, Kit {}),
      :drag(target.at + vec2(0.02, 0)),
      :lift,
    ] {
      world.obey(order)
    }
    :take_back => world.obey(:take_back)
  }
}

// The rules of taking back, flake by flake. `replaced` has the last fill's flakes as it found them.
data Model { replaced: Map<Int, Flake> = Map(), keeps_combing: Bool = true }

fn Model.note_fill(
  edit self,
  flakes: [Flake],
  filled: [Flake],
  target: Target,
  keeps_combing: Bool,
) {
  var replaced = Map<Int, Flake>()
  for k, flake in flakes {
    is_marked = home_of(flake).outline() == peacock.place_at(target.at).outline()
    if is_marked and not flake.is_cured { replaced[k] = flake }
  }

  if replaced.any((k, flake) => filled[k] != flake) {
    (@replaced, @keeps_combing) = (replaced, keeps_combing)
  }
}

fn Model.take_back(edit self, edit flakes: [Flake]) {
  for k, former in replace(edit @replaced, Map()) {
    if flakes[k].is_cured { continue }
    flakes[k].color = former.color
    if not @keeps_combing { flakes[k].lean = former.lean }
  }
}

fn expect_as_modeled(deeds: [Deed]) {
  var patient = new_world(), hasty = new_world(), model = Model {}
  for deed in deeds {
    // One that's been queued takes up a step even if it finds no fill, and the glaze flows
    // meanwhile.
    if deed is :take_back and hasty.can_take_back() and not patient.can_take_back() {
      patient.step(false)
    }

    var flakes = flakes_of(patient.studio)
    if deed is :take_back { model.take_back(edit flakes) }
    ask_for(edit hasty, deed)
    ask_for(edit patient, deed)
    finish(edit patient)
    if deed is :take_back { expect flakes_of(patient.studio) == flakes }
    if deed is :fill(target, _, keeps_combing) {
      model.note_fill(flakes, flakes_of(patient.studio), target, keeps_combing)
    }

    flakes = flakes_of(patient.studio)
    expect patient.can_take_back() == model.replaced.any((k, _) => not flakes[k].is_cured)
  }

  finish(edit hasty)
  expect flakes_of(hasty.studio) == flakes_of(patient.studio)
}

test "taking back matches a plain model, whether the strokes are waited for or pile up" (
  deeds: Deeds,
) {
  set_time_limit(10m)
  expect_as_modeled(deeds)
}

test "a fill that's cured whole doesn't give way to the one before, and an empty one does" {
  set_time_limit(2m)
  (body, pupil) = (Deed.fill(:body, true, false), Deed.fill(:pupil, false, false))
  expect_as_modeled([body, pupil, :cure(:pupil), :comb(:body), :take_back, :comb(:body)])
  expect_as_modeled([:cure(:pupil), body, pupil, :comb(:body), :take_back, :take_back])
  expect_as_modeled([:cure(:pupil), pupil, :comb(:body), :take_back, :comb(:body)])
}

test "a fill that changes one flake counts, and one that changes none gives way to the one before" {
  var world = new_world()
  tap(edit world, breast, red_fill)
  finish(edit world)
  red = flakes_of(world.studio)
  var all_but_one = copy red
  odd = red.find_where(flake => flake.color & 0xff_ff00 == 0) else panic("none is red")
  all_but_one[odd].color = 0xffff_ffff
  world.start_over(Studio(peacock.panes(), all_but_one))
  for _ in 0..2 { tap(edit world, breast, red_fill) }
  finish(edit world)
  expect flakes_of(world.studio) == red
  world.obey(:take_back)
  finish(edit world)
  expect flakes_of(world.studio) == all_but_one
}
