import shading { vec2 }
import ./flake { Flake }
import ./peacock
import ./pour
import ./touch { Tool }

// A tenth of the flakes are enough here.
fn new_world() -> World {
  panes = peacock.panes()
  World(Studio(panes, pour.flakes(panes, :display)[..10_000]), 0)
}

fn flakes_of(world: World) -> List<Flake> { world.studio.glaze.flakes.items() }

test "dragging the sun over the peacock moves the light and leaves the flakes alone" {
  var world = new_world()
  before = flakes_of(world)
  for order in [
    Order.press(vec2(0.03, -1.1), Kit {}),
    :drag(vec2(0.5, -0.5)),
    :drag(vec2(0.5, 0)),
  ] {
    world.obey(order)
    world.step(true)
  }

  expect world.bearing.is_near(1.571, 0.001) and flakes_of(world) == before
  world.obey(:lift)
  world.step(true)
  expect world.bearing > 1.571
}

test "the same strokes leave the same flakes, whatever the light does meanwhile" {
  set_time_limit(2m)
  var calm = new_world(), hectic = new_world()
  for tool in Tool.all {
    for order in [Order.press(vec2(-0.5, -0.3), Kit { tool }), :drag(vec2(0.4, -0.6)), :lift] {
      calm.obey(order)
      hectic.obey(order)
      for k in 0..5 {
        hectic.obey(:move_light(F32(k) - 2))
        calm.step(false)
        hectic.step(true)
      }
    }
  }

  expect flakes_of(calm) == flakes_of(hectic) and flakes_of(calm) != flakes_of(new_world())
}

test "a tap that's over before the next step still counts" {
  var world = new_world()
  world.obey(:press(vec2(0, 0.15), Kit { tool: :lamp }))
  world.obey(:lift)
  world.step(true)
  expect flakes_of(world).any(flake => flake.is_cured) and world.stroke is none
}

test "the artist works on while the sun is dragged, and gives way to a press on the glass" {
  set_time_limit(2m)
  var world = new_world(), undisturbed = new_world()
  world.obey(:call_artist)
  undisturbed.obey(:call_artist)
  for k in 0..180 {
    if k == 160 {
      for order in [
        Order.press(vec2(0, -1.125), Kit {}),
        :drag(vec2(1, 0)),
        :lift,
        :drag(vec2(0, 0)),
      ] {
        world.obey(order)
      }
    }

    world.step(false)
    undisturbed.step(false)
  }

  expect world.bearing > 1.5
    and world.stroke is not none
    and flakes_of(world) == flakes_of(undisturbed)
  world.obey(:press(vec2(0, 0), Kit { tool: :magnet }))
  expect world.artist is none and world.stroke?.kit.tool == :magnet
}

test "a flick goes on to its end while the sun is dragged" {
  set_time_limit(2m)
  var world = new_world(), undisturbed = new_world()
  for order in [Order.press(vec2(-0.5, -0.3), Kit {}), :drag(vec2(0.4, -0.6)), :lift] {
    world.obey(order)
    undisturbed.obey(order)
  }

  for order in [Order.press(vec2(0, -1.125), Kit { tool: :lamp }), :drag(vec2(0.5, 0)), :lift] {
    world.obey(order)
    world.step(true)
    undisturbed.step(false)
  }

  expect world.bearing > 1.5 and world.stroke is not none and world.stroke == undisturbed.stroke
  expect flakes_of(world) == flakes_of(undisturbed)
}

test "the gold ring is at midnight while the comb goes slowly down" {
  var world = new_world()
  world.obey(:press(vec2(0, 0), Kit {}))
  for k in 1..=40 {
    world.obey(:drag(vec2(0, F32(k) * 0.005)))
    world.step(false)
  }

  expect world.cursor().map(cursor => sky.minute_at(plane.bearing_of(cursor.heading))) == 0
}
