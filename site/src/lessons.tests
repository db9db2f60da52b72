// What the page teaches about the comb, and whether it's true.
import shading { Vec2, vec2 }
import test_tabs { css }
import ./arrow
import ./cursor { Cursor }
import ./flake { Flake }
import ./hand {
  Anywhere, CombSize, Minute, Pace, brightest_minute, flakes_near, flakes_of, minutes_apart,
  percent_flashing, point_of, world_around,
}
import ./places { breast, leftmost_eye }
import ./plane
import ./routine { Stage }
import ./sky
import ./stroke { Kit }
import ./touch { Tool }
import ./view { View }

// The flakes along the middle of a straight stroke through a point, once the glaze is still.
fn combed_through(point: Vec2, heading: Vec2) -> List<Flake> {
  var world = world_around(point)
  world.obey(:press(point - heading * 0.15, Kit {}))
  world.obey(:drag(point + heading * 0.15))
  world.obey(:lift)
  while not world.is_at_rest() { world.step(false) }
  flakes_near(flakes_of(world.studio), point, 0.03)
}

test "a stroke at the morning sun sets the leftmost eye for noon, so the hint doesn't ask for one" {
  to_sun = (sky.light_at(sky.bearing_at(9 * 60)) - leftmost_eye).normalize_or_zero()
  flakes = combed_through(leftmost_eye, to_sun)
  expect percent_flashing(flakes, 9 * 60) < 20 and percent_flashing(flakes, 12 * 60) > 80
  expect not Tool.comb.hint.contains("toward the sun")
}

// These hold wherever the comb is, so they're what the page may teach.
table Lesson | words: Str         | heading: Vec2 | hour: Int {
  left       | "left is dawn"     | vec2(-1, 0)   | 6
  up         | "up is noon"       | vec2(0, -1)   | 12
  right      | "right is dusk"    | vec2(1, 0)    | 18
  down       | "down is midnight" | vec2(0, 1)    | 0
}

test "the hint teaches directions that hold anywhere on the glass" (
  lesson: Lesson,
  place: Anywhere,
) {
  set_time_limit(5m)
  expect Tool.comb.hint.contains(lesson.words)
  flakes = combed_through(point_of(place), lesson.heading)
  expect percent_flashing(flakes, lesson.hour * 60) >= 80
}

test "a stroke the way that the arrow points flashes now, anywhere on the glass" (
  now: Minute,
  place: Anywhere,
) {
  set_time_limit(5m)
  comb = Cursor { tool: :comb, at: point_of(place), radius: Tool.comb.reach }
  mark = arrow.on_rim(comb, sky.bearing_at(now), View(720, 400)) else panic("no arrow")
  flakes = combed_through(comb.at, (mark.at - comb.at).normalize_or_zero())
  expect percent_flashing(flakes, now) >= 80
}

test "one direction lights the breast and the outer feathers alike" {
  (hour, heading) = each((9, vec2(-0.707, -0.707)), (12, vec2(0, -1)), (0, vec2(0, 1)))
  place = each(leftmost_eye, breast, vec2(0.743, -0.429))
  flakes = combed_through(place, heading)
  expect percent_flashing(flakes, hour * 60) >= 80
  expect minutes_apart(brightest_minute(flakes), hour * 60) <= 20
}

// The light lies in a different direction from each feather, so it can't be what a stroke aims at.
fn sentences_that_aim_at_the_light(text: Str) -> List<Text> {
  var found = List<Text>()
  for sentence in text.lower_ascii().split('.') {
    if ["sun", "light", "lantern"].any(word => sentence.contains("the {word}"))
        and ["toward", "at the", "behind", "faces", "facing"].any(
          word => sentence.contains(" {word} ")
        ) {
      found.push(sentence)
    }
  }

  found
}

test "no hint or caption tells the hour by where the light is from a feather" {
  texts = Tool.all.map(tool => tool.hint) + Stage.all.map(stage => stage.caption)
  expect texts.flat_map(text => sentences_that_aim_at_the_light(text)) == []
}

test "the help teaches the same directions, and none by where the light is" with test_tabs {
  tab = test_tabs.open_tab("/")
  tab.click("Help")
  help = tab.texts(css("dialog p")).join(" ")
  expect sentences_that_aim_at_the_light(help) == []
  expect Lesson.all.all(lesson => help.contains(lesson.words))
}

test "the gold ring shows when the flakes behind the comb will be brightest" (
  way: Minute,
  size: CombSize,
  pace: Pace,
) {
  set_time_limit(5m)
  (heading, kit) = (plane.heading(sky.bearing_at(way)), Kit { size: F32(size) / 10 })
  var world = world_around(breast)
  world.obey(:press(breast - heading * kit.radius(), kit))
  for k in 1..=pace + 10 {
    world.obey(:drag(breast + heading * (kit.radius() * (min(F32(k) / F32(pace), 1) * 1.3 - 1))))
    world.step(false)
  }

  cursor = world.cursor() else panic("the comb is down")
  ring = sky.minute_at(plane.bearing_of(cursor.heading))
  expect minutes_apart(
    ring,
    brightest_minute(flakes_near(flakes_of(world.studio), breast, kit.radius() * 0.4)),
  ) <= 20
}
