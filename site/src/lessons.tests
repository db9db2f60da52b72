// What the page teaches about the comb, and whether it's true.
import shading { Vec2, vec2 }
import test_tabs { css }
import ./flake { Flake }
import ./mirror
import ./peacock
import ./plane
import ./pour
import ./routine { Stage }
import ./sky { Sky }
import ./stroke { Kit }
import ./studio { Studio }
import ./touch { Tool }
import ./world { World }

const leftmost_eye = vec2(-0.858, 0)

fn is_near(flake: Flake, point: Vec2, radius: F32) -> Bool {
  (plane.point_of(flake.spot) - point).length() < radius
}

// The flakes along the middle of a straight stroke through a point, once the comb has gone.
fn combed_through(point: Vec2, heading: Vec2) -> List<Flake> {
  panes = peacock.panes()
  nearby = pour.flakes(panes, :display).filter(flake => is_near(flake, point, 0.1))

  // The light is kept ahead of the stroke, since a press on it would drag it and comb nothing.
  var world = World(Studio(panes, nearby), plane.bearing_of(heading))
  world.obey(:press(point - heading * 0.15, Kit {}))
  world.obey(:drag(point + heading * 0.15))
  world.obey(:lift)
  while world.stroke is not none { world.step(false) }
  world.studio.glaze.flakes.items().filter(flake => is_near(flake, point, 0.03))
}

fn percent_flashing(flakes: [Flake], hour: Int) -> Int {
  light = Sky(sky.bearing_at(hour * 60), 0).catch_lean
  flakes.count(flake => mirror.flash(flake.lean, light) > 0) * 100 / flakes.size
}

test "a stroke at the morning sun sets the leftmost eye for noon, so the hint doesn't ask for one" {
  to_sun = (sky.light_at(sky.bearing_at(9 * 60)) - leftmost_eye).normalize_or_zero()
  flakes = combed_through(leftmost_eye, to_sun)
  expect percent_flashing(flakes, 9) < 20 and percent_flashing(flakes, 12) > 80
  expect not Tool.comb.hint.contains("toward the sun")
}

// These hold wherever the comb is, so they're what the page may teach.
table Lesson | words: Str         | heading: Vec2 | hour: Int {
  left       | "left is dawn"     | vec2(-1, 0)   | 6
  up         | "up is noon"       | vec2(0, -1)   | 12
  right      | "right is dusk"    | vec2(1, 0)    | 18
  down       | "down is midnight" | vec2(0, 1)    | 0
}

// Any place on the glass, as the number of a flake that's poured there.
type Anywhere = Int where 0 <= it < pour.flake_count

fn point_of(place: Anywhere) -> Vec2 {
  plane.point_of(pour.flakes(peacock.panes(), :display)[place].spot)
}

test "the hint teaches directions that hold anywhere on the glass" (
  lesson: Lesson,
  place: Anywhere,
) {
  set_time_limit(5m)
  expect Tool.comb.hint.contains(lesson.words)
  flakes = combed_through(point_of(place), lesson.heading)
  expect percent_flashing(flakes, lesson.hour) >= 80
}

// The light lies in a different direction from each feather, so it can't be what a stroke aims at.
fn sentences_that_aim_at_the_light(text: Str) -> List<Text> {
  var found = List<Text>()
  for sentence in text.lower_ascii().split('.') {
    if ["sun", "light", "lantern"].any(word => sentence.contains("the {word}"))
        and ["toward", "at the", "behind", "faces", "facing"].any(
          word => sentence.contains(" {word} ")
        ) {
      found.push(sentence)
    }
  }

  found
}

test "no hint or caption tells the hour by where the light is from a feather" {
  texts = Tool.all.map(tool => tool.hint) + Stage.all.map(stage => stage.caption)
  expect texts.flat_map(text => sentences_that_aim_at_the_light(text)) == []
}

test "the help teaches the same directions, and none by where the light is" with test_tabs {
  tab = test_tabs.open_tab("/")
  tab.click("Help")
  help = tab.texts(css("dialog p")).join(" ")
  expect sentences_that_aim_at_the_light(help) == []
  expect Lesson.all.all(lesson => help.contains(lesson.words))
}
