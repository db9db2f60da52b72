// Which hour the comb is setting. Only the GPU knows which flakes it has reached, and how they lie,
// so some of them are fetched from there. Nothing here changes a flake.
import gpu
import shading { Vec2 }
import ./chart { Spot }
import ./flake { Flake, Lean }
import ./glaze { Glaze }
import ./leaning
import ./mirror
import ./plane
import ./sky
import ./touch { Touch }

// The flakes are in no order, so the first that are found stand for the rest. This is about as many
// as lie among the teeth of a comb of the usual size.
const sample_size = 700

// A flake that's gripped this firmly is among the comb's teeth.
const firm_grip: F32 = 0.9

// Once a stroke's course is this long, the flakes that it passes have come all the way round.
const steady_course: F32 = 0.97

// Hours are named to the nearest ten minutes, since that's how the clock shows them.
const tick = 10

// One move of the comb, and its stroke's course after that move.
pub data Combing { touch: Touch, course: Vec2 }

// The wet flakes that were among the comb's teeth, while they're still on the GPU.
pub type Sample { combing: Combing, flakes: gpu.Buffer<Flake>, found: gpu.Value<u32> }

pub fn Combing.sample(self, glaze: Glaze) -> Sample {
  blank = Flake { serial: 0, color: 0, spot: Spot { x: 0, y: 0 }, lean: Lean { x: 0, y: 0 } }
  var flakes = gpu.Buffer.filled(sample_size, blank)
  found = gpu.filter(edit flakes, glaze.flakes.size, k => {
    flake = glaze.flakes.items()[k]
    grip = @touch.grip(plane.point_of(flake.spot), chart.pane_at(glaze.panes.items(), flake.spot))
    if grip >= firm_grip and not flake.is_cured { flake } else { none }
  })

  Sample { combing: self, flakes, found }
}

// When these flakes are brightest, or none if the comb was in no wet glaze.
pub fn Sample.minute(self) -> Int? {
  var flakes = await @flakes.read()
  flakes.truncate(await @found.read())
  if flakes.is_empty() { return none }

  // The last few flakes at an edge may all be a little wayward, so the course is surer if it holds.
  minutes = List.filled_by(sky.minutes_in_day / tick, k => k * tick)
  if not @combing.has_set(flakes) { return brightest_of(minutes, flakes) }
  brightest_of(minutes.filter(minute => is_along(minute, @combing.course)), flakes)
}

// A nudge, a sharp turn or the comb's first edge only brings flakes part of the way round.
fn Combing.has_set(self, flakes: [Flake]) -> Bool {
  @course.length() >= steady_course
    and flakes.any(flake => (@touch.to - plane.point_of(flake.spot)).dot(@course) > 0)
}

// A heading that's about halfway between two ticks is along both, and the flakes then decide.
fn is_along(minute: Int, heading: Vec2) -> Bool {
  later = (minute - sky.minute_at(plane.bearing_of(heading))).floor_mod(sky.minutes_in_day)
  min(later, sky.minutes_in_day - later) <= tick / 2 + 1
}

fn brightest_of(minutes: [Int], flakes: [Flake]) -> Int? {
  minutes.max_by(minute => {
    light = leaning.lean_of(leaning.toward(sky.bearing_at(minute)))
    flakes.sum(flake => mirror.flash(flake.lean, light).pow(2))
  })
}
