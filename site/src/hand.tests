// Helpers for the tests that work the glaze with no page, and for any that look at flakes.
import shading { Vec2, rgb }
import ./flake { Flake }
import ./marks { Marks }
import ./mirror
import ./patterns { Pattern }
import ./peacock
import ./plane
import ./pour
import ./sky { Sky }
import ./studio { Studio }
import ./world { World }

pub const red = rgb(1, 0, 0)
pub const blue = rgb(0, 0, 1)

// Any place on the glass, as the number of a flake that's poured there.
pub type Anywhere = Int where 0 <= it < pour.flake_count

pub type Minute = Int where 0 <= it < sky.minutes_in_day

// The comb's size in tenths, as the slider gives it.
pub type CombSize = Int where 3 <= it <= 25

// How many steps a hand takes over a straight line.
pub type Pace = Int where 1 <= it <= 40

pub fn point_of(place: Anywhere) -> Vec2 { plane.point_of(poured()[place].spot) }

// The flakes of a new peacock.
pub fn poured(pattern: Pattern = :display) -> List<Flake> { pour.flakes(peacock.panes(), pattern) }

pub fn new_studio(pattern: Pattern = :display) -> Studio {
  Studio(peacock.panes(), poured(pattern: pattern))
}

pub fn flakes_of(studio: Studio) -> List<Flake> { studio.glaze.flakes.items() }

pub fn is_near(flake: Flake, point: Vec2, radius: F32) -> Bool {
  (plane.point_of(flake.spot) - point).length() < radius
}

// This has only the flakes near a point, which is much quicker.
pub fn world_around(point: Vec2, radius: F32 = 0.2) -> World {
  World(Studio(peacock.panes(), flakes_near(poured(), point, radius)), 0)
}

pub fn flakes_near(flakes: [Flake], point: Vec2, radius: F32) -> List<Flake> {
  flakes.filter(flake => is_near(flake, point, radius))
}

pub fn marks_at(point: Vec2) -> Marks { Marks.of([peacock.place_at(point).outline()]) }

pub fn every_pane() -> Marks { Marks.of(peacock.panes()) }

pub fn home_of(flake: Flake) -> peacock.Place {
  peacock.place_at(peacock.cell_center(flake.spot.cell()))
}

pub fn is_red(flake: Flake) -> Bool { flake.color & 0xff >= 217 and flake.color & 0xff_ff00 == 0 }

pub fn is_blue(flake: Flake) -> Bool {
  (flake.color >> 16) & 0xff >= 217 and flake.color & 0xffff == 0
}

// sRGB has 218 for seven tenths of full brightness.
pub fn is_shade(flake: Flake, channel: u32) -> Bool {
  level = (flake.color >> (channel * 8)) & 0xff
  level >= 218 and (flake.color & 0xff_ffff) == level << (channel * 8)
}

pub fn percent_flashing(flakes: [Flake], minute: Int) -> Int {
  light = Sky(sky.bearing_at(minute), 0).catch_lean
  flakes.count(flake => mirror.flash(flake.lean, light) > 0) * 100 / flakes.size
}

// A flake is drawn about as bright as the square of its flash.
pub fn shine(flakes: [Flake], minute: Int) -> Int {
  light = Sky(sky.bearing_at(minute), 0).catch_lean
  flakes.sum(flake => Int(mirror.flash(flake.lean, light)).pow(2))
}

// Tries every minute of the day.
pub fn brightest_minute(flakes: [Flake]) -> Int {
  var best = 0, most = 0
  for minute in 0..sky.minutes_in_day {
    brightness = shine(flakes, minute)
    if brightness > most { (best, most) = (minute, brightness) }
  }

  best
}

pub fn minutes_apart(one: Int, other: Int) -> Int {
  later = (one - other).floor_mod(sky.minutes_in_day)
  min(later, sky.minutes_in_day - later)
}
