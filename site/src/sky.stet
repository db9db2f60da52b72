// The light. It goes round the peacock once a day: the sun crosses above from left to right, and
// at night a lantern floats back along the pool below. Nothing here knows about the flakes.
import math { pi }
import shading { Rgb, Vec2, mix, noise, rgb, smoothstep, vec2 }
import ./flake { Lean }
import ./leaning
import ./plane

pub const horizon: F32 = 0.25
pub const waterline: F32 = 0.445
const lantern_level: F32 = 0.545
const orbit_radii = vec2(1.2, 1.125)

// The sun has set, and the lantern takes over, at about this bearing on either side.
const nightfall: F32 = 1.86

// `day` is 0 at night and 1 in full daylight, and `lantern` is how brightly that burns. `beam` is
// the direct light that reaches the glass, and `ambient` is the light from all around.
pub data Sky {
  bearing: F32,
  time: F32,
  day: F32,
  lantern: F32,
  sun_at: Vec2,
  sun_color: Rgb,
  lantern_at: Vec2,
  catch_lean: Lean,
  beam: Rgb,
  ambient: Rgb,
}

pub const flame = rgb(1, 0.66, 0.38)

// `bearing` is where the light is, from -pi to pi, and `time` is how long the clouds have drifted.
pub fn Sky.new(bearing: F32, time: F32) -> Sky {
  from_noon = bearing.abs()
  day = smoothstep(2.05, 1.15, from_noon)
  lantern = lantern_glow(bearing)
  sun_color = rgb(1, 0.5, 0.24).mix(rgb(1, 0.92, 0.76), smoothstep(1.8, 1.0, from_noon))
  sunshine = smoothstep(nightfall + 0.04, nightfall - 0.14, from_noon)
    * mix(1, 0.2, cloud_cover(cloud_depth(sun_at(bearing), time)))
  Sky {
    bearing,
    time,
    day,
    lantern,
    sun_at: sun_at(bearing),
    sun_color,
    lantern_at: lantern_at(bearing),
    catch_lean: leaning.lean_of(leaning.toward(bearing)),
    beam: sun_color * sunshine + flame * (lantern * (0.85 + noise(vec2(time * 5, 0)) * 0.14)),
    ambient: rgb(0.035, 0.055, 0.11).mix(rgb(0.17, 0.2, 0.24), day),
  }
}

fn sun_at(bearing: F32) -> Vec2 {
  plane.heading(bearing) / (plane.heading(bearing) / orbit_radii).length()
}

fn lantern_glow(bearing: F32) -> F32 {
  smoothstep(nightfall - 0.08, nightfall + 0.12, bearing.abs())
}

fn lantern_at(bearing: F32) -> Vec2 {
  heading = plane.heading(bearing)
  vec2(heading.x / max(heading.y, 0.1), 1) * lantern_level
}

// Where the light is seen when it's at this bearing.
pub fn light_at(bearing: F32) -> Vec2 {
  if bearing.abs() < nightfall { sun_at(bearing) } else { lantern_at(bearing) }
}

// At dusk and dawn the lantern is alight for a while when the sun is still the light.
pub fn twilight_lantern_at(bearing: F32) -> Vec2? {
  if bearing.abs() < nightfall and lantern_glow(bearing) > 0 { lantern_at(bearing) } else { none }
}

// ## Clouds

// How thick the cloud is, where about 0.55 is its edge.
pub fn cloud_depth(point: Vec2, time: F32) -> F32 {
  // Clouds near the horizon are farther away, so they look smaller and flatter.
  drifted = vec2(point.x + time * 0.022, point.y * 2.1 + (point.y + 1.3).powi(2) * 0.9)
  noise(drifted * 1.5 + vec2(3.6, 0.4)) * 0.52
    + noise(drifted.rotate(vec2(3.1, 1.7)) + time * 0.03) * 0.27
    + noise(drifted.rotate(vec2(-4.2, 6.9)) - time * 0.05) * 0.14
    + noise(drifted.rotate(vec2(15, -11))) * 0.07
}

// How much a cloud of this depth hides, from 0 to 1.
pub fn cloud_cover(depth: F32) -> F32 { smoothstep(0.52, 0.7, depth) }

// ## The clock

// The bearing of the light a moment later. The day takes about a minute, and the night half that.
pub fn later(bearing: F32, seconds: F32) -> F32 {
  speed = mix(0.058, 0.1, smoothstep(1.6, 2.1, bearing.abs()))
  plane.wrapped(bearing + speed * seconds)
}

pub const minutes_in_day = 24 * 60

// The light is straight above at noon, and straight below at midnight.
pub fn bearing_at(minute: Int) -> F32 {
  plane.wrapped(F32(minute) / (minutes_in_day / 2) * pi - pi)
}

pub fn minute_at(bearing: F32) -> Int {
  ((bearing / pi + 1) * (minutes_in_day / 2)).round().to_int_clamped(0, minutes_in_day)
    % minutes_in_day
}
