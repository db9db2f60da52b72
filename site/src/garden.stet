// What's seen through the window's clear glass: the sky, its clouds, and the hills.
import shading {
  Rgb, Vec2, exp, floor, fract, mix, noise, random, rgb, saturate, sin, smoothstep, vec2,
}
import ./sky { Sky, cloud_cover, cloud_depth, horizon }
import ./view { View }

const sun_radius: F32 = 0.043

pub fn color_at(point: Vec2, view: View, sky: Sky) -> Rgb {
  air = air_color(point, sky)
  var color = with_clouds(air + stars(point, sky) + sun(point, view, sky), air, point, sky)

  // Each range of hills is nearer than the last, and so less lost in the haze.
  for range in 0..3 {
    nearness = F32(range)
    land = (rgb(0.03, 0.1, 0.06) * sky.ambient).mix(air, 0.42 * exp(nearness * -1.15))
    color = color.mix(land, view.coverage(point.y - skyline(point.x, nearness)))
  }

  color
}

// The sky is kept deep, so that the flakes outshine it.
fn air_color(point: Vec2, sky: Sky) -> Rgb {
  lowness = exp(min(point.y - horizon, 0) * 2.6)
  by_day = rgb(0.005, 0.034, 0.15).mix(rgb(0.11, 0.23, 0.34), lowness)
  by_night = rgb(0.002, 0.004, 0.018).mix(rgb(0.012, 0.022, 0.06), lowness)
  from_sun = (point - sky.sun_at).length()
  afterglow = rgb(0.05, 0.01, 0.05).mix(rgb(1.1, 0.24, 0.01), lowness) * exp(from_sun * -0.85)
  haze = sky.sun_color * (exp(from_sun * -6) * 0.22 * sky.day)
  by_night.mix(by_day, sky.day.powi(3)) + afterglow * twilight(sky) + haze
}

fn twilight(sky: Sky) -> F32 { exp(((sky.bearing.abs() - 1.72) * 2.6).powi(2) * -1) }

fn sun(point: Vec2, view: View, sky: Sky) -> Rgb {
  from_sun = (point - sky.sun_at).length()
  sky.sun_color * (view.coverage(sun_radius - from_sun) * 14 + exp(from_sun * -30) * 1.8)
}

// Each square of a fine grid has one star, and most are too faint to see.
fn stars(point: Vec2, sky: Sky) -> Rgb {
  square = (point * 22).map(floor)
  seed = (square.x * 131 + square.y * 7919).to_int_clamped(-999_999, 999_999)
  center = square + vec2(random(seed), random(seed + 50)) * 0.7 + 0.15
  twinkle = 1 + sin(sky.time * 2 + fract(center.x) * 40) * 0.3
  shine = exp((point * 22 - center).length_squared() * -420) * random(seed + 90).powi(12) * twinkle
  rgb(0.9, 1, 1.3) * (shine * smoothstep(0.25, 0, sky.day))
}

// A cloud is bright where it thins out toward the sun.
fn with_clouds(behind: Rgb, air: Rgb, point: Vec2, sky: Sky) -> Rgb {
  depth = cloud_depth(point, sky.time)
  sunward = (sky.sun_at - point).normalize_or_zero() * 0.035
  facing = saturate(0.4 + (depth - cloud_depth(point + sunward, sky.time)) * 8)
  nearness = exp((point - sky.sun_at).length() * -2.6)
  sunlight = sky.sun_color.mix(rgb(1, 0.3, 0.22), twilight(sky)) * max(sky.day, twilight(sky) * 0.6)
  lit = sunlight * ((0.05 + facing * 0.22) * mix(1, 5, nearness) * smoothstep(1, 0.5, depth))
  behind.mix(air * 0.55 + sky.ambient * 0.15 + lit, cloud_cover(depth) * 0.97)
}

// The nearer hills are wooded, and the nearest has cypresses.
fn skyline(x: F32, nearness: F32) -> F32 {
  hills = noise(vec2(x * 2.1 + nearness * 7.3, nearness)) * 0.11
  woods = (noise(vec2(x * 26, nearness)) + noise(vec2(x * 70, 4)) * 0.5) * nearness * 0.007
  height = smoothstep(0.55, 0.9, noise(vec2(floor(x * 24) * 0.83, 2.5))) * saturate(nearness - 1)
  cypress = (1 - (fract(x * 24) * 2 - 1).abs().pow(1.6)) * height * 0.12
  horizon + 0.05 + nearness * 0.058 - hills - woods - cypress
}
