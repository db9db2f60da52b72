import shading { Vec3, vec3 }
import ./mirror

test "the sun rises on the left and sets on the right, and the lantern floats back" {
  places = [6, 12, 18, 22, 2].map(hour => light_at(bearing_at(hour * 60)))
  expect places[0].x < -1 and places[1].y < -1 and places[2].x > 1
  expect places[3].x > 0 > places[4].x and places[3].y > waterline
}

test "the light is always seen at the bearing that it shines from" {
  for minute in 0..minutes_in_day {
    bearing = bearing_at(minute)
    expect minute_at(bearing) == minute
    expect plane.wrapped(plane.bearing_of(light_at(bearing)) - bearing).abs() < 0.001
  }
}

// This works the reflection out afresh, from where the light is seen.
test "a flake flashes only if it bounces the light to the viewer" (lean: Lean) {
  for hour in 0..24 {
    bearing = bearing_at(hour * 60)
    to_light = Vec3.of(light_at(bearing).normalize_or_zero() * 0.66, 1).normalize_or_zero()
    face = vec3(F32(lean.x), F32(lean.y), 4096).normalize_or_zero()
    bounced = face * (2 * face.dot(to_light)) - to_light
    flashes = mirror.flash(lean, Sky(bearing, 0).catch_lean) > 0
    if flashes { expect bounced.z > F32(23).to_radians().cos() }
    if bounced.z > F32(15).to_radians().cos() { expect flashes }
  }
}

test "clouds dim the noon sun now and then, but it's mostly clear" {
  beams = List.filled_by(2000, second => Sky(0, F32(second)).beam.r)
  expect beams.count(beam => beam > 0.9) > 1000 and beams.count(beam => beam < 0.5) > 40
}

test "a day and a night take about a minute and a half" {
  var bearing: F32 = 0
  for _ in 0..900 { bearing = later(bearing, 0.1) }
  expect bearing.abs() < 0.3
}
