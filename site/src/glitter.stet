// How the flakes look.
import gpu
import graphics { RenderPass }
import shading { Quad, Rgb, Rgba, Vec2, Vec4, exp, gray, saturate, smoothstep, vec2 }
import ./chance
import ./cursor { Cursor, ultraviolet }
import ./flake { Flake }
import ./leaning
import ./mirror
import ./plane
import ./sky { Sky }
import ./view { View }

// What a corner of a flake's quad passes on to its pixels. `offset` is from the flake's center.
data Facet { color: Rgb, offset: Vec2, half_size: Vec2 }

// The flakes are one long list of triangles. As 100,000 instances of a quad, they take some GPUs
// many times longer.
pub fn draw_flakes(
  edit pass: RenderPass,
  flakes: gpu.Buffer<Flake>,
  view: View,
  sky: Sky,
  cursor: Cursor?,
) {
  pass.draw(
    :triangles,
    flakes.size * 6,
    1,
    :alpha,
    (number, _) => {
      flake = try flakes.items().get(number / 6)
      color = resting_color(flake, sky, cursor) + flash_color(flake, sky)
      flake_corner(flake, color, corner(number), view)
    },
    (_, facet, _) => facet.color.with_alpha(view.coverage(inside_hexagon(facet))),
  )
}

// Each six vertices are the two triangles of a square that runs from -1 to 1.
fn corner(number: Size) -> Vec2 {
  of_six = u32.wrap(number) % 6
  vec2(if of_six % 2 == 0 { -1 } else { 1 }, if of_six is 0 | 1 | 5 { -1 } else { 1 })
}

expect [0, 1, 2].map(corner) == [vec2(-1, -1), vec2(1, -1), vec2(-1, 1)]
expect [9, 10, 11].map(corner) == [vec2(1, 1), vec2(-1, 1), vec2(1, -1)]

// A flake is a long hexagon, and lies with its length along the way that it faces. Its quad has
// half a pixel to spare, for a smooth edge.
fn flake_corner(flake: Flake, color: Rgb, corner: Vec2, view: View) -> (Vec4, Facet) {
  slope = leaning.slope_of(flake.lean)
  foreshortening = 1 / (1 + slope.length_squared())
  half_size =
    vec2(0.0038 * foreshortening, 0.0016) * (0.7 + chance.share(flake.serial, :flake_size) * 0.45)
  offset = corner * (half_size + view.pixel / 2)
  point = plane.point_of(flake.spot) + offset.rotate((slope + vec2(0.0001, 0)).normalize_or_zero())
  (view.camera.project(point), Facet { color, offset, half_size })
}

fn inside_hexagon(facet: Facet) -> F32 {
  room = facet.half_size - facet.offset.abs()
  min(room.y, (room.x - facet.offset.y.abs() * 0.7) * 0.82)
}

// With no flash, a flake only mirrors its surroundings, which are brighter above than below. Near a
// tool, a cured one is tinged with the lamp's violet.
fn resting_color(flake: Flake, sky: Sky, cursor: Cursor?) -> Rgb {
  slope = leaning.slope_of(flake.lean)
  color = tint(flake) * sky.ambient * max(1 - slope.y * 0.7 - slope.length_squared() * 0.5, 0.2)
  marking = if flake.is_cured and cursor is some(near) {
    near.reveals(plane.point_of(flake.spot))
  } else {
    0
  }

  color.mix(ultraviolet * 0.6, marking * 0.6) * polish(flake)
}

// This is all that the sun or the lantern adds to a flake, and it's black unless `mirror.flash`
// says otherwise. The very middle of a flash is so bright that it loses its color.
fn flash_color(flake: Flake, sky: Sky) -> Rgb {
  flash = flash_share(flake, sky)
  sky.beam * (
    tint(flake) * (flash * flash * 1.9 * polish(flake) + flash.powi(24) * 3.2)
      + gray(flash.powi(200) * 0.7)
  )
}

fn flash_share(flake: Flake, sky: Sky) -> F32 {
  F32(mirror.flash(flake.lean, sky.catch_lean)) / mirror.full_flash
}

fn polish(flake: Flake) -> F32 { 0.6 + chance.share(flake.serial, :polish).powi(3) * 1.6 }

fn tint(flake: Flake) -> Rgb { Rgba.from_packed(flake.color).rgb() }

// ## Stars

// The first few flakes are perfect mirrors, and throw a star when they catch the light exactly.
const perfect_count = 15_000

data Star { color: Rgb, offset: Vec2 }

pub fn draw_stars(edit pass: RenderPass, flakes: gpu.Buffer<Flake>, view: View, sky: Sky) {
  pass.draw(
    :triangles,
    perfect_count * 6,
    1,
    :add,
    (number, _) => star_corner(try flakes.items().get(number / 6), corner(number), view, sky),
    (_, star, _) => star.color.with_alpha(star_shape(star.offset.abs())),
  )
}

fn star_corner(flake: Flake, corner: Vec2, view: View, sky: Sky) -> (Vec4, Star)? {
  strength = smoothstep(0.975, 1, flash_share(flake, sky))
  if strength == 0 { return none }
  radius = strength * (0.016 + chance.share(flake.serial, :star_size).powi(6) * 0.065)
  point = plane.point_of(flake.spot) + corner.rotate(vec2(0.96, 0.28)) * radius
  color = sky.beam * (tint(flake) + 0.4) * (strength * 3)
  (view.camera.project(point), Star { color, offset: corner })
}

fn star_shape(offset: Vec2) -> F32 {
  rays = exp(-min(offset.x, offset.y) * 30) * saturate(1 - offset.length()).powi(2)
  saturate(rays + exp(-offset.length() * 12))
}
