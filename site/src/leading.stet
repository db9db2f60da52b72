// The lead that holds the panes, and the smoked glass behind the flakes. Their outlines are slow to
// work out and only change with the view or a fill, so they're kept in a texture, the stencil.
import graphics { Extent, Fragment, Texture }
import shading { Rgb, Rgba, Vec2, Vec3, mix, rgb, saturate, sqrt, vec2 }
import ./arch
import ./backing { Backing }
import ./glaze { Glaze }
import ./leaning
import ./peacock { Place, lead_reach }
import ./sky { Sky }
import ./view { View }

const bronze = rgb(0.62, 0.42, 0.2)

pub fn blank_stencil(width: Extent, height: Extent) -> Texture {
  graphics.create_writable_texture(width, height)
}

// Each pixel gets the glass's tint, and its distance from the middle of the nearest lead. That's
// negative outside the peacock.
pub fn cut_stencil(stencil: Texture, view: View, glass: Backing, glaze: Glaze) {
  stencil.fill((x, y) => {
    point = view.camera.top_left + (vec2(F32(x), F32(y)) + 0.5) * view.pixel
    place = peacock.place_at(point)
    if place.part == :outside { return shading.black.with_alpha(gap_to_lead(place, point)) }
    glass.color_at(place, point, glaze.panes.items()).with_alpha(gap_to_lead(place, point))
  })
}

fn gap_to_lead(place: Place, point: Vec2) -> F32 {
  if place.part == :outside { return -min(place.depth, arch.gap_to_lead(point)) }
  min(place.depth, place.to_wire + peacock.wire_setback)
}

// The color behind the flakes, or none outside the peacock. It never flashes.
pub fn backing(pixel: Fragment, stencil: Texture, sky: Sky) -> Rgb? {
  here = stencil.load(pixel.column(), pixel.row())
  if here.a > 0 { here.rgb() * sky.ambient * 0.3 } else { none }
}

// A strip of lead is rounded, and has a line of light on the side that faces the sun.
pub fn color_at(pixel: Fragment, stencil: Texture, view: View, sky: Sky) -> Rgba {
  (x, y) = (pixel.column(), pixel.row())
  gap = gap_at(stencil, x, y)
  if gap > lead_reach + view.pixel { return shading.transparent }

  // This shrinks to nothing along the ridge, which keeps a thin lead from sparkling.
  outward = vec2(
    gap_at(stencil, x + 1, y) - gap_at(stencil, x - 1, y),
    gap_at(stencil, x, y + 1) - gap_at(stencil, x, y - 1),
  ) / (2 * view.pixel)
  side = outward * (saturate(gap / lead_reach) * 0.9)
  face = Vec3.of(side, sqrt(saturate(1 - side.length_squared())))
  facing =
    saturate(face.dot(Vec3.of(leaning.slope_of(sky.catch_lean) * 2.4, 1).normalize_or_zero()))

  // From far off, the line of light is spread thinly over the whole strip.
  shine = mix(facing.powi(22) * 0.5, 0.02, saturate(view.pixel / lead_reach * 1.6 - 0.5))
  lit = sky.ambient * (face.z * face.z * 0.14) + sky.beam * shine
  (bronze * lit).with_alpha(view.coverage(lead_reach - gap))
}

pub fn gap_at(stencil: Texture, x: Int, y: Int) -> F32 { stencil.load(x, y).a.abs() }
