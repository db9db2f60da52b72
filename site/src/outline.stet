// The line round the panes that are marked. It's drawn on the lead, so that it hides no flakes, and
// in one flat color with no glow, so that it isn't taken for a flash.
import graphics { Fragment, Texture }
import shading { Rgba, rgb, transparent }
import ./leading
import ./marks { Marks }
import ./peacock { lead_reach, wire_setback }
import ./view { View }

const chalk = rgb(0.62, 0.68, 0.74)

// It's this share of the canvas's shorter side wide, where the lead has room for that.
const width_share: F32 = 0.004

pub fn color_at(pixel: Fragment, stencil: Texture, marks: Marks, view: View) -> Rgba {
  // Working out the place is slow, and the stencil rules out most pixels.
  gap = leading.gap_at(stencil, pixel.column(), pixel.row())
  if gap > lead_reach + wire_setback + view.pixel { return transparent }
  place = peacock.place_at(view.point_at(pixel.uv))
  if place.part == :outside or not marks.has(place.nearest_outline()) { return transparent }

  // A wire is thinner than the lead, but no flake lies quite up to it.
  width = min(view.camera.size.x, view.camera.size.y) * width_share
  depth = min(place.depth, place.to_wire + (lead_reach - width).clamp(0.001, wire_setback))
  chalk.with_alpha(view.coverage(min(lead_reach - depth, depth - (lead_reach - width))))
}
