// The color of the smoked glass that shows between the flakes. It's as painted, except behind
// flakes that were filled in a chosen color. It's worked out from the flakes, so it needn't be
// kept.
import gpu
import shading { Rgb, Rgba, Vec2 }
import ./chance
import ./chart { Pane }
import ./colors
import ./flake { Flake }
import ./peacock { Place, outline_limit }
import ./plane

// No flake has this color, since none is clear.
const no_flake: u32 = 0

// The glass looks this many cells each way for a flake, which reaches across the gap by a wire.
const reach = 2

// `by_cell` has the color of a flake in each cell. `by_outline` has one for where none is near,
// which is a wet flake's if possible, or `no_flake` if all of that outline's flakes are as painted.
pub type Backing { by_cell: gpu.Buffer<u32>, by_outline: gpu.Buffer<u32> }
  where by_cell.size == chart.cell_count and by_outline.size == outline_limit

pub fn Backing.new(flakes: [Flake], panes: [Pane]) -> Backing {
  require panes.size == chart.cell_count

  var by_cell = List.filled(chart.cell_count, no_flake)
  var usual = List.filled(outline_limit, no_flake), is_dyed = List.filled(outline_limit, false)
  for flake in flakes {
    outline = peacock.outline_of(chart.pane_at(panes, flake.spot))
    by_cell[flake.spot.cell()] = flake.color
    if usual[outline] == no_flake or not flake.is_cured { usual[outline] = flake.color }
    if not is_painted(flake.color) { is_dyed[outline] = true }
  }

  by_outline = List.filled_by(outline_limit, k => if is_dyed[k] { usual[k] } else { no_flake })
  Backing { by_cell: gpu.Buffer.of(by_cell), by_outline: gpu.Buffer.of(by_outline) }
}

// A flake in a chosen color has this bit of its alpha cleared. Nothing else reads the alpha.
const painted_bit: u32 = 1 << 24

pub fn as_chosen(color: u32) -> u32 { color & ~painted_bit }

fn is_painted(color: u32) -> Bool { color & painted_bit != 0 }

pub fn Backing.color_at(self, place: Place, point: Vec2, panes: [Pane]) -> Rgb {
  require panes.size == chart.cell_count

  color = @nearest(peacock.outline_of(place.nearest_outline()), point, panes)
  if color == no_flake or is_painted(color) {
    colors.at(place, point)
  } else {
    Rgba.from_packed(color).rgb()
  }
}

// The color of the nearest flake in an outline. Each is taken to lie anywhere in its cell, so that
// the cells don't show as squares.
fn Backing.nearest(self, outline: u32, point: Vec2, panes: [Pane]) -> u32 {
  require panes.size == chart.cell_count and outline < outline_limit

  var color = @by_outline.items()[outline], least: F32 = 1
  if color == no_flake { return color }
  spot = plane.spot_of(point)
  for down in -reach..=reach {
    for across in -reach..=reach {
      other = plane.moved(spot, shading.vec2(F32(across), F32(down)) * plane.cell_size)
      found = @by_cell.items()[other.cell()]
      if found == no_flake or peacock.outline_of(panes[other.cell()]) != outline { continue }
      scatter = chance.offset(u32(other.cell()), :backing_scatter) * (plane.cell_size * 0.4)
      gap = (peacock.cell_center(other.cell()) + scatter - point).length()
      if gap < least { (color, least) = (found, gap) }
    }
  }

  color
}
