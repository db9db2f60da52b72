// How the peacock is cut into panes. The same functions make the chart on the CPU and draw the lead
// on the GPU, so the two agree.
import shading { Vec2, cos, sin, vec2 }
import ./chart { Pane }
import ./plane
import ./shapes { blend, circle, limb, oval }

// Half the width of a strip of lead.
pub const lead_reach: F32 = 0.0052

// A wire is drawn as a lead that's this much farther away, which makes it thinner.
pub const wire_setback: F32 = 0.0036

// Flakes may go this near to the middle of the lead, so that they tuck under its edge.
const flake_margin: F32 = 0.0046

pub const no_piece: u32 = 0

pub type Part = outside | vane | eye | pupil | scale | body | wing | iris | beak | crest

// What's at a point. A `piece` is a whole feather with its eye, or one part of the bird. `depth` is
// the distance to the middle of the nearest lead, and `to_wire` to the fine wire that rings a
// pupil. In a feather, `axis` is the bearing of its shaft, and `local` is measured across and along
// that, from the eye, in half widths of the feather.
pub data Place {
  part: Part = :outside,
  piece: u32 = no_piece,
  depth: F32,
  to_wire: F32 = 1,
  row: u32 = 0,
  axis: F32 = 0,
  local: Vec2 = Vec2.zero(),
}

// Which outline a point is in: a vane, an eye, a pupil or a part of the bird. What lies in front
// may cut an outline into several panes.
pub fn Place.outline(self) -> u32 {
  if @part == :outside or min(@depth, @to_wire) < flake_margin { return chart.no_pane }
  @nearest_outline()
}

// The same for a point of the peacock that may be under the lead.
pub fn Place.nearest_outline(self) -> u32 {
  @piece *% 3 +% match @part {
    :eye => 1
    :pupil => 2
    else => 0
  }
}

// An outline's first pane has the outline's own number, and each further one adds this.
pub const outline_limit = 512

pub fn outline_of(pane: Pane) -> u32 { pane % outline_limit }

pub fn piece_of(pane: Pane) -> u32 { outline_of(pane) / 3 }

// The outlines of every part of this kind, or just this one if there's none like it.
pub fn Place.outlines_alike(self) -> List<u32> {
  match @part {
    :vane => feathers(has_eye: true).map(piece => piece * 3)
    :eye => feathers(has_eye: true).map(piece => piece * 3 + 1)
    :pupil => feathers(has_eye: true).map(piece => piece * 3 + 2)
    :scale => feathers(has_eye: false).map(piece => piece * 3)
    :wing => List.filled_by(2, side => (first_wing + u32(side)) * 3)
    :crest => List.filled_by(5, index => (first_jewel + u32(index)) * 3)
    :body | :iris | :beak | :outside => [@outline()]
  }
}

pub fn place_at(point: Vec2) -> Place {
  var found = Place { depth: 1 }
  if point.x.abs() < bird_reach { add_bird(edit found, point) }
  (bearing, radius) = (plane.bearing_of(point), point.length())
  for row in rows { found.add_behind(feather(row, bearing, radius)) }
  found
}

// Pieces are laid from front to back. Until one covers the point, `depth` is the gap to the
// nearest.
fn Place.add_behind(edit self, piece: Place) {
  if @part != :outside { return }
  depth = min(@depth, piece.depth.abs())
  if piece.depth > 0 { self = piece }
  @depth = depth
}

// ## The fan

// A row of feathers, each `spacing` radians wide. They're widest at the radius `shoulder`.
data Row { number: u32, count: F32, spacing: F32, shoulder: F32, tip: F32 }

const rows = [
  Row { number: 0, count: 11, spacing: 0.39, shoulder: 0.235, tip: 0.315 },
  Row { number: 1, count: 15, spacing: 0.262, shoulder: 0.425, tip: 0.515 },
  Row { number: 2, count: 14, spacing: 0.262, shoulder: 0.62, tip: 0.745 },
  Row { number: 3, count: 13, spacing: 0.262, shoulder: 0.845, tip: 1.01 },
]

// The pieces of the fan that have an eye, or those that are plain.
fn feathers(has_eye: Bool) -> List<u32> {
  var pieces = List<u32>()
  for row in rows {
    for index in 0..row.count.to_int_clamped() {
      place = feather(row, (F32(index) - (row.count - 1) / 2) * row.spacing, row.shoulder)
      if (place.part != :scale) == has_eye { pieces.push(place.piece) }
    }
  }

  pieces
}

// The feather of this row that's nearest to a point.
fn feather(row: Row, bearing: F32, radius: F32) -> Place {
  middle = (row.count - 1) / 2
  index = (bearing / row.spacing + middle).round().clamp(0, row.count - 1)
  axis = (index - middle) * row.spacing
  (across, along) = (radius * sin(bearing - axis), radius * cos(bearing - axis))

  half_width = row.shoulder * (row.spacing / 2).tan()
  from_shoulder = vec2(across, along - row.shoulder)
  in_wedge = along * sin(row.spacing / 2) - across.abs() * cos(row.spacing / 2)
  depth = min(in_wedge, shapes.pointed_arch(from_shoulder, half_width, row.tip - row.shoulder))

  local = from_shoulder / half_width - vec2(0, 0.12)

  // The feathers behind the head are plain, so that it stands out.
  has_eye = row.number > 0 and (row.number > 1 or axis.abs() > 0.4)
  in_eye = if has_eye { oval(local, eye_radii) * half_width } else { -1 }
  in_pupil = if has_eye { circle(local, pupil_center, pupil_radius) * half_width } else { -1 }
  Place {
    part: feather_part(has_eye, in_eye > 0, in_pupil > 0),
    piece: 20 +% row.number *% 20 +% u32(index.to_int_clamped(0, 19)),
    depth: min(depth, in_eye.abs()),
    to_wire: in_pupil.abs(),
    row: row.number,
    axis,
    local,
  }
}

table feather_part(has_eye: Bool, is_in_eye: Bool, is_in_pupil: Bool) -> Part {
  false | _     | _     => :scale
  true  | _     | true  => :pupil
  true  | true  | false => :eye
  true  | false | false => :vane
}

// The blue of an eye has a pane to itself, so that no amount of stirring mixes it with the copper.
pub const eye_radii = vec2(0.62, 0.74)
pub const pupil_center = vec2(0, -0.12)
const pupil_radius: F32 = 0.43

// ## The bird

// No part of the bird is this far to either side, which saves a good deal of time at the start.
const bird_reach: F32 = 0.23

const first_wing: u32 = 4
const first_jewel: u32 = 6

const head = vec2(0.008, -0.315)
pub const birds_eye = head + vec2(0.018, -0.004)

fn add_bird(edit found: Place, point: Vec2) {
  mirrored = vec2(point.x.abs(), point.y)
  side: u32 = if point.x < 0 { 0 } else { 1 }
  beak = limb(point, head + vec2(0.055, 0.012), 0.028, head + vec2(0.135, 0.042), 0.002)
  wing = blend(
    limb(mirrored, vec2(0.115, 0.11), 0.072, vec2(0.135, 0.22), 0.062),
    limb(mirrored, vec2(0.135, 0.22), 0.062, vec2(0.115, 0.385), 0.004),
    0.01,
  )

  found.add_behind(Place { part: :iris, piece: 1, depth: circle(point, birds_eye, 0.014) })
  found.add_behind(Place { part: :body, piece: 2, depth: body(point) })
  found.add_behind(Place { part: :beak, piece: 3, depth: beak })
  found.add_behind(Place { part: :wing, piece: first_wing + side, depth: wing })
  add_crest(edit found, point)
  add_wire(edit found, mirrored, vec2(0.035, 0.3), vec2(0.048, 0.412))
  add_wire(edit found, mirrored, vec2(0.048, 0.408), vec2(0.085, 0.425))
  add_wire(edit found, mirrored, vec2(0.048, 0.408), vec2(0.018, 0.425))
}

fn body(point: Vec2) -> F32 {
  skull = limb(point, head, 0.055, head + vec2(0.036, 0.01), 0.038)
  nape = limb(point, head + vec2(-0.012, 0.01), 0.04, vec2(-0.022, -0.2), 0.037)
  throat = limb(point, vec2(-0.022, -0.2), 0.037, vec2(0.012, -0.03), 0.06)
  breast = oval(point - vec2(0, 0.15), vec2(0.122, 0.185))
  blend(blend(skull, max(nape, throat), 0.02), breast, 0.09)
}

// Five jewels on stalks, of which only the nearest matters.
fn add_crest(edit found: Place, point: Vec2) {
  (root, spacing, first) = (head + vec2(0, -0.02), F32(0.36), F32(-0.9))
  index = ((plane.bearing_of(point - root) - first) / spacing).round().clamp(0, 4)
  jewel = root + plane.heading(first + index * spacing) * 0.132
  piece = first_jewel + u32(index.to_int_clamped(0, 4))
  found.add_behind(Place { part: :crest, piece, depth: circle(point, jewel, 0.022) })
  add_wire(edit found, point, root, jewel)
}

// A strip of lead with no glass of its own.
fn add_wire(edit found: Place, point: Vec2, from: Vec2, to: Vec2) {
  found.add_behind(Place { depth: limb(point, from, 0, to, 0) })
}

// ## The chart

pub fn cell_center(cell: Int) -> Vec2 {
  position = vec2(F32(cell % chart.columns), F32(cell / chart.columns)) + 0.5
  plane.chart_corner + position / vec2(chart.columns, chart.rows) * plane.chart_size
}

pub fn panes() -> List<Pane> {
  claim result.size == chart.cell_count

  outlines = List.filled_by(chart.cell_count, cell => place_at(cell_center(cell)).outline())
  var found = List.filled(chart.cell_count, chart.no_pane), panes_in = Map<u32, u32>()
  for cell, outline in outlines {
    if outline == chart.no_pane or found[cell] != chart.no_pane { continue }
    edit earlier = panes_in.get_or_insert(outline, 0)
    flood(edit found, outlines, cell, outline + earlier * outline_limit)
    earlier += 1
  }

  found
}

// Gives this number to all the glass that's joined to a cell. Corners count, since a thin rim of an
// eye crosses the grid that way. No glass reaches the chart's edge.
fn flood(edit found: [Pane], outlines: [u32], start: Int, pane: Pane) {
  var to_visit: List<Int> = [start]
  found[start] = pane
  while to_visit.pop() is some(cell) {
    for middle in [cell - chart.columns, cell, cell + chart.columns] {
      for next in middle - 1..=middle + 1 {
        if outlines[next] != outlines[start] or found[next] != chart.no_pane { continue }
        found[next] = pane
        to_visit.push(next)
      }
    }
  }
}
