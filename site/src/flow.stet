// How the glaze flows. It's kept as a stream function, whose contours are the lines that the glaze
// runs along. Such a flow can't bunch the flakes up or leave holes, so long as they follow it
// exactly and never meet the lead. The function is held at zero in the lead and wherever it's been
// cured, so the glaze turns back there and circles inside its pane.
import gpu
import graphics { Grid }
import math { tau }
import shading { Vec2, exp, floor, ln, mix, sin, smoothstep, vec2 }
import ./chart { Pane, Spot, steps_per_cell }
import ./flake { Flake }
import ./plane
import ./touch { Touch, tooth_spacing }

// The flow is kept at a grid of nodes. A cell is always one of the chart's, and there's a node in
// the middle of each square of four.
const node_columns = chart.columns / 2
const node_rows = chart.rows / 2
const node_spacing = plane.chart_size.x / node_columns

// The glaze is slowed within this many nodes of anything solid.
const shore_width = 3

// The glaze is thick, so it follows a comb at a share of its speed, and only up to a limit. Speeds
// are in the plane's units for each step.
const drag: F32 = 0.13
const top_speed: F32 = 0.0014

// `room` counts the nodes to the nearest solid one, up to `shore_width`.
data Node { stream: F32 = 0, room: F32, pane: Pane }

// Each step works out the new nodes from the old, so the two grids take turns. `is_clear` says
// whether the top left corner of each cell is clear of the lead.
pub type Flow { nodes: Grid<Node>, spare: Grid<Node>, is_clear: Grid<Bool> }

pub fn Flow.new(panes: [Pane], flakes: [Flake]) -> Flow {
  require panes.size == chart.cell_count

  var nodes = List.filled_by(
    node_columns * node_rows,
    k => new_node(panes, k % node_columns, k / node_columns),
  )
  for flake in flakes {
    if flake.is_cured { harden_around(edit nodes, plane.point_of(flake.spot)) }
  }

  var grid = Grid.filled(node_columns, node_rows, nodes[0])
  grid.cells = gpu.Buffer.of(nodes)
  var is_clear = Grid.filled(chart.columns, chart.rows, false)
  is_clear.cells = gpu.Buffer.of(List.filled_by(chart.cell_count, k => is_corner_clear(panes, k)))
  var flow = Flow { nodes: grid, spare: grid, is_clear }

  // Each step carries `room` one node further from what's solid.
  for _ in 0..shore_width { flow.step(none, 0) }
  flow
}

// Some nodes have no flake near them, so this takes the nearest four, and leaves no holes.
fn harden_around(edit nodes: [Node], point: Vec2) {
  (x, y) = square_around(point)
  for node in [y * node_columns + x, (y + 1) * node_columns + x] {
    (nodes[node].room, nodes[node + 1].room) = (0, 0)
  }
}

// The top left of the four nodes that surround a point.
fn square_around(point: Vec2) -> (Size, Size) {
  corner = ((point - plane.chart_corner) / node_spacing - 0.5).map(floor)
  (corner.x.to_int_clamped(0, node_columns - 2), corner.y.to_int_clamped(0, node_rows - 2))
}

fn new_node(panes: [Pane], x: Int, y: Int) -> Node {
  first = y * 2 * chart.columns + x * 2
  is_clear = is_corner_clear(panes, first + chart.columns + 1)
  Node { room: if is_clear { shore_width } else { 0 }, pane: panes[first] }
}

// Whether all four cells round this one's top left corner are glass.
fn is_corner_clear(panes: [Pane], cell: Int) -> Bool {
  above = cell - chart.columns
  above > 0 and [above - 1, above, cell - 1, cell].all(it => panes[it] != chart.no_pane)
}

// The flow spreads into the glaze around it, and only the share `kept` of it goes on.
pub fn Flow.step(edit self, touch: Touch?, kept: F32) {
  @spare.update((x, y, edit node) => {
    node = spread(@nodes, x, y, kept)
    if touch is some(seen) { node.feel(seen, place_of_node(x, y)) }
  })

  swap(edit @nodes, edit @spare)
}

fn place_of_node(x: Int, y: Int) -> Vec2 {
  plane.chart_corner + (vec2(F32(x), F32(y)) + 0.5) * node_spacing
}

fn spread(nodes: Grid<Node>, x: Int, y: Int, kept: F32) -> Node {
  here = nodes.at(x, y)
  (left, right) = (nodes.at(x -% 1, y), nodes.at(x +% 1, y))
  (above, below) = (nodes.at(x, y -% 1), nodes.at(x, y +% 1))
  around = (left.stream + right.stream + above.stream + below.stream) / 4
  room = min(here.room, min(min(left.room, right.room), min(above.room, below.room)) + 1)
  Node { ..here, stream: if room == 0 { 0 } else { mix(here.stream, around, 0.5) * kept }, room }
}

fn Node.feel(edit self, touch: Touch, point: Vec2) {
  grip = touch.grip(point, @pane)
  match touch.tool {
    :comb =>
      @stream = mix(@stream, wake(touch, point) * smoothstep(0, shore_width, @room), grip * 0.5)
    :magnet | :fill => {}
    :lamp => if touch.cures(point, @pane) { (@stream, @room) = (0, 0) }
  }
}

// A stream function that rises evenly across the comb is a flow along with it. The ripple makes
// that faster at each tooth.
fn wake(touch: Touch, point: Vec2) -> F32 {
  speed = min((touch.to - touch.from).length() * drag, top_speed)
  (sideways, pitch) = (touch.sideways(point), tooth_spacing / tau)
  (sideways + sin(sideways / pitch) * pitch * 0.7) * speed
}

// ## Carrying a flake

// This is more cells than the fastest glaze crosses in a step. A flake only runs out of them when
// it's spinning round the very middle of an eddy.
const most_crossings = 32

// How far the glaze carries a flake in one step. It's followed through each cell in turn, since a
// straight step would cut across the contours wherever they bend.
pub fn Flow.drift(self, spot: Spot) -> Vec2 {
  var x: i32 = spot.x / steps_per_cell, y: i32 = spot.y / steps_per_cell
  var at = (vec2(F32(spot.x % steps_per_cell), F32(spot.y % steps_per_cell)) + 0.5) / steps_per_cell
  var drift = Vec2.zero(), time_left: F32 = 1
  for _ in 0..most_crossings {
    (across, down) = @currents_in(x, y, at)
    (to_side, to_end) = (across.time_to_edge(at.x), down.time_to_edge(at.y))
    time = min(time_left, min(to_side, to_end))
    move = vec2(across.travel(time), down.travel(time))
    drift += move
    if time == time_left { break }

    time_left -= time
    (right, below) = if to_side < to_end { (across.way(), i32(0)) } else { (i32(0), down.way()) }
    (x, y, at) = (x +% right, y +% below, at + move - vec2(F32(right), F32(below)))
  }

  drift * plane.cell_size
}

// The flow along one axis of a cell, in cells and steps. Its speed rises by `gain` for each cell
// that it goes, whatever the flow along the other axis does.
data Current { speed: F32, gain: F32 }

// The currents across and down, at a place in a cell.
fn Flow.currents_in(self, x: i32, y: i32, at: Vec2) -> (Current, Current) {
  (top_left, top_right) = (@stream_at(x, y), @stream_at(x +% 1, y))
  (bottom_left, bottom_right) = (@stream_at(x, y +% 1), @stream_at(x +% 1, y +% 1))
  gain = (bottom_right - top_right) - (bottom_left - top_left)
  (
    Current { speed: bottom_left - top_left + gain * at.x, gain },
    Current { speed: top_left - top_right - gain * at.y, gain: -gain },
  )
}

// The stream function at the top left corner of a cell, in cells and steps. It's zero all round a
// cell of lead, which is finer than the nodes can make it.
fn Flow.stream_at(self, x: i32, y: i32) -> F32 {
  if not @is_clear.at(x, y) { return 0 }
  (left, right, top, bottom) = ((x -% 1) >> 1, x >> 1, (y -% 1) >> 1, y >> 1)
  sum = @nodes.at(left, top).stream
    + @nodes.at(right, top).stream
    + @nodes.at(left, bottom).stream
    + @nodes.at(right, bottom).stream
  sum / (4 * plane.cell_size * plane.cell_size)
}

fn Current.way(self) -> i32 {
  if @speed > 0 { 1 } else { -1 }
}

// Below this, the two formulas that follow would lose their digits, and a series takes over.
const slight: F32 = 0.01

fn Current.travel(self, time: F32) -> F32 {
  growth = @gain * time
  @speed * time * (if growth.abs() < slight { 1 + growth / 2 } else { (exp(growth) - 1) / growth })
}

// How long it takes to leave the cell from this far across it, or more than a step if it never
// does.
fn Current.time_to_edge(self, at: F32) -> F32 {
  if @speed.abs() < 1e-6 { return 2 }
  steady = max((if @speed > 0 { 1 - at } else { -at }) / @speed, 0)
  growth = @gain * steady
  if growth < -0.9999 { return 2 }
  steady * (if growth.abs() < slight { 1 - growth / 2 } else { ln(1 + growth) / growth })
}
