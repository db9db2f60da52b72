// How the glaze flows. It's kept as a stream function, whose contours are the lines that the glaze
// runs along. Such a flow can't bunch the flakes up or leave holes, so long as they follow it
// exactly and never meet the lead. The function is held at zero in the lead and wherever it's been
// cured, so the glaze turns back there and circles inside its pane.
import gpu
import graphics { Grid }
import math { tau }
import shading { Vec2, exp, floor, ln, mix, sin, smoothstep, vec2 }
import ./chart { Pane, Spot, steps_per_cell }
import ./flake { Flake }
import ./plane
import ./touch { Touch, tooth_spacing }

// Each cell of the flow covers four of the chart's.
const columns = chart.columns / 2
const rows = chart.rows / 2
const cell_size = plane.chart_size.x / columns

// The glaze is slowed within this many cells of anything solid.
const shore_width = 3

// The glaze is thick, so it follows a comb at a share of its speed, and only up to a limit. Speeds
// are in the plane's units for each step.
const drag: F32 = 0.13
const top_speed: F32 = 0.0014

// `room` counts the cells to the nearest solid one, up to `shore_width`.
data Cell { stream: F32 = 0, room: F32, pane: Pane }

// Each step works out the new cells from the old, so the two grids take turns. `is_clear` says
// whether the top left corner of each of the chart's cells is clear of the lead.
pub type Flow { cells: Grid<Cell>, spare: Grid<Cell>, is_clear: Grid<Bool> }

pub fn Flow.new(panes: [Pane], flakes: [Flake]) -> Flow {
  require panes.size == chart.cell_count

  var cells = List.filled_by(columns * rows, k => new_cell(panes, k % columns, k / columns))
  for flake in flakes {
    if flake.is_cured { harden_around(edit cells, plane.point_of(flake.spot)) }
  }

  var grid = Grid.filled(columns, rows, cells[0])
  grid.cells = gpu.Buffer.of(cells)
  var is_clear = Grid.filled(chart.columns, chart.rows, false)
  is_clear.cells = gpu.Buffer.of(List.filled_by(chart.cell_count, k => is_corner_clear(panes, k)))
  var flow = Flow { cells: grid, spare: grid, is_clear }

  // Each step carries `room` one cell further from what's solid.
  for _ in 0..shore_width { flow.step(none, 0) }
  flow
}

// Some cells have no flake of their own, so this takes the nearest four, and leaves no holes.
fn harden_around(edit cells: [Cell], point: Vec2) {
  (x, y) = square_around(point)
  for cell in [y * columns + x, (y + 1) * columns + x] {
    (cells[cell].room, cells[cell + 1].room) = (0, 0)
  }
}

// The top left of the four cells whose centers surround a point.
fn square_around(point: Vec2) -> (Size, Size) {
  corner = ((point - plane.chart_corner) / cell_size - 0.5).map(floor)
  (corner.x.to_int_clamped(0, columns - 2), corner.y.to_int_clamped(0, rows - 2))
}

fn new_cell(panes: [Pane], x: Int, y: Int) -> Cell {
  first = y * 2 * chart.columns + x * 2
  is_clear = is_corner_clear(panes, first + chart.columns + 1)
  Cell { room: if is_clear { shore_width } else { 0 }, pane: panes[first] }
}

// Whether all four cells round this one's top left corner are glass.
fn is_corner_clear(panes: [Pane], cell: Int) -> Bool {
  above = cell - chart.columns
  above > 0 and [above - 1, above, cell - 1, cell].all(it => panes[it] != chart.no_pane)
}

// The flow spreads into the glaze around it, and only the share `kept` of it goes on.
pub fn Flow.step(edit self, touch: Touch?, kept: F32) {
  @spare.update((x, y, edit cell) => {
    cell = spread(@cells, x, y, kept)
    if touch is some(seen) { cell.feel(seen, center_of(x, y)) }
  })

  swap(edit @cells, edit @spare)
}

fn center_of(x: Int, y: Int) -> Vec2 {
  plane.chart_corner + (vec2(F32(x), F32(y)) + 0.5) * cell_size
}

fn spread(cells: Grid<Cell>, x: Int, y: Int, kept: F32) -> Cell {
  here = cells.at(x, y)
  (left, right) = (cells.at(x -% 1, y), cells.at(x +% 1, y))
  (above, below) = (cells.at(x, y -% 1), cells.at(x, y +% 1))
  around = (left.stream + right.stream + above.stream + below.stream) / 4
  room = min(here.room, min(min(left.room, right.room), min(above.room, below.room)) + 1)
  Cell { ..here, stream: if room == 0 { 0 } else { mix(here.stream, around, 0.5) * kept }, room }
}

fn Cell.feel(edit self, touch: Touch, point: Vec2) {
  grip = touch.grip(point, @pane)
  match touch.tool {
    :comb =>
      @stream = mix(@stream, wake(touch, point) * smoothstep(0, shore_width, @room), grip * 0.5)
    :magnet | :fill => {}
    :lamp => if touch.cures(point, @pane) { (@stream, @room) = (0, 0) }
  }
}

// A stream function that rises evenly across the comb is a flow along with it. The ripple makes
// that faster at each tooth.
fn wake(touch: Touch, point: Vec2) -> F32 {
  speed = min((touch.to - touch.from).length() * drag, top_speed)
  (sideways, pitch) = (touch.sideways(point), tooth_spacing / tau)
  (sideways + sin(sideways / pitch) * pitch * 0.7) * speed
}

// ## Carrying a flake

// This is more cells than the fastest glaze crosses in a step. A flake only runs out of them when
// it's spinning round the very middle of an eddy.
const most_crossings = 32

// How far the glaze carries a flake in one step. It's followed through each of the chart's cells
// in turn, since a straight step would cut across the contours wherever they bend.
pub fn Flow.drift(self, spot: Spot) -> Vec2 {
  var x: i32 = spot.x / steps_per_cell, y: i32 = spot.y / steps_per_cell
  var at = (vec2(F32(spot.x % steps_per_cell), F32(spot.y % steps_per_cell)) + 0.5) / steps_per_cell
  var drift = Vec2.zero(), time_left: F32 = 1
  for _ in 0..most_crossings {
    (across, down) = @currents_in(x, y, at)
    (to_side, to_end) = (across.time_to_edge(at.x), down.time_to_edge(at.y))
    time = min(time_left, min(to_side, to_end))
    move = vec2(across.travel(time), down.travel(time))
    drift += move
    if time == time_left { break }

    time_left -= time
    (right, below) = if to_side < to_end { (across.way(), i32(0)) } else { (i32(0), down.way()) }
    (x, y, at) = (x +% right, y +% below, at + move - vec2(F32(right), F32(below)))
  }

  drift * plane.cell_size
}

// The flow along one axis of a cell of the chart, in cells and steps. Its speed rises by `gain` for
// each cell that it goes, whatever the flow along the other axis does.
data Current { speed: F32, gain: F32 }

// The currents across and down, at a place in a cell.
fn Flow.currents_in(self, x: i32, y: i32, at: Vec2) -> (Current, Current) {
  (top_left, top_right) = (@stream_at(x, y), @stream_at(x +% 1, y))
  (bottom_left, bottom_right) = (@stream_at(x, y +% 1), @stream_at(x +% 1, y +% 1))
  gain = (bottom_right - top_right) - (bottom_left - top_left)
  (
    Current { speed: bottom_left - top_left + gain * at.x, gain },
    Current { speed: top_left - top_right - gain * at.y, gain: -gain },
  )
}

// The stream function at the top left corner of one of the chart's cells, in those cells' units.
// It's zero all round a cell of lead, which is finer than the flow's own cells can make it.
fn Flow.stream_at(self, x: i32, y: i32) -> F32 {
  if not @is_clear.at(x, y) { return 0 }
  (left, right, top, bottom) = ((x -% 1) >> 1, x >> 1, (y -% 1) >> 1, y >> 1)
  sum = @cells.at(left, top).stream
    + @cells.at(right, top).stream
    + @cells.at(left, bottom).stream
    + @cells.at(right, bottom).stream
  sum / (4 * plane.cell_size * plane.cell_size)
}

fn Current.way(self) -> i32 {
  if @speed > 0 { 1 } else { -1 }
}

// Below this, the two formulas that follow would lose their digits, and a series takes over.
const slight: F32 = 0.01

fn Current.travel(self, time: F32) -> F32 {
  growth = @gain * time
  @speed * time * (if growth.abs() < slight { 1 + growth / 2 } else { (exp(growth) - 1) / growth })
}

// How long it takes to leave the cell from this far across it, or more than a step if it never
// does.
fn Current.time_to_edge(self, at: F32) -> F32 {
  if @speed.abs() < 1e-6 { return 2 }
  steady = max((if @speed > 0 { 1 - at } else { -at }) / @speed, 0)
  growth = @gain * steady
  if growth < -0.9999 { return 2 }
  steady * (if growth.abs() < slight { 1 - growth / 2 } else { ln(1 + growth) / growth })
}
