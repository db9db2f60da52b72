// How the glaze flows. It's kept as a stream function, whose contours are the lines that the glaze
// runs along. Such a flow can't bunch the flakes up or leave holes. The function is held at zero in
// the lead and wherever it's been cured, so the glaze turns back there and circles inside its pane.
import gpu
import graphics { Grid }
import math { tau }
import shading { Vec2, floor, mix, sin, smoothstep, vec2 }
import ./chart { Pane }
import ./flake { Flake }
import ./plane
import ./touch { Touch, tooth_spacing }

// Each cell of the flow covers four of the chart's.
const columns = chart.columns / 2
const rows = chart.rows / 2
const cell_size = plane.chart_size.x / columns

// The glaze is slowed within this many cells of anything solid.
const shore_width = 3

// The glaze is thick, so it follows a comb at a share of its speed, and only up to a limit. Speeds
// are in the plane's units for each step.
const drag: F32 = 0.13
const top_speed: F32 = 0.0014

// `room` counts the cells to the nearest solid one, up to `shore_width`.
data Cell { stream: F32 = 0, room: F32, pane: Pane }

// Each step works out the new cells from the old, so the two grids take turns.
pub type Flow { cells: Grid<Cell>, spare: Grid<Cell> }

pub fn Flow.new(panes: [Pane], flakes: [Flake]) -> Flow {
  require panes.size == chart.cell_count

  var cells = List.filled_by(columns * rows, k => new_cell(panes, k % columns, k / columns))
  for flake in flakes {
    if flake.is_cured { harden_around(edit cells, plane.point_of(flake.spot)) }
  }

  var grid = Grid.filled(columns, rows, cells[0])
  grid.cells = gpu.Buffer.of(cells)
  var flow = Flow { cells: grid, spare: grid }

  // Each step carries `room` one cell further from what's solid.
  for _ in 0..shore_width { flow.step(none, 0) }
  flow
}

// Some cells have no flake of their own, so this takes the nearest four, and leaves no holes.
fn harden_around(edit cells: [Cell], point: Vec2) {
  (x, y, _) = square_around(point)
  for cell in [y * columns + x, (y + 1) * columns + x] {
    (cells[cell].room, cells[cell + 1].room) = (0, 0)
  }
}

fn new_cell(panes: [Pane], x: Int, y: Int) -> Cell {
  corner = y * 2 * chart.columns + x * 2
  covered = [corner, corner + 1, corner + chart.columns, corner + chart.columns + 1]
  is_solid = covered.any(cell => panes[cell] == chart.no_pane)
  Cell { room: if is_solid { 0 } else { shore_width }, pane: panes[corner] }
}

// The flow spreads into the glaze around it, and only the share `kept` of it goes on.
pub fn Flow.step(edit self, touch: Touch?, kept: F32) {
  @spare.update((x, y, edit cell) => {
    cell = spread(@cells, x, y, kept)
    if touch is some(seen) { cell.feel(seen, center_of(x, y)) }
  })

  swap(edit @cells, edit @spare)
}

fn center_of(x: Int, y: Int) -> Vec2 {
  plane.chart_corner + (vec2(F32(x), F32(y)) + 0.5) * cell_size
}

fn spread(cells: Grid<Cell>, x: Int, y: Int, kept: F32) -> Cell {
  here = cells.at(x, y)
  (left, right) = (cells.at(x -% 1, y), cells.at(x +% 1, y))
  (above, below) = (cells.at(x, y -% 1), cells.at(x, y +% 1))
  around = (left.stream + right.stream + above.stream + below.stream) / 4
  room = min(here.room, min(min(left.room, right.room), min(above.room, below.room)) + 1)
  Cell { ..here, stream: if room == 0 { 0 } else { mix(here.stream, around, 0.5) * kept }, room }
}

fn Cell.feel(edit self, touch: Touch, point: Vec2) {
  grip = touch.grip(point, @pane)
  match touch.tool {
    :comb =>
      @stream = mix(@stream, wake(touch, point) * smoothstep(0, shore_width, @room), grip * 0.5)
    :magnet | :fill => {}
    :lamp => if touch.cures(point, @pane) { (@stream, @room) = (0, 0) }
  }
}

// A stream function that rises evenly across the comb is a flow along with it. The ripple makes
// that faster at each tooth.
fn wake(touch: Touch, point: Vec2) -> F32 {
  speed = min((touch.to - touch.from).length() * drag, top_speed)
  (sideways, pitch) = (touch.sideways(point), tooth_spacing / tau)
  (sideways + sin(sideways / pitch) * pitch * 0.7) * speed
}

// How far the glaze carries a point in one step. Taking the velocity from halfway along keeps a
// flake from spiraling out of an eddy.
pub fn Flow.drift(self, point: Vec2) -> Vec2 { @velocity(point + @velocity(point) / 2) }

// The top left of the four cells whose centers surround a point, and where it is between them.
fn square_around(point: Vec2) -> (Size, Size, Vec2) {
  position = (point - plane.chart_corner) / cell_size - 0.5
  corner = position.map(floor)
  (corner.x.to_int_clamped(0, columns - 2), corner.y.to_int_clamped(0, rows - 2), position - corner)
}

fn Flow.velocity(self, point: Vec2) -> Vec2 {
  (x, y, share) = square_around(point)
  (top_left, top_right) = (@cells.at(x, y).stream, @cells.at(x + 1, y).stream)
  (bottom_left, bottom_right) = (@cells.at(x, y + 1).stream, @cells.at(x + 1, y + 1).stream)
  rise_across = mix(top_right - top_left, bottom_right - bottom_left, share.y)
  rise_down = mix(bottom_left - top_left, bottom_right - top_right, share.x)
  vec2(rise_down, -rise_across) / cell_size
}
