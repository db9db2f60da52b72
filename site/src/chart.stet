// The chart says which pane each place in the glass belongs to. It's a grid of small square cells,
// in rows from the top, and it's all in whole numbers so that its rules can be proved.

pub const columns = 512
pub const rows = 384
pub const cell_count = columns * rows

// A flake's place is kept to a small part of a cell, so that it can creep.
pub const steps_per_cell = 256
pub const width = columns * steps_per_cell
pub const height = rows * steps_per_cell

pub type Pane = u32

// What the chart has for the lead between the panes, and for everything outside the peacock.
pub const no_pane: Pane = 0

pub type Across = i32 where 0 <= it < width
pub type Down = i32 where 0 <= it < height

// A place on the chart, in steps from its top left corner.
pub data Spot { x: Across, y: Down }

pub fn Spot.cell(self) -> Size {
  claim result < cell_count

  @y / steps_per_cell * columns + @x / steps_per_cell
}

pub fn pane_at(chart: [Pane], spot: Spot) -> Pane {
  require chart.size == cell_count

  chart[spot.cell()]
}

expect Spot { x: 255, y: 255 }.cell() == 0
expect Spot { x: 256, y: 512 }.cell() == 1025
