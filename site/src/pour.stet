// Filling the panes with fresh glaze.
import random
import shading { Vec2 }
import ./chance
import ./chart { Pane, Spot }
import ./colors
import ./flake { Flake }
import ./leaning
import ./patterns { Pattern }
import ./peacock
import ./plane

pub const flake_count = 100_000

// The flakes are spread evenly through the panes. They're in no order, since later ones are drawn
// over earlier ones, and rows of them would look like roof tiles.
pub fn flakes(panes: [Pane], pattern: Pattern) -> List<Flake> {
  claim result.size == flake_count

  var cells = List<Int>()
  for cell, pane in panes {
    if pane != chart.no_pane { cells.push(cell) }
  }

  var poured = List.filled_by(flake_count, k => {
    new_flake(u32(k), cells[k * cells.size / flake_count], pattern)
  })

  var shuffler = random.new(1)
  shuffler.shuffle(edit poured)
  poured
}

fn new_flake(serial: u32, cell: Int, pattern: Pattern) -> Flake {
  spot = Spot {
    x: somewhere_in(cell % chart.columns, chance.share(serial, 1)),
    y: somewhere_in(cell / chart.columns, chance.share(serial, 2)),
  }

  point = plane.point_of(spot)
  place = peacock.place_at(point)
  color = colors.at(place, point) * (0.7 + chance.share(serial, 3) * 0.3)
  lean = leaning.lean_of(pattern.slope_at(place, point) + waywardness(serial))
  Flake { serial, color: color.opaque().to_packed(), spot, lean }
}

fn somewhere_in(column_or_row: Int, share: F32) -> i32 {
  step = (share * chart.steps_per_cell).to_int_clamped(0, chart.steps_per_cell - 1)
  i32(column_or_row * chart.steps_per_cell + step)
}

// No flake settles at quite the slope of its neighbors, and a few are far out. That's what makes
// the glaze glitter.
pub fn waywardness(serial: u32) -> Vec2 {
  chance.offset(serial, 4) * (0.06 + chance.share(serial, 5).powi(12) * 0.45)
}
