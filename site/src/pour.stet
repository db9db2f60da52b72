// Filling the panes with fresh glaze.
import random
import shading { Rgb, Vec2 }
import ./chance
import ./chart { Pane, Spot }
import ./colors
import ./flake { Flake, Lean, count_in }
import ./leaning
import ./patterns { Pattern }
import ./peacock { Place }
import ./plane

pub const flake_count = 100_000

// The flakes are spread evenly through the panes. They're in no order, since later ones are drawn
// over earlier ones, and rows of them would look like roof tiles.
pub fn flakes(panes: [Pane], pattern: Pattern) -> List<Flake> {
  require panes.size == chart.cell_count
  claim has_every_share(result, panes)

  cells = homes(panes)
  var poured = List.filled_by(flake_count, k => new_flake(u32(k), cells[k], pattern))
  prove poured.map(flake => Int(flake.spot.cell())) == cells
  prove has_every_share(poured, panes)

  // Shuffling changes no count.
  spec in_order = poured
  var shuffler = random.new(1)
  shuffler.shuffle(edit poured)
  prove every pane: Pane {
    count_in(poured, panes, pane) == count_in(in_order, panes, pane)
  }

  poured
}

// Each pane has exactly as many flakes as are poured into it, and none lies in the lead.
pub spec fn has_every_share(flakes: [Flake], panes: [Pane]) -> Bool {
  flakes.size == flake_count
    and count_in(flakes, panes, chart.no_pane) == 0
    and every pane: Pane { count_in(flakes, panes, pane) == share_of(pane, panes) }
}

spec fn share_of(pane: Pane, panes: [Pane]) -> Int {
  cells_in(evenly_through(glass_in(panes)), panes, pane)
}

spec fn cells_in(cells: [Int], panes: [Pane], pane: Pane) -> Int {
  cells.count(cell => panes.get(cell) == pane)
}

spec fn glass_in(panes: [Pane]) -> [Int] {
  range_list(0, panes.size).filter(cell => panes.get(cell) != chart.no_pane)
}

spec fn evenly_through(cells: [Int]) -> [Int] {
  range_list(0, flake_count).map(k => cells.get(k * cells.size / flake_count) else 0)
}

// Whether flakes from elsewhere could be this peacock's.
pub fn are_shared_out(flakes: [Flake], panes: [Pane]) -> Bool {
  require panes.size == chart.cell_count
  claim result == has_every_share(flakes, panes)

  if flakes.size != flake_count { return false }
  var surplus = Map<Pane, Int>()
  for k, flake in flakes {
    invariant every pane: Pane {
      (surplus.get(pane) else 0) == count_in(flakes[..k], panes, pane)
    }

    surplus.get_or_insert(chart.pane_at(panes, flake.spot), 0) += 1
  }

  cells = homes(panes)
  for k, cell in cells {
    invariant every pane: Pane {
      (surplus.get(pane) else 0)
        == count_in(flakes, panes, pane) - cells_in(cells[..k], panes, pane)
    }

    surplus.get_or_insert(panes[cell], 0) -= 1
  }

  prove every pane: Pane {
    (surplus.get(pane) else 0) == count_in(flakes, panes, pane) - share_of(pane, panes)
  }

  prove share_of(chart.no_pane, panes) == 0
  surplus.all((_, count) => count == 0)
}

// The cell that each flake is poured into.
fn homes(panes: [Pane]) -> List<Int> {
  claim result == evenly_through(glass_in(panes))
  claim every cell in result { 0 <= cell < panes.size and panes[cell] != chart.no_pane }

  var cells = List<Int>()
  for cell, pane in panes {
    invariant cells == range_list(0, cell).filter(it => panes.get(it) != chart.no_pane)

    if pane != chart.no_pane { cells.push(cell) }
  }

  List.filled_by(flake_count, k => cells[k * cells.size / flake_count])
}

fn new_flake(serial: u32, cell: Int, pattern: Pattern) -> Flake {
  require 0 <= cell < chart.cell_count
  claim result.spot.cell() == cell

  spot = Spot {
    x: somewhere_in(cell % chart.columns, chance.share(serial, :place_across)),
    y: somewhere_in(cell / chart.columns, chance.share(serial, :place_down)),
  }

  point = plane.point_of(spot)
  place = peacock.place_at(point)
  color = shaded(colors.at(place, point), serial)
  Flake { serial, color, spot, lean: lean_in(pattern, place, point, serial) }
}

// Each flake has a shade of its own.
pub fn shaded(color: Rgb, serial: u32) -> u32 {
  (color * (0.7 + chance.share(serial, :shade) * 0.3)).opaque().to_packed()
}

pub fn lean_in(pattern: Pattern, place: Place, point: Vec2, serial: u32) -> Lean {
  leaning.lean_of(pattern.slope_at(place, point) + waywardness(serial))
}

fn somewhere_in(column_or_row: Int, share: F32) -> i32 {
  step = (share * chart.steps_per_cell).to_int_clamped(0, chart.steps_per_cell - 1)
  i32(column_or_row * chart.steps_per_cell + step)
}

// No flake settles at quite the slope of its neighbors, and a few are far out. That's what makes
// the glaze glitter.
pub fn waywardness(serial: u32) -> Vec2 {
  chance.offset(serial, :stray_heading)
    * (0.06 + chance.share(serial, :stray_amount).powi(12) * 0.45)
}
