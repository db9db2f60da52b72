test "each part of the peacock is where it belongs" {
  expect place_at(vec2(0, -0.86)).part == :pupil
  expect place_at(vec2(0, -0.92)).part == :eye
  expect place_at(vec2(0, -0.97)).part == :vane
  expect place_at(vec2(0, 0.15)).part == :body
  expect place_at(vec2(-0.16, 0.2)).part == :wing
  expect place_at(vec2(0.2, 0)).part == :scale
  expect place_at(vec2(0.9, -0.9)).part == :outside
}

test "an eye and its pupil are panes of their own, in the same piece as their feather" {
  found = [vec2(0, -0.86), vec2(0, -0.92), vec2(0, -0.97)].map(point => {
    chart.pane_at(panes(), plane.spot_of(point))
  })

  expect Set.of(found).size == 3 and Set.of(found.map(piece_of)).size == 1
}

test "no two panes touch without lead between them, and none reaches the chart's edge" {
  cells = panes()
  for cell, pane in cells {
    if pane == chart.no_pane { continue }
    (column, row) = (cell % chart.columns, cell / chart.columns)
    expect 0 < column < chart.columns - 1 and 0 < row < chart.rows - 1
    below = cell + chart.columns
    for neighbor in [cells[cell + 1], cells[below - 1], cells[below], cells[below + 1]] {
      expect neighbor == pane or neighbor == chart.no_pane
    }
  }
}

// There are 39 feathers with eyes, 14 plain ones and 10 parts of the bird.
test "the chart has every outline, and all the glass that's in one" {
  cells = panes()
  glass = cells.filter(pane => pane != chart.no_pane)
  expect Set.of(glass.map(outline_of)).size == 39 * 3 + 14 + 10
  for cell, pane in cells {
    expect outline_of(pane) == place_at(cell_center(cell)).outline()
  }
}

// This finds what's joined in another way than `flood` does, and without the panes' numbers. Each
// cell of glass takes the least name among its neighbors, until none changes.
fn name_joined_glass(cells: [Pane]) -> List<Int> {
  var names = List.filled_by(cells.size, cell => cell), is_settled = false
  glass = names.filter(cell => cells[cell] != chart.no_pane)
  sweep = glass + glass.reversed()
  while not is_settled {
    is_settled = true
    for cell in sweep {
      for step in [1, chart.columns - 1, chart.columns, chart.columns + 1] {
        for other in [cell - step, cell + step] {
          if cells[other] == chart.no_pane or names[other] >= names[cell] { continue }
          (names[cell], is_settled) = (names[other], false)
        }
      }
    }
  }

  names
}

// The proof of the counts goes by number, so it would let a flake hop between two panes with one.
test "each connected piece of glass has a number of its own" {
  set_time_limit(2m)
  cells = panes()
  var name_of = Map<Pane, Int>()
  for cell, name in name_joined_glass(cells) {
    if cells[cell] != chart.no_pane { expect name_of.get_or_insert(cells[cell], name) == name }
  }

  expect name_of.size == 175 and Set.of(name_of.values()).size == 175
}
