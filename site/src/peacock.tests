test "each part of the peacock is where it belongs" {
  expect place_at(vec2(0, -0.86)).part == :pupil
  expect place_at(vec2(0, -0.92)).part == :eye
  expect place_at(vec2(0, -0.97)).part == :vane
  expect place_at(vec2(0, 0.15)).part == :body
  expect place_at(vec2(-0.16, 0.2)).part == :wing
  expect place_at(vec2(0.2, 0)).part == :scale
  expect place_at(vec2(0.9, -0.9)).part == :outside
}

test "an eye and its pupil are panes of their own, in the same piece as their feather" {
  found = [vec2(0, -0.86), vec2(0, -0.92), vec2(0, -0.97)].map(point => place_at(point).pane())
  expect Set.of(found).size == 3 and Set.of(found.map(piece_of)).size == 1
}

test "no two panes touch without lead between them, and none reaches the chart's edge" {
  cells = panes()
  for cell, pane in cells {
    if pane == chart.no_pane { continue }
    (column, row) = (cell % chart.columns, cell / chart.columns)
    expect 0 < column < chart.columns - 1 and 0 < row < chart.rows - 1
    for neighbor in [cells[cell + 1], cells[cell + chart.columns]] {
      expect neighbor == pane or neighbor == chart.no_pane
    }
  }
}

// There are 39 feathers with eyes, 14 plain ones and 10 parts of the bird.
test "the chart has every pane" {
  expect Set.of(panes().filter(pane => pane != chart.no_pane)).size == 39 * 3 + 14 + 10
}
