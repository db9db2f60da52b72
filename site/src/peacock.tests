test "each part of the peacock is where it belongs" {
  expect place_at(vec2(0, -0.86)).part == :eye
  expect place_at(vec2(0, -0.97)).part == :vane
  expect place_at(vec2(0, 0.15)).part == :body
  expect place_at(vec2(-0.16, 0.2)).part == :wing
  expect place_at(vec2(0.2, 0)).part == :scale
  expect place_at(vec2(0.9, -0.9)).part == :outside
}

test "an eye is a pane of its own, in the same piece as its feather" {
  (eye, vane) = (place_at(vec2(0, -0.86)).pane(), place_at(vec2(0, -0.97)).pane())
  expect eye != vane and piece_of(eye) == piece_of(vane)
}

test "no two panes touch without lead between them, and none reaches the chart's edge" {
  cells = panes()
  for cell, pane in cells {
    if pane == chart.no_pane { continue }
    (column, row) = (cell % chart.columns, cell / chart.columns)
    expect 0 < column < chart.columns - 1 and 0 < row < chart.rows - 1
    for neighbor in [cells[cell + 1], cells[cell + chart.columns]] {
      expect neighbor == pane or neighbor == chart.no_pane
    }
  }
}

// There are 39 feathers with eyes, 14 plain ones and 10 parts of the bird.
test "the chart has every pane" {
  expect Set.of(panes().filter(pane => pane != chart.no_pane)).size == 39 * 2 + 14 + 10
}
