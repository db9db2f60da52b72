import ./mirror

test "every outline gets its share of the flakes, and none lands in the lead" {
  panes = peacock.panes()
  outlines = panes.map(peacock.outline_of)
  var counts = Map<u32, Int>(), areas = Map<u32, Int>()
  for flake in flakes(panes, :display) { counts.get_or_insert(outlines[flake.spot.cell()], 0) += 1 }

  for outline in outlines.filter(it => it != chart.no_pane) { areas.get_or_insert(outline, 0) += 1 }

  expect not counts.has(chart.no_pane) and counts.size == areas.size
  whole_area = areas.values().sum()
  for outline, area in areas {
    fair = area * flake_count / whole_area
    expect fair * 3 / 4 <= (counts.get(outline) else 0) <= fair * 5 / 4
  }
}

// Some panes are a single cell, so their share can't be within a quarter of their area's.
test "every cell of glass gets a flake or two, so that no pane is empty" {
  panes = peacock.panes()
  var counts = List.filled(panes.size, 0)
  for flake in flakes(panes, :display) { counts[flake.spot.cell()] += 1 }
  for cell, count in counts {
    expect if panes[cell] == chart.no_pane { count == 0 } else { count is 1 | 2 }
  }
}

test "a combed pattern has something to show at every hour" {
  poured = flakes(peacock.panes(), each(Pattern.display, Pattern.ripple, Pattern.spiral))
  for hour in 0..24 {
    light = leaning.lean_of(leaning.toward(F32(hour * 15).to_radians()))
    expect 12_000 < poured.count(flake => mirror.flash(flake.lean, light) > 0) < 35_000
  }
}
