import ./mirror

test "every pane gets its share of the flakes, and none lands in the lead" {
  panes = peacock.panes()
  var counts = Map<Pane, Int>(), areas = Map<Pane, Int>()
  for flake in flakes(panes, :display) {
    counts.get_or_insert(chart.pane_at(panes, flake.spot), 0) += 1
  }

  for pane in panes.filter(pane => pane != chart.no_pane) { areas.get_or_insert(pane, 0) += 1 }

  expect not counts.has(chart.no_pane) and counts.size == areas.size
  whole_area = areas.values().sum()
  for pane, area in areas {
    fair = area * flake_count / whole_area
    expect fair * 3 / 4 <= (counts.get(pane) else 0) <= fair * 5 / 4
  }
}

test "a combed pattern has something to show at every hour" {
  poured = flakes(peacock.panes(), each(Pattern.display, Pattern.ripple, Pattern.spiral))
  for hour in 0..24 {
    light = leaning.lean_of(leaning.toward(F32(hour * 15).to_radians()))
    expect 12_000 < poured.count(flake => mirror.flash(flake.lean, light) > 0) < 35_000
  }
}
