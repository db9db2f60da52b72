// The counts are proved of the chart, so the panes that are drawn have to be the chart's.
import test_tabs { BrowserTab, TestColor, css, wait }
import ./chart { Pane, no_pane }
import ./flake { Flake, Lean }
import ./keepsake
import ./plane
import ./pour
import ./viewer { open_window, pixel_of, show_at }

// A cell's corners are 0.003 from its center.
test "all the glass that's drawn is in a pane, and no pane crosses the middle of a lead" {
  set_time_limit(5m)
  for cell, pane in peacock.panes() {
    center = peacock.cell_center(cell)
    if gap_to_lead(peacock.place_at(center), center) > lead_reach + 0.003 { expect pane != no_pane }
    if pane == no_pane { continue }
    for corner in [vec2(-1, -1), vec2(1, -1), vec2(-1, 1), vec2(1, 1)] {
      point = center + corner * (plane.cell_size / 2)
      expect gap_to_lead(peacock.place_at(point), point) > 0.001
      expect peacock.place_at(point).piece == peacock.piece_of(pane)
    }
  }
}

// For each two panes that lie side by side, the cells at either end of the shortest way across.
fn crossings(panes: [Pane]) -> Map<(Pane, Pane), (Int, Int)> {
  var found = Map<(Pane, Pane), (Int, Int)>()
  for length in 2..=4 {
    for from, pane in panes {
      if pane == no_pane { continue }
      for step in [1, chart.columns] {
        to = from + step * length
        if panes[to] == no_pane or panes[to] == pane { continue }
        _ = found.get_or_insert((min(pane, panes[to]), max(pane, panes[to])), (from, to))
      }
    }
  }

  found
}

// Up to this many cells of each pane, spread through those that are well clear of the lead.
fn clear_cells(panes: [Pane], most: Int) -> Map<Pane, List<Int>> {
  var found = Map<Pane, List<Int>>()
  for cell, pane in panes {
    if pane == no_pane { continue }
    around = [-1, 0, 1].flat_map(row => [-1, 0, 1].map(by => cell + row * chart.columns + by))
    if around.all(it => panes[it] == pane) { found.get_or_insert(pane, []).push(cell) }
  }

  for _, edit cells in found {
    count = min(most, cells.size)
    cells = List.filled_by(count, k => cells[k * cells.size / count])
  }

  found
}

fn is_blue(pane: Pane) -> Bool { pane % 2 == 0 }

// Each pane's flakes lie flat, and are all pure blue or all pure green.
fn two_colored_peacock(panes: [Pane]) -> List<Flake> {
  pour.flakes(panes, :uncombed).map(flake => {
    color = if is_blue(chart.pane_at(panes, flake.spot)) { rgb(0, 0, 1) } else { rgb(0, 1, 0) }
    Flake { ..flake, color: color.opaque().to_packed(), lean: Lean { x: 0, y: 0 } }
  })
}

fn color_on_page(tab: BrowserTab, point: Vec2) -> TestColor {
  (x, y) = pixel_of(tab, point)
  tab.color_at(css("canvas"), x, y)
}

fn is_bronze(color: TestColor) -> Bool { color.r > color.g > color.b and color.r > 20 }

test "on the page there's lead between every two neighbors, and each pane shows its own flakes"
    with test_tabs {
  set_time_limit(15m)
  panes = peacock.panes()
  tab = open_window()
  tab.store_file("peacock", keepsake.encode(two_colored_peacock(panes)))
  tab.reload()
  tab.resize(1600, 1300)
  wait(300ms)
  show_at(tab, 12)

  between = crossings(panes)
  expect between.size == 311
  for _, (from, to) in between {
    (start, end) = (peacock.cell_center(from), peacock.cell_center(to))

    // A rim of an eye also ends where it's thinner than a cell, and so only partly under the lead.
    is_one_outline = peacock.outline_of(panes[from]) == peacock.outline_of(panes[to])
    expect [5, 4, 6, 3, 7].any(tenths => {
      color = color_on_page(tab, start.mix(end, F32(tenths) / 10))
      is_bronze(color) or (is_one_outline and color.r > color.g + 15)
    })
  }

  // The smoked glass shows between the flakes here and there, but it's far dimmer than they are.
  inside = clear_cells(panes, 6)
  expect inside.size > 115
  for pane, cells in inside {
    colors = cells.map(cell => color_on_page(tab, peacock.cell_center(cell)))
    (green, blue) = (colors.sum(it => it.g), colors.sum(it => it.b))
    expect if is_blue(pane) { blue > green } else { green > blue }
  }
}
