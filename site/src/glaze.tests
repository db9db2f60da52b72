import ./chart { Spot }
import ./flake { Lean }

// Pane 1 is the first ten columns and pane 2 is the rest, with one column of lead between them.
fn two_panes() -> List<Pane> {
  List.filled_by(chart.cell_count, cell => match cell % chart.columns {
    0..=9 => 1
    10 => chart.no_pane
    else => 2
  })
}

const resting = Flake {
  serial: 7,
  color: 9,
  spot: Spot { x: 2000, y: 500 },
  lean: Lean { x: 0, y: 0 },
}

const tipped = Lean { x: 300, y: -1500 }

fn after_pushes(flake: Flake, pushes: [Push]) -> Flake {
  var glaze = Glaze.new(two_panes(), [flake])
  for push in pushes { glaze.push(gpu.Buffer.of([push])) }
  glaze.flakes.items()[0]
}

test "a flake goes where it's pushed within its pane" {
  push = Push { spot: Spot { x: 2559, y: 900 }, lean: tipped }
  expect after_pushes(resting, [push]) == Flake { ..resting, spot: push.spot, lean: tipped }
}

test "a flake that's pushed into the lead, or over it, slides along it" (x: u16) {
  push = Push { spot: Spot { x: 2560 + i32(x), y: 900 }, lean: tipped }
  expect after_pushes(resting, [push]).spot == Spot { x: 2000, y: 900 }
}

test "a cured flake ignores every later push, and stays cured when it's no longer lit" (
  pushes: List<Push>,
) {
  var glaze = Glaze.new(two_panes(), [resting])
  glaze.push(gpu.Buffer.of([Push { spot: resting.spot, lean: tipped }]))
  for is_lit in [true, false] { glaze.cure(gpu.Buffer.of([is_lit])) }
  for push in pushes { glaze.push(gpu.Buffer.of([push])) }
  expect glaze.flakes.items()[0] == Flake { ..resting, lean: tipped, is_cured: true }
}
