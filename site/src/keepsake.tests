import codec
import shading { vec2 }
import ./peacock
import ./places { breast }
import ./plane

test "any flake comes back exactly as it was" (flake: Flake) {
  expect flake_at(encode([flake]), 0) == flake
}

test "a whole peacock comes back, and a damaged one is refused" {
  panes = peacock.panes()
  flakes = pour.flakes(panes, :spiral)
  bytes = encode(flakes)
  expect decode(bytes, panes) == flakes
  expect decode(bytes[..bytes.size - flake_bytes], panes) is none
  expect decode([], panes) is none

  stray = Flake { ..flakes[0], spot: Spot { x: 0, y: 0 } }
  expect decode(encode([stray] + flakes[1..]), panes) is none
}

test "a copy with all of its flakes in one pane is refused" {
  panes = peacock.panes()
  spot = plane.spot_of(breast)
  heaped = pour.flakes(panes, :spiral).map(flake => Flake { ..flake, spot })
  expect decode(encode(heaped), panes) is none
}

test "a copy is refused if one flake has crossed the lead, even within its own feather" {
  panes = peacock.panes()
  var flakes = pour.flakes(panes, :spiral)

  // These are either side of a stalk of the crest.
  (here, there) = (plane.spot_of(vec2(0.012, -0.425)), plane.spot_of(vec2(-0.022, -0.42)))
  (home, other) = (chart.pane_at(panes, here), chart.pane_at(panes, there))
  expect home != other and peacock.outline_of(home) == peacock.outline_of(other)

  k = flakes.find_where(flake => chart.pane_at(panes, flake.spot) == home) else panic("it's empty")
  flakes[k].spot = here
  expect decode(encode(flakes), panes) == flakes
  flakes[k].spot = there
  expect decode(encode(flakes), panes) is none
}

// The proofs would let the layout or the chart change, and then no kept peacock could be read.
test "a flake's bytes are the same as in the peacocks that people have kept" {
  (spot, lean) = (Spot { x: 0x1_0203, y: 0x405 }, Lean { x: -4096, y: 1 })
  flake = Flake { serial: 7, color: 0xaabb_ccdd, spot, lean, is_cured: true }
  expect codec.hex(encode([flake])) == "0100000007000000ddccbbaa030201000504008000000110"
}

test "the glass and its shares are the same as in the peacocks that people have kept" {
  panes = peacock.panes()
  var digest: u32 = 0
  for pane in panes { digest = digest *% 31 +% peacock.outline_of(pane) }
  for flake in pour.flakes(panes, :display) { digest +%= u32(flake.spot.cell()) }
  expect digest == 224_368_756
}
