import ./peacock

test "any flake comes back exactly as it was" (flake: Flake) {
  expect decode_flake(encode([flake]), 4) == flake
}

test "a whole peacock comes back, and a damaged one is refused" {
  panes = peacock.panes()
  flakes = pour.flakes(panes, :spiral)
  bytes = encode(flakes)
  expect decode(bytes, panes) == flakes
  expect decode(bytes[..bytes.size - flake_bytes], panes) is none
  expect decode([], panes) is none

  stray = Flake { ..flakes[0], spot: Spot { x: 0, y: 0 } }
  expect decode(encode([stray] + flakes[1..]), panes) is none
}
