// The flakes as bytes, to keep between visits. Each takes five 32-bit words, after one for the
// version.
import ./chart { Across, Down, Pane, Spot }
import ./flake { Flake, Lean, Slope, full_slope }
import ./pour

const version: u32 = 1
const flake_bytes = 20
const cured_bit: u32 = 1 << 31

// What's kept comes back exactly as it was, down to each flake's place, angle and cure.
pub proof fn comes_back(flakes: [Flake], panes: [Pane]) {
  require panes.size == chart.cell_count and pour.has_every_share(flakes, panes)
  claim if encode(flakes) returns bytes {
    if decode(bytes, panes) returns found { found == some(flakes) }
  }
}

pub fn encode(flakes: [Flake]) -> List<u8> {
  claim spells(result, flakes)

  var bytes = List<u8>()
  bytes.put_le32(version)
  for flake in flakes { put_flake(edit bytes, flake) }

  bytes
}

fn put_flake(edit bytes: List<u8>, flake: Flake) {
  claim bytes.size == (old bytes).size + flake_bytes and (old bytes).is_prefix_of(bytes)
  claim decode_flake(bytes[(old bytes).size..]) == flake

  bytes.put_le32(flake.serial)
  bytes.put_le32(flake.color)
  bytes.put_le32(u32(flake.spot.x))
  bytes.put_le32(u32(flake.spot.y) | (if flake.is_cured { cured_bit } else { 0 }))
  bytes.put_le16(u16(flake.lean.x + full_slope))
  bytes.put_le16(u16(flake.lean.y + full_slope))
}

// This is none unless the bytes are a full peacock, in which each pane has its exact count.
pub fn decode(bytes: [u8], panes: [Pane]) -> List<Flake>? {
  require panes.size == chart.cell_count
  claim if result is some(flakes) {
    pour.has_every_share(flakes, panes) and spells(bytes, flakes)
  }

  claim every kept: List<Flake> {
    if spells(bytes, kept) and pour.has_every_share(kept, panes) { result == kept }
  }

  if bytes.le32(0) != version or bytes.size != 4 + pour.flake_count * flake_bytes { return none }
  var flakes = List<Flake>()
  for k in 0..pour.flake_count {
    invariant flakes.size == k and every j in 0..k { flake_at(bytes, j) == flakes[j] }

    flakes.push(try flake_at(bytes, k))
  }

  if pour.are_shared_out(flakes, panes) { flakes } else { none }
}

// The bytes hold these flakes, in order, and nothing more.
spec fn spells(bytes: [u8], flakes: [Flake]) -> Bool {
  bytes.le32(0) == version
    and bytes.size == 4 + flakes.size * flake_bytes
    and every k in 0..flakes.size { flake_at(bytes, k) == flakes[k] }
}

fn flake_at(bytes: [u8], k: Size) -> Flake? {
  claim never panics

  at = 4 + k * flake_bytes
  if at + flake_bytes > bytes.size { return none }
  decode_flake(bytes[at..at + flake_bytes])
}

fn decode_flake(bytes: [u8]) -> Flake? {
  (x, y_and_cure) = (try bytes.le32(8), try bytes.le32(12))
  Flake {
    serial: try bytes.le32(0),
    color: try bytes.le32(4),
    spot: Spot { x: try Across.of(x), y: try Down.of(y_and_cure & ~cured_bit) },
    lean: Lean { x: try decode_slope(bytes, 16), y: try decode_slope(bytes, 18) },
    is_cured: (y_and_cure & cured_bit) != 0,
  }
}

fn decode_slope(bytes: [u8], at: Int) -> Slope? { Slope.of(i32(try bytes.le16(at)) - full_slope) }
