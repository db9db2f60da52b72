// The flakes as bytes, to keep between visits. Each takes five 32-bit words, after one for the
// version.
import ./chart { Across, Down, Pane, Spot }
import ./flake { Flake, Lean, Slope, full_slope }
import ./pour

const version: u32 = 1
const flake_bytes = 20
const cured_bit: u32 = 1 << 31

pub fn encode(flakes: [Flake]) -> List<u8> {
  var bytes = List<u8>()
  bytes.put_le32(version)
  for flake in flakes {
    bytes.put_le32(flake.serial)
    bytes.put_le32(flake.color)
    bytes.put_le32(u32(flake.spot.x))
    bytes.put_le32(u32(flake.spot.y) | (if flake.is_cured { cured_bit } else { 0 }))
    bytes.put_le16(u16(flake.lean.x + full_slope))
    bytes.put_le16(u16(flake.lean.y + full_slope))
  }

  bytes
}

// This is none unless the bytes are a full peacock, in which each pane has its exact count.
pub fn decode(bytes: [u8], panes: [Pane]) -> List<Flake>? {
  require panes.size == chart.cell_count
  claim if result is some(flakes) { pour.has_every_share(flakes, panes) }

  if bytes.le32(0) != version or bytes.size != 4 + pour.flake_count * flake_bytes { return none }
  var flakes = List<Flake>()
  for k in 0..pour.flake_count { flakes.push(try decode_flake(bytes, 4 + k * flake_bytes)) }
  if pour.are_shared_out(flakes, panes) { flakes } else { none }
}

fn decode_flake(bytes: [u8], at: Size) -> Flake? {
  (x, y_and_cure) = (try bytes.le32(at + 8), try bytes.le32(at + 12))
  Flake {
    serial: try bytes.le32(at),
    color: try bytes.le32(at + 4),
    spot: Spot { x: try Across.of(x), y: try Down.of(y_and_cure & ~cured_bit) },
    lean: Lean { x: try decode_slope(bytes, at + 16), y: try decode_slope(bytes, at + 18) },
    is_cured: (y_and_cure & cured_bit) != 0,
  }
}

fn decode_slope(bytes: [u8], at: Int) -> Slope? { Slope.of(i32(try bytes.le16(at)) - full_slope) }
