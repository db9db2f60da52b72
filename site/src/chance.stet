// Quirks that belong to one flake, and are the same each time they're asked for. These use 32 bits
// alone, which is quick on a GPU.
import shading { Vec2, vec2 }

// A number from 0 to 1. Each `topic` gives an unrelated one.
pub fn share(serial: u32, topic: u32) -> F32 {
  var bits = serial *% 0x9e37_79b1 +% topic *% 0x85eb_ca6b
  bits = (bits ^ (bits >> 16)) *% 0x7feb_352d
  bits = (bits ^ (bits >> 15)) *% 0x846c_a68b
  F32((bits ^ (bits >> 16)) >> 8) / 16_777_216
}

// An offset of up to 1 each way.
pub fn offset(serial: u32, topic: u32) -> Vec2 {
  vec2(share(serial, topic), share(~serial, topic)) * 2 - 1
}

test "shares are spread evenly" {
  low = List.filled_by(10_000, serial => share(u32(serial), 3)).count(it => it < 0.25)
  expect 2400 < low < 2600
}
