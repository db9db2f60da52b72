// Quirks that belong to one flake, and are the same each time they're asked for. These use 32 bits
// alone, which is quick on a GPU.
import shading { Vec2, vec2 }

// What a chance decides. Each topic has a `salt` of its own, so that their chances are unrelated.
// Changing one would change how every peacock is poured or drawn.
pub table Topic   | salt: u32 {
  place_across    | 1
  place_down      | 2
  shade           | 3
  stray_heading   | 4
  stray_amount    | 5
  flake_size      | 6
  star_size       | 7
  polish          | 8
  second_color    | 9
  backing_scatter | 10
}

expect Set.of(Topic.all.map(topic => topic.salt)).size == Topic.all.size

// A number from 0 to 1. This and `offset` are inline, so that a shader never looks up a salt.
pub inline fn share(serial: u32, topic: Topic) -> F32 { scrambled(serial, topic.salt) }

// An offset of up to 1 each way.
pub inline fn offset(serial: u32, topic: Topic) -> Vec2 {
  vec2(share(serial, topic), share(~serial, topic)) * 2 - 1
}

fn scrambled(serial: u32, salt: u32) -> F32 {
  var bits = serial *% 0x9e37_79b1 +% salt *% 0x85eb_ca6b
  bits = (bits ^ (bits >> 16)) *% 0x7feb_352d
  bits = (bits ^ (bits >> 15)) *% 0x846c_a68b
  F32((bits ^ (bits >> 16)) >> 8) / 16_777_216
}

test "shares are spread evenly" {
  low = List.filled_by(10_000, serial => share(u32(serial), :shade)).count(it => it < 0.25)
  expect 2400 < low < 2600
}
