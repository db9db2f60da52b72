// The lamp's touches since a copy of the flakes was taken. The copy with its trail has all that's
// cured, though it hasn't been fetched from the GPU. As text, it's a line with the copy's name and
// then a line for each touch, so that adding one is quick.
import codec
import shading { vec2 }
import ./touch { Touch }

// What's written for a touch with no mask.
const any_piece = u32.max_value()

pub type Trail { pub readonly text: Text, last: Touch? = none }

pub fn Trail.new(copy_name: Str) -> Trail { Trail { text: copy_name } }

// The trail in this text. It's empty if that followed another copy, and ends at any damage.
pub fn Trail.read(text: Str, copy_name: Str) -> Trail {
  var trail = Trail(copy_name)
  if text.cut('\n').0 != copy_name { return trail }
  for touch in touches_in(text) { _ = trail.add(touch) }
  trail
}

pub fn Trail.copy_name(self) -> Str { @text.cut('\n').0 }

pub fn Trail.is_empty(self) -> Bool { @last is none }

// Whether the other trail follows the same copy, and is this one or its beginning.
pub fn Trail.has_all_of(self, other: Trail) -> Bool {
  @copy_name() == other.copy_name() and @text.starts_with(other.text)
}

// Returns false if the lamp hasn't moved, since it then cures nothing more.
pub fn Trail.add(edit self, lamp: Touch) -> Bool {
  require lamp.tool == :lamp

  if @last == lamp { return false }
  var bytes = List<u8>()
  for number in [lamp.from.x, lamp.from.y, lamp.to.x, lamp.to.y, lamp.radius] {
    bytes.put_le32(number.bits())
  }

  bytes.put_le32(lamp.only_piece else any_piece)
  @text.add("\n{codec.base64(bytes)}")
  @last = lamp
  true
}

pub fn Trail.touches(self) -> List<Touch> {
  claim every touch in result { touch.tool == :lamp }

  touches_in(@text)
}

fn touches_in(text: Str) -> List<Touch> {
  var found = List<Touch>()
  for line in (text.cut('\n').1 else "").lines() { found.push(read_touch(line) else break) }
  found
}

fn read_touch(line: Str) -> Touch? {
  bytes = try codec.from_base64(line)
  piece = try bytes.le32(20)
  Touch {
    tool: :lamp,
    from: vec2(try number_at(bytes, 0), try number_at(bytes, 4)),
    to: vec2(try number_at(bytes, 8), try number_at(bytes, 12)),
    radius: try number_at(bytes, 16),
    only_piece: if piece == any_piece { none } else { piece },
  }
}

fn number_at(bytes: [u8], at: Size) -> F32? {
  number = F32.from_bits(try bytes.le32(at))
  if number.is_finite() { number } else { none }
}
