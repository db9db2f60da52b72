fn lamp_at(x: i32, y: i32, piece: u8?) -> Touch {
  (from, to) = (vec2(F32(x), F32(y)) / 777, vec2(F32(y), F32(x)) / -999)
  Touch { tool: :lamp, from, to, radius: 0.07, only_piece: piece.map(it => u32(it)) }
}

test "touches come back exactly, apart from repeats" (places: List<(i32, i32, u8?)>) {
  var trail = Trail("first"), made = List<Touch>()
  for (x, y, piece) in places {
    lamp = lamp_at(x, y, piece)
    expect trail.add(lamp) == (made.last() != lamp)
    if made.last() != lamp { made.push(lamp) }
  }

  expect Trail.read(trail.text, "first").touches() == made
}

test "a trail is only for its own copy, and ends where it's damaged" {
  var trail = Trail("first")
  for x in [1, 2] { _ = trail.add(lamp_at(i32(x), 5, none)) }
  for name in ["second", "firs", ""] { expect Trail.read(trail.text, name) == Trail(name) }
  expect Trail.read("", "first") == Trail("first")

  torn = trail.text.first_bytes(trail.text.size - 4)
  expect Trail.read(torn, "first").touches() == [lamp_at(1, 5, none)]
}

fn trail_of(name: Str, xs: [Bool]) -> Trail {
  var trail = Trail(name)
  for x in xs {
    _ = trail.add(lamp_at(if x { 1 } else { 2 }, 5, none))
  }

  trail
}

test "a trail has all of another only if it began with the same copy and touches" (
  ours: List<Bool>,
  theirs: List<Bool>,
) {
  (one, other) = (trail_of("first", ours), trail_of("first", theirs))
  (made, wanted) = (one.touches(), other.touches())
  expect one.has_all_of(other) == (wanted.size <= made.size and made[..wanted.size] == wanted)
  for name in ["second", "firs", ""] { expect not one.has_all_of(trail_of(name, theirs)) }
}
