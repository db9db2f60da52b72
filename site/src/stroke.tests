test "a flick reaches its end, and a masked one keeps to the first feather that it meets" {
  var stroke = Stroke(Kit { is_masked: true }, vec2(0, -1.1)), touches = List<Touch>()
  stroke.aim_at(vec2(0, -0.4))
  stroke.lift()
  while not stroke.is_over() { touches.push(stroke.advance()) }

  expect stroke.at.y.is_near(-0.4, 0.002) and stroke.heading().y > 0.9
  expect touches.last()?.only_piece == peacock.place_at(vec2(0, -0.86)).piece
}

fn last_touch(from: Vec2, to: Vec2) -> Touch {
  var stroke = Stroke(Kit { is_masked: true }, from)
  stroke.aim_at(to)
  stroke.lift()
  loop {
    touch = stroke.advance()
    if stroke.is_over() { return touch }
  }
}

test "a masked flick that's past the top feather in one step still keeps to it" {
  top_feather = peacock.place_at(vec2(0, -0.86)).piece
  expect last_touch(vec2(0, -1.1), vec2(0.3, 0.4)).only_piece == top_feather
}
