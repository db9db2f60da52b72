import ./hand { Anywhere, CombSize, Minute, point_of }
import ./places { breast, top_pupil, wall }
import ./sky

test "a flick reaches its end, and a masked one keeps to the first feather that it meets" {
  var stroke = Stroke(Kit { is_masked: true }, vec2(0, -1.1)), touches = List<Touch>()
  stroke.aim_at(vec2(0, -0.4))
  stroke.lift()
  while not stroke.is_over() { touches.push(stroke.advance()) }

  expect stroke.at.y.is_near(-0.4, 0.002) and stroke.heading().y > 0.9
  expect touches.last()?.only_piece == peacock.place_at(top_pupil).piece
}

fn last_touch(from: Vec2, to: Vec2) -> Touch {
  var stroke = Stroke(Kit { is_masked: true }, from)
  stroke.aim_at(to)
  stroke.lift()
  loop {
    touch = stroke.advance()
    if stroke.is_over() { return touch }
  }
}

test "a masked flick that's past the top feather in one step still keeps to it" {
  top_feather = peacock.place_at(top_pupil).piece
  expect last_touch(vec2(0, -1.1), vec2(0.3, 0.4)).only_piece == top_feather
}

// A line that gets no further than this from the middle of a lead has only grazed a feather.
const graze: F32 = 0.008

test "a masked stroke from the sky crosses no other feather before its own" (
  way: Minute,
  across: i8,
  down: i8,
) {
  from = plane.heading(sky.bearing_at(way)) * 1.1
  to = vec2(F32(across), F32(down)) / 128
  mask = last_touch(from, to).only_piece else panic("it's masked")
  on_peacock = List
    .filled_by(4001, k => peacock.place_at(from.mix(to, F32(k) / 4000)))
    .filter(place => place.piece != peacock.no_piece)
  met_at = on_peacock.find_where(place => place.piece == mask) else on_peacock.size
  expect on_peacock[..met_at].all(place => place.depth < graze)
}

// The place that's passed on the way is just as far to one side as the tool may miss it by.
test "a stroke ends, even if it only just passes a place" (size: CombSize, x: i8, y: i8) {
  kit = Kit { tool: :lamp, size: F32(size) / 10 }
  end = vec2(F32(x), F32(y)) / 128
  var stroke = Stroke(kit, end - vec2(0.5, 0))
  for point in [end + vec2(kit.radius() * leeway, 0), end] { stroke.aim_at(point) }
  stroke.lift()
  for _ in 0..60 { _ = stroke.advance() }
  expect stroke.is_over()
}

// ## Fill

fn marked_by(kit: Kit, points: [Vec2]) -> List<u32> {
  var stroke = Stroke(Kit { ..kit, tool: :fill }, points[0])
  for point in points[1..] { stroke.aim_at(point) }
  stroke.lift()
  fill = stroke.fill() else return []
  List.filled_by(peacock.outline_limit, k => u32(k)).filter(outline => fill.marks.has(outline))
}

test "Fill marks all the glass that its tip crosses in one move, and no more, at any size" (
  start: Anywhere,
  across: i8,
  down: i8,
  size: CombSize,
  is_masked: Bool,
) {
  set_time_limit(5m)
  (from, to) = (point_of(start), vec2(F32(across), F32(down)) / 100)
  marked = marked_by(Kit { size: F32(size) / 10, is_masked }, [from, to])
  first = peacock.place_at(from)
  if first.outline() == chart.no_pane {
    expect marked == []
    return
  }

  crossed = List
    .filled_by(20_001, k => peacock.place_at(from.mix(to, F32(k) / 20_000)))
    .filter(place => place.part != :outside and (not is_masked or place.piece == first.piece))
  for place in crossed {
    if min(place.depth, place.to_wire) > peacock.lead_reach { expect marked.has(place.outline()) }
  }

  // A look may fall between two of these, just under the lead.
  met = Set.of(crossed.map(place => Place { ..place, depth: 1, to_wire: 1 }.outline()))
  expect marked.all(outline => met.has(outline))
}

test "a press of Fill on the sky, the wall or the lead marks nothing, wherever it goes" {
  from = each(vec2(0.11, -1.125), wall, vec2(0.122, 0.15))
  expect marked_by(Kit { marks_alike: each(false, true) }, [from, breast]) == []
}

test "with All alike, each pane marks all of its own kind, unless there's a mask" {
  set_time_limit(2m)
  var place_of = Map<u32, (Vec2, peacock.Part)>()
  for cell, pane in peacock.panes() {
    if pane == chart.no_pane or place_of.has(peacock.outline_of(pane)) { continue }
    point = peacock.cell_center(cell)
    place_of[peacock.outline_of(pane)] = (point, peacock.place_at(point).part)
  }

  expect place_of.size == 141
  for outline, (point, part) in place_of {
    alike = place_of.keys().filter(other => place_of.get(other)?.1 == part).sorted()
    expect marked_by(Kit { marks_alike: true }, [point]) == alike
    expect marked_by(Kit { marks_alike: true, is_masked: true }, [point]) == [outline]
    expect marked_by(Kit {}, [point]) == [outline]
  }
}

test "with All alike, a drag marks every pane of each kind that it crosses" {
  expect marked_by(Kit { marks_alike: true }, [top_pupil, vec2(0, -0.92)]).size == 39 * 2
}
