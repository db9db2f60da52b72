import extra/zoomable/zoom { Zoom }
import ./hand { CombSize, Minute }
import ./places { breast, leftmost_eye }
import ./sky

type Hundredths = Int where 0 <= it <= 100
type Scale = Int where 1 <= it <= 12

fn comb_at(at: Vec2) -> Cursor { Cursor { tool: :comb, at, radius: 0.085 } }

test "the arrow is at the rim, and goes round it with the clock" {
  (hour, way) = each(
    (6, vec2(-1, 0)),
    (9, vec2(-0.707, -0.707)),
    (12, vec2(0, -1)),
    (18, vec2(1, 0)),
    (0, vec2(0, 1)),
  )
  place = each(leftmost_eye, breast, vec2(0.743, -0.429))
  arrow = on_rim(comb_at(place), sky.bearing_at(hour * 60), View(720, 400)) else panic("no arrow")
  expect (arrow.heading - way).length() < 0.001
  expect plane.offset_from_line(place + way * 0.085, arrow.at - way * (arrow.length / 2), arrow.at)
      .length()
    < 0.001
}

test "the whole arrow is on the canvas, at any zoom and wherever the comb is" (
  across: Hundredths,
  down: Hundredths,
  scale: Scale,
  size: CombSize,
  minute: Minute,
) {
  (width, height) = each((1400, 800), (360, 550))
  view = View(width, height, Zoom(scale: F64(scale)))
  place = view.point_at(vec2(F32(across), F32(down)) / 100)
  cursor = Cursor { tool: :comb, at: place, radius: 0.0085 * F32(size) }
  arrow = on_rim(cursor, sky.bearing_at(minute), view) else panic("no arrow")
  expect arrow.length / view.pixel > 18
  for end in [
    arrow.heading,
    -arrow.heading,
    arrow.heading.perpendicular(),
    -arrow.heading.perpendicular(),
  ] {
    uv = view.uv_of(arrow.at + end * (arrow.length / 2))
    expect 0 < uv.x < 1 and 0 < uv.y < 1
  }

  // Away from the edges there's always room for it on the proper side.
  if 20 <= across <= 80 and 20 <= down <= 80 {
    expect (arrow.at - place).normalize_or_zero().dot(arrow.heading) > 0.99
  }
}

test "only a comb that can be seen has an arrow" {
  view = View(720, 540)
  expect on_rim(Cursor { ..comb_at(vec2(0, 0)), tool: each(:magnet, :lamp) }, 0, view) is none
  expect on_rim(comb_at(vec2(-1.33, 0)), 0, view) is not none
  expect on_rim(comb_at(vec2(-1.4, 0)), 0, view) is none
}
