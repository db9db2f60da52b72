import shading { Vec2, vec2 }
import test_tabs { BrowserTab, css, wait }
import ./places { breast, top_pupil, top_vane }
import ./plane
import ./viewer { open_with_fill, pixel_of, point_to, show, tallies, tap }

with test_tabs

data Probe { name: Str, inside: Vec2 }

const probes = [
  Probe { name: "top pupil", inside: top_pupil },
  Probe { name: "top vane", inside: top_vane },
  Probe { name: "left vane", inside: vec2(-0.255, -0.947) },
  Probe { name: "right vane", inside: vec2(0.255, -0.947) },
  Probe { name: "far pupil", inside: vec2(-0.845, 0) },
  Probe { name: "body", inside: breast },
]

// Going this way from inside a pane, the point that's half under its lead.
fn edge_from(inside: Vec2, heading: Vec2) -> Vec2 {
  var point = inside
  loop {
    place = peacock.place_at(point)
    if min(place.depth, place.to_wire) < 0.0025 { return point }
    point += heading * 0.0002
  }
}

fn is_chalk(tab: BrowserTab, point: Vec2) -> Bool {
  (x, y) = pixel_of(tab, point)
  color = tab.color_at(css("canvas"), x, y)
  150 < color.r < color.g < color.b < 235 and color.b - color.r < 25
}

// A pixel may fall beside so thin a line, so most of eight will do.
fn outlined(tab: BrowserTab) -> List<Str> {
  show(tab)
  probes
    .filter(probe => {
      edges = List.filled_by(8, k => edge_from(probe.inside, plane.heading(F32(k) * 0.785)))
      edges.count(edge => is_chalk(tab, edge)) >= 6
    })
    .map(probe => probe.name)
}

fn open_large() -> BrowserTab {
  tab = open_with_fill()
  tab.resize(1280, 900)
  tab.click("Hold the light still")
  tab
}

test "the panes that a press would mark are outlined, and then those that are marked" {
  set_time_limit(15m)
  tab = open_large()
  point_to(tab, top_pupil)
  expect outlined(tab) == ["top pupil"]
  tab.press_in("All alike", "enter")
  expect outlined(tab) == ["top pupil", "far pupil"]
  tab.press_in("All alike", "enter")

  point_to(tab, vec2(-0.22, -0.83))
  tab.pointer_down()
  point_to(tab, vec2(0.22, -0.83))
  expect outlined(tab) == ["top pupil", "top vane", "left vane", "right vane"]

  // Nothing more can be marked until the pointer is let go.
  tab.press("escape")
  point_to(tab, breast)
  expect outlined(tab) == []
  tab.pointer_up()
  expect outlined(tab) == ["body"]
  tab.press("c")
  expect outlined(tab) == []
}

test "an outline hides none of the flakes beside it, and casts no glow on them" {
  set_time_limit(15m)
  tab = open_large()

  // Flat red flakes have next to no green, and the outline has plenty.
  tab.click("Keep the combing")
  tap(tab, breast)
  point_to(tab, vec2(0, -0.1))
  expect outlined(tab) == ["body"]
  for k in 1..8 {
    heading = plane.heading(F32(k) * 0.785)
    beside = edge_from(breast, heading) - heading * 0.008
    (x, y) = pixel_of(tab, beside)
    color = tab.color_at(css("canvas"), x, y)
    expect color.r > color.g * 2 and color.g < 50
  }
}

// Fill's choices take room from the canvas, so the breast slides up from under the pointer.
test "what's outlined is what a press fills, though picking Fill has moved the glass" {
  set_time_limit(15m)
  tab = open_large()
  (x, y) = pixel_of(tab, vec2(0, 0.35))
  tab.press("c")
  tab.point_at(css("canvas"), x, y)
  tab.press("g")
  expect outlined(tab) == []
  tab.pointer_down()
  tab.pointer_up()
  wait(200ms)
  expect tallies(tab) == []
}
