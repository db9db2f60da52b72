// Fill's choices take room from the canvas. That mustn't move the glass from where the person is
// aiming, or part a tool's ring from where it works.
import random
import shading { Vec2, vec2 }
import test_tabs { BrowserTab, css, wait }
import ./hand { flakes_near, is_near }
import ./places { breast, top_pupil, view_middle }
import ./plane
import ./touch { Tool }
import ./viewer {
  cured_count, open_window, pixel_of, point_to, scale_of, show, stored_cured, tallies,
}

with test_tabs

const most_zoom = 12.0

// The light is held at dawn, when the glass is dim enough for a ring to stand out.
fn open_sized(width: Int, height: Int, tool: Str) -> BrowserTab {
  tab = open_window()
  tab.resize(width, height)
  for label in [tool, "Hold the light still"] { tab.click(label) }
  tab.type("Time of day", "270")
  wait(100ms)
  tab
}

fn middle_of(tab: BrowserTab) -> (F64, F64) { pixel_of(tab, view_middle) }

// From the whole view, zooms in and drags a place to the middle of the canvas.
fn zoom_and_center(tab: BrowserTab, place: Vec2, zoom: F64) {
  var reached = 1.0
  while reached < zoom {
    tab.click("Zoom in")
    reached *= 2.0
  }

  // The pointer can't leave the window, so it takes several drags.
  ((x, y), way) = (middle_of(tab), (view_middle - place) * F32(scale_of(tab) * zoom))
  drags = (way.length() / F32(min(x, y) - 10.0)).to_int_clamped() + 1
  tab.key_down("shift")
  for _ in 0..drags {
    tab.point_at(css("canvas"), x, y)
    tab.pointer_down()
    tab.point_at(css("canvas"), x + F64(way.x) / F64(drags), y + F64(way.y) / F64(drags))
    tab.pointer_up()
  }

  tab.key_up("shift")
}

fn click(tab: BrowserTab) {
  tab.pointer_down()
  tab.pointer_up()
  wait(300ms)
}

fn click_middle(tab: BrowserTab) {
  point_to(tab, view_middle)
  click(tab)
}

// Whether a pale ring of this radius is drawn round a pixel, wherever it's on the canvas.
fn has_ring(tab: BrowserTab, middle: (F64, F64), radius: F64) -> Bool {
  show(tab)
  box = tab.bounding_box(css("canvas"))
  var looks = 0
  for k in 0..8 {
    // At this hour the comb's arrow lies between two of these.
    heading = plane.heading(F32(k) * 0.785)
    pixels = [-1.0, 0.0, 1.0].map(out => {
      (middle.0 + F64(heading.x) * (radius + out), middle.1 + F64(heading.y) * (radius + out))
    })

    if not pixels.all(((x, y)) => 0.0 < x < box.width - 1.0 and 0.0 < y < box.height - 1.0) {
      continue
    }

    colors = pixels.map(((x, y)) => tab.color_at(css("canvas"), x, y))
    if not colors.any(color => min(color.r, min(color.g, color.b)) > 120) { return false }
    looks += 1
  }

  looks >= 2
}

test "on a phone, the pupil that's zoomed in on stays in the middle when Fill is picked and left" {
  set_time_limit(15m)
  tab = open_sized(390, 664, "Comb")
  zoom_and_center(tab, top_pupil, most_zoom)
  tab.click("Fill")
  click_middle(tab)
  expect tallies(tab) == ["426 filled, 0 cured left"]

  for label in ["Comb", "Lamp"] { tab.click(label) }
  click_middle(tab)
  expect cured_count(tab) > 800
  expect stored_cured(tab).all(flake => is_near(flake, top_pupil, 0.073))
}

test "the pupil that's zoomed in on stays in the middle when a phone is turned sideways" {
  set_time_limit(15m)
  tab = open_sized(390, 664, "Comb")
  zoom_and_center(tab, top_pupil, most_zoom)
  tab.resize(844, 390)
  tab.click("Fill")
  click_middle(tab)
  expect tallies(tab) == ["426 filled, 0 cured left"]
}

test "going from Fill to Lamp with the mouse still, a click cures what's inside the ring" {
  set_time_limit(15m)
  tab = open_sized(1280, 720, "Fill")
  (x, y) = pixel_of(tab, breast)
  point_to(tab, breast)
  click(tab)
  tab.press("l")
  expect has_ring(tab, (x, y), 0.07 * scale_of(tab))
  click(tab)
  under_mouse = vec2(0, F32((y - pixel_of(tab, vec2(0, 0)).1) / scale_of(tab)))
  expect cured_count(tab) > 1000
  expect stored_cured(tab).all(flake => is_near(flake, under_mouse, 0.072))
}

test "going from Fill to Lamp with the keys at the canvas's edge, Space cures what's inside the ring" {
  set_time_limit(15m)
  tab = open_sized(1280, 720, "Fill")
  while tab.is_enabled("Zoom in") { tab.click("Zoom in") }
  tab.focus(css("canvas"))
  tab.key_down("left")
  wait(14s)
  tab.key_up("left")
  tab.press("l")
  edge = (0.5, middle_of(tab).1)
  expect has_ring(tab, edge, 0.07 * most_zoom * scale_of(tab))
  tab.press("space")
  wait(300ms)
  cured = cured_count(tab)

  // A click in the ring's middle finds next to nothing left to cure.
  tab.point_at(css("canvas"), edge.0, edge.1)
  click(tab)
  expect cured > 500 and cured_count(tab) - cured < 10
}

fn mean_of(points: [Vec2]) -> Vec2 {
  vec2(points.sum(point => point.x), points.sum(point => point.y)) / F32(points.size)
}

test "at any zoom, on any screen, the middle stays on the same place as Fill is picked or left" {
  set_time_limit(15m)
  (width, height) = each((390, 664), (844, 390), (1280, 720))
  tab = open_sized(width, height, "Lamp")
  tab.type("Tool size", "0.3")
  var rng = random.new(width), pupils = List<Vec2>()
  for is_picked in [true, false, true, false] {
    // The outer feathers are 15 degrees apart, and each round takes one from its own three.
    degrees = (pupils.size * 3 + rng.below(3) - 6) * 15
    pupil = plane.heading(F32(degrees).to_radians()) * 0.845
    tab.click(if is_picked { "Lamp" } else { "Fill" })
    zoom_and_center(tab, pupil, [4.0, 8.0, most_zoom][rng.below(3)])
    if is_picked {
      tab.click("Fill")
      click_middle(tab)
      expect (degrees, tallies(tab)[0].starts_with("4")) == (degrees, true)
    }

    tab.click("Lamp")
    click_middle(tab)
    tab.click("Show all")
    pupils.push(pupil)
  }

  cured = stored_cured(tab)
  for pupil in pupils {
    spot = flakes_near(cured, pupil, 0.1).map(flake => plane.point_of(flake.spot))
    expect spot.size > 50 and (mean_of(spot) - pupil).length() < 0.005
  }
}

// What can move the glass, or the canvas, under a mouse that's still.
type Upset = leaving_fill | zoom_button | resize | canvas_grows | view_drag

test "whatever moves the glass under a still mouse, each tool's ring is round the mouse" {
  set_time_limit(15m)
  tab = open_sized(720, 480, "Comb")
  for tool in [Tool.comb, :magnet, :lamp] {
    key = tool.name.first_bytes(1)
    tab.press(key)

    // The last of Fill's choices cover this much of the canvas, and the pool is dark.
    foot = tab.bounding_box(css("canvas")).height - 10.0
    for upset in Upset.all {
      (x, y) = if upset == :canvas_grows { (200.0, foot) } else { (200.0, 280.0) }
      if upset is :leaving_fill | :canvas_grows { tab.press("g") }
      tab.point_at(css("main"), x, y)
      wait(100ms)
      match upset {
        :leaving_fill | :canvas_grows => tab.press(key)
        :zoom_button => tab.press_in("Zoom in", "enter")
        :resize => tab.resize(600, 480)
        :view_drag => {
          tab.key_down("shift")
          click(tab)
          tab.key_up("shift")
        }
      }

      radius = F64(tool.reach) * scale_of(tab) * (if upset == :zoom_button { 2.0 } else { 1.0 })
      expect (tool, upset, has_ring(tab, (x, y), radius)) == (tool, upset, true)
      if upset == :zoom_button { tab.click("Show all") }
      tab.resize(720, 480)
    }
  }
}
