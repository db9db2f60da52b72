// Helpers for the tests that look at the page. Places are in the plane's units, as in plane.stet.
import shading { Vec2, vec2 }
import test_tabs { BrowserTab, TestColor, css, open_blank_tab, wait }
import ./flake { Flake }
import ./hand { poured }
import ./keepsake
import ./peacock
import ./places { breast, cured_by_breast_tap, wall }

// Drawing in software is slow, so it's off except in `show`.
pub fn open_first_visit(browser: Str = "tab", has_touch: Bool = false) -> BrowserTab {
  tab = open_blank_tab(browser: browser)
  tab.add_gpu()
  if has_touch { tab.add_touch_screen() }
  tab.resize(720, 480)
  tab.set_frame_rate(10)
  tab.set_gpu_drawing(false)
  tab.visit("/")
  wait(200ms)
  tab
}

// The page with the artist sent away before she has begun.
pub fn open_window(browser: Str = "tab", has_touch: Bool = false) -> BrowserTab {
  tab = open_first_visit(browser: browser, has_touch: has_touch)
  tab.click("Artist")
  wait(100ms)
  expect tab.attribute("Artist", "aria-pressed") == "false"
  tab
}

pub fn open_with_lamp(browser: Str = "tab") -> BrowserTab {
  tab = open_window(browser: browser)
  tab.click("Lamp")
  tab
}

// Fill is picked, with red chosen.
pub fn open_with_fill(browser: Str = "tab", has_touch: Bool = false) -> BrowserTab {
  tab = open_window(browser: browser, has_touch: has_touch)
  tab.click("Fill")
  tab.type("My own color", "#ff0000")
  tab
}

pub fn show(tab: BrowserTab) {
  tab.set_gpu_drawing(true)
  wait(100ms)
  tab.set_gpu_drawing(false)
}

// This is worked out apart from view.stet, so that a mistake there shows.
pub fn pixel_of(tab: BrowserTab, place: Vec2) -> (F64, F64) {
  box = tab.bounding_box(css("canvas"))
  scale = min(box.width / 2.56, box.height / 1.92)
  (box.width / 2 + F64(place.x) * scale, box.height / 2 + (F64(place.y) + 0.31) * scale)
}

// How many pixels there are to the fan's radius, before any zoom.
pub fn scale_of(tab: BrowserTab) -> F64 {
  pixel_of(tab, vec2(1, 0)).0 - pixel_of(tab, vec2(0, 0)).0
}

// The mean of nine pixels, which evens out the glitter.
pub fn mean_color(tab: BrowserTab, place: Vec2) -> TestColor {
  (column, row) = pixel_of(tab, place)
  colors = List.filled_by(9, k => {
    tab.color_at(css("canvas"), column + F64(k % 3 - 1) * 2, row + F64(k / 3 - 1) * 2)
  })

  TestColor {
    r: colors.sum(it => it.r) / 9,
    g: colors.sum(it => it.g) / 9,
    b: colors.sum(it => it.b) / 9,
  }
}

pub fn brightness(tab: BrowserTab, place: Vec2) -> Int {
  color = mean_color(tab, place)
  color.r + color.g + color.b
}

pub fn point_to(tab: BrowserTab, place: Vec2) {
  (column, row) = pixel_of(tab, place)
  tab.point_at(css("canvas"), column, row)
}

pub fn touch_at(tab: BrowserTab, place: Vec2) {
  (column, row) = pixel_of(tab, place)
  tab.finger_down(css("canvas"), column, row)
}

// Presses at the first place, goes through the rest, and takes the pointer off the canvas.
pub fn drag_through(tab: BrowserTab, path: [Vec2]) {
  for k, place in path {
    point_to(tab, place)
    if k == 0 { tab.pointer_down() }
    wait(300ms)
  }

  tab.pointer_up()
  tab.hover("Comb")
  wait(100ms)
}

pub fn tap(tab: BrowserTab, place: Vec2) { drag_through(tab, [place]) }

// The page holds back a finger's press for a quarter of a second, and a fresh one's is still held
// back.
pub type Holder = mouse | finger | fresh_finger | space

// Presses at a place, and doesn't let go.
pub fn hold_down(tab: BrowserTab, place: Vec2, holder: Holder = :mouse) {
  match holder {
    :mouse => {
      point_to(tab, place)
      tab.pointer_down()
    }
    :finger | :fresh_finger => touch_at(tab, place)
    :space => {
      point_to(tab, place)
      tab.focus(css("canvas"))
      tab.key_down("space")
    }
  }

  wait(if holder == :fresh_finger { 100ms } else { 500ms })
}

pub fn let_go(tab: BrowserTab, holder: Holder) {
  match holder {
    :mouse => tab.pointer_up()
    :finger | :fresh_finger => tab.finger_up()
    :space => tab.key_up("space")
  }
}

// Waits until the kept peacock is back.
pub fn reload(tab: BrowserTab) {
  tab.reload()
  wait(500ms)
}

// Few frames are drawn meanwhile, which is quicker, but too few for a tool to keep up.
pub fn idle(tabs: [BrowserTab], time: Duration) {
  for tab in tabs { tab.set_frame_rate(1) }
  wait(time - 1s)
  for tab in tabs { tab.set_frame_rate(10) }
  wait(1s)
}

pub fn show_at(tab: BrowserTab, hour: Int) {
  tab.type("Time of day", "{hour * 60}")
  show(tab)
}

pub fn cured_count(tab: BrowserTab) -> Int {
  (_, some(rest)) = tab.texts(css(".title p"))[0].cut_text("100,000 flakes ") else panic("no count")
  rest.replace(",", "").replace(" cured", "").to_int() else panic("no number")
}

// The bearings in degrees, out of eight, at which the arrow's yellow lies this many pixels from a
// place on the canvas.
pub fn arrow_bearings(tab: BrowserTab, place: Vec2, pixels: F64 = 24.0) -> List<Int> {
  (column, row) = pixel_of(tab, place)
  List.filled_by(8, k => k * 45).filter(degrees => {
    angle = F64(degrees).to_radians()
    color = tab.color_at(css("canvas"), column + angle.sin() * pixels, row - angle.cos() * pixels)
    color.r > 245 and 215 < color.g < 245 and color.b < 100
  })
}

pub fn named_hours(tab: BrowserTab) -> List<Text> { tab.texts(css(".combed strong")) }

// What a screen reader has been told of the last fill, or of taking it back.
pub fn tallies(tab: BrowserTab) -> List<Text> { tab.texts(css("[role=status] .filled")) }

pub fn stored_flakes(tab: BrowserTab) -> List<Flake> {
  file = tab.stored_file("peacock") else panic("nothing is kept")
  keepsake.decode(file.body, peacock.panes()) else panic("it can't be read")
}

pub fn stored_cured(tab: BrowserTab) -> List<Flake> {
  stored_flakes(tab).filter(flake => flake.is_cured)
}

// Has the page store the flakes that are on its GPU, by picking the lamp and tapping the wall.
pub fn force_copy(tab: BrowserTab) {
  tab.click("Lamp")
  tap(tab, wall)
}

pub fn force_copy_and_read_cured(tab: BrowserTab) -> List<Flake> {
  force_copy(tab)
  stored_cured(tab)
}

pub fn warnings(tab: BrowserTab) -> Int {
  tab.screen().split_text("can't keep your work").list().size - 1
}

// The page has told of no fill, and the flakes on its GPU are those that were poured.
pub fn expect_nothing_filled(tab: BrowserTab) {
  wait(300ms)
  expect tallies(tab) == [] and force_copy_and_read_cured(tab) == []
  expect stored_flakes(tab) == poured()
  tab.click("Fill")
}

// Makes a stroke, and returns what the page then says.
pub fn fill(tab: BrowserTab, path: [Vec2]) -> List<Text> {
  drag_through(tab, path)
  tallies(tab)
}

pub fn tab_to(tab: BrowserTab, target: Str) {
  for _ in 0..30 {
    if not tab.is_focused(target) { tab.press("tab") }
  }

  expect tab.is_focused(target)
}

// Nothing is cured, though the lamp does work, and the next press cures its own circle alone.
pub fn expect_nothing_cured(tab: BrowserTab) {
  wait(500ms)
  expect force_copy_and_read_cured(tab) == []
  tap(tab, breast)
  expect cured_count(tab) == cured_by_breast_tap
}
