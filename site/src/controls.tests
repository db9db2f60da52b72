// The bar of controls, and its dialogs.
import test_tabs { BrowserTab, css, wait }
import ./flake { Flake, Lean }
import ./hand { poured }
import ./places { breast, cured_by_breast_tap }
import ./viewer { cured_count, force_copy, open_with_lamp, stored_flakes, tap }

with test_tabs

test "the controls fit a phone" {
  set_time_limit(15m)
  tab = test_tabs.open_tab("/")
  tab.resize(360, 700)
  expect tab.bounding_boxes(css(".bar button, .bar input"))
    .all(box => 0 <= box.x <= 360 - box.width)
  expect tab.bounding_box(css("canvas")).height > 480
}

test "backing out of New and of the artist's question leaves the peacock alone" {
  set_time_limit(15m)
  tab = open_with_lamp()
  tap(tab, breast)
  before = stored_flakes(tab)
  expect before.map(flake => Flake { ..flake, is_cured: false }) == poured()

  tab.click("New peacock")
  tab.press("escape")
  for label in ["Artist", "Cancel"] { tab.click(label) }
  wait(5s)
  expect tab.attribute("Artist", "aria-pressed") == "false"
  expect cured_count(tab) == cured_by_breast_tap
  force_copy(tab)
  expect stored_flakes(tab) == before
}

fn pour_new(tab: BrowserTab, pattern: Str) -> List<Flake> {
  for label in ["New peacock", pattern] { tab.click(label) }
  wait(500ms)
  stored_flakes(tab)
}

fn laid_flat(flakes: [Flake]) -> List<Flake> {
  flakes.map(flake => Flake { ..flake, lean: Lean { x: 0, y: 0 } })
}

test "New's patterns differ only in their angles, and Display is the peacock of a first visit" {
  set_time_limit(15m)
  (tab, first) = (open_with_lamp(), poured())
  tap(tab, breast)
  ripple = pour_new(tab, "Ripple")
  expect cured_count(tab) == 0 and laid_flat(ripple) == laid_flat(first) and ripple != first
  spiral = pour_new(tab, "Spiral")
  expect laid_flat(spiral) == laid_flat(first) and spiral != first and spiral != ripple
  expect pour_new(tab, "Display") == first
}
