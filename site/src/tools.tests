// What the comb, the magnet and the lamp do on the page.
import shading { vec2 }
import test_tabs { css }
import ./places { breast }
import ./viewer {
  brightness, cured_count, drag_through, mean_color, open_window, open_with_lamp, point_to, show_at,
  tap,
}

with test_tabs

test "two combed feathers light up in turn, each at the hour that it was combed for" {
  set_time_limit(15m)
  tab = open_window()
  drag_through(tab, [vec2(-0.62, 0.06), vec2(-1.05, 0.06)])
  drag_through(tab, [vec2(0.62, 0.06), vec2(1.05, 0.06)])
  show_at(tab, 6)
  (left_at_dawn, right_at_dawn) =
    (brightness(tab, vec2(-0.76, 0.04)), brightness(tab, vec2(0.76, 0.04)))
  show_at(tab, 18)
  (left_at_dusk, right_at_dusk) =
    (brightness(tab, vec2(-0.76, 0.04)), brightness(tab, vec2(0.76, 0.04)))
  expect left_at_dawn > left_at_dusk + 80 and right_at_dusk > right_at_dawn + 80
}

test "the magnet is drawn in hand, and leaves bright and dark bands" {
  set_time_limit(15m)
  tab = open_window()
  tab.click("Magnet")
  expect tab.has_text(css(".hint"), "curved bands")
  drag_through(tab, [breast, breast])
  point_to(tab, vec2(0.6, -0.4))
  show_at(tab, 12)
  pole = mean_color(tab, vec2(0.57, -0.4))
  expect pole.r > pole.g + 50
  expect brightness(tab, vec2(0, 0.271)) > brightness(tab, vec2(0, 0.182)) + 60
  expect brightness(tab, vec2(0, 0.029)) > brightness(tab, vec2(0, 0.118)) + 60
}

test "a cured patch goes on flashing after the rest is combed away, and the lamp shows it" {
  set_time_limit(15m)
  tab = open_window()
  drag_through(tab, [vec2(0, 0.3), vec2(0, -0.1)])
  tab.click("Lamp")
  tap(tab, vec2(0, 0.05))
  tab.click("Comb")
  drag_through(tab, [vec2(0, -0.1), vec2(0, 0.35)])
  show_at(tab, 12)
  expect brightness(tab, vec2(0, 0.05)) > brightness(tab, vec2(0, 0.2)) + 100

  tab.click("Lamp")
  point_to(tab, vec2(0.6, -0.4))
  show_at(tab, 18)
  expect mean_color(tab, vec2(0, 0.05)).r > mean_color(tab, vec2(0, 0.14)).r + 40
}

test "the tool's size and the mask limit what the lamp cures" {
  set_time_limit(15m)
  tab = open_window()
  tab.click("Lamp")
  tab.type("Tool size", "0.5")
  tap(tab, breast)
  small = cured_count(tab)
  expect 240 < small < 320

  // This circle would cover 6,800 flakes, but the feather at its middle has under 2,500.
  tab.type("Tool size", "2.5")
  tab.click("One feather")
  tap(tab, vec2(0.62, 0.07))
  expect 800 < cured_count(tab) - small < 2500
}

test "the keys take the lamp down to its smallest size and up to its largest, and no further" {
  set_time_limit(15m)
  tab = open_with_lamp()
  for (key, presses, size, cured) in [("[", 10, 0.3, 101), ("]", 15, 2.5, 6393)] {
    for _ in 0..presses { tab.press(key) }
    expect tab.value("Tool size").to_float()?.is_near(size, 0.001) == true
    tap(tab, breast)
    expect cured_count(tab) == cured
  }
}
