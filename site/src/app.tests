import test_tabs
import ./viewer { mean_color, open_window, show }

with test_tabs

test "the peacock has a blue body and a green fan, and the rim of an eye is copper" {
  set_time_limit(2m)
  tab = open_window()
  show(tab)
  (breast, vane, rim) =
    (mean_color(tab, 0, 0.1), mean_color(tab, -0.36, 0), mean_color(tab, 0, -0.925))
  expect breast.b > breast.g + 30 and breast.b > breast.r + 30
  expect vane.g > vane.r and vane.g > vane.b + 10
  expect rim.r > rim.g > rim.b
}

test "a browser with no GPU is told so" {
  expect test_tabs.open_tab("/").is_visible("This page needs WebGPU.")
}

test "the sun is in a blue sky, over dark hills and a pool that mirrors the bird" {
  set_time_limit(2m)
  tab = open_window()
  show(tab)
  (sun, air, hill) =
    (mean_color(tab, -0.8, -0.84), mean_color(tab, 1.2, -0.02), mean_color(tab, 0.6, 0.39))
  expect sun.r > 250 and sun.g > 250
  expect air.b > air.g > air.r and air.b > 100
  expect hill.g > hill.r and hill.g < 70
  (mirrored_bird, mirrored_fan) = (mean_color(tab, 0, 0.52), mean_color(tab, 0.22, 0.576))
  expect mirrored_bird.b > mirrored_bird.g + 15 and mirrored_fan.g > mirrored_fan.b
}
