import test_tabs
import ./viewer { mean_color, open_window, show }

with test_tabs

test "the peacock has a blue body and a green fan, and the rim of an eye is copper" {
  set_time_limit(2m)
  tab = open_window()
  show(tab)
  (breast, vane, rim) =
    (mean_color(tab, 0, 0.1), mean_color(tab, -0.36, 0), mean_color(tab, 0, -0.925))
  expect breast.b > breast.g + 30 and breast.b > breast.r + 30
  expect vane.g > vane.r and vane.g > vane.b + 10
  expect rim.r > rim.g > rim.b
}

test "a browser with no GPU is told so" {
  expect test_tabs.open_tab("/").is_visible("This page needs WebGPU.")
}
