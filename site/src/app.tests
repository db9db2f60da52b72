import shading { vec2 }
import test_tabs { open_tab, wait }
import ./places { top_pupil }
import ./viewer { brightness, drag_through, named_hours, open_first_visit, show_at, tap }

with test_tabs

test "a browser with no GPU is told so" {
  expect open_tab("/").is_visible("This page needs WebGPU.")
}

test "README.md's example combs a feather for noon, cures it, and sees it flash" {
  set_time_limit(15m)
  tab = open_first_visit()
  wait(4s)
  for label in ["New peacock", "Uncombed", "Hold the light still", "Comb"] { tab.click(label) }
  wait(300ms)
  drag_through(tab, [vec2(0, -0.7), vec2(0, -1)])
  expect named_hours(tab) == ["12:00"]
  tab.click("Lamp")
  tap(tab, top_pupil)
  tab.click("Comb")
  drag_through(tab, [vec2(-0.25, -0.86), vec2(0.25, -0.86)])
  expect named_hours(tab) == ["18:00"]

  (eye, beside) = (vec2(0, -0.9), vec2(0.12, -0.86))
  show_at(tab, 12)
  (eye_at_noon, beside_at_noon) = (brightness(tab, eye), brightness(tab, beside))
  show_at(tab, 18)
  expect eye_at_noon > brightness(tab, eye) + 80 and brightness(tab, beside) > beside_at_noon + 80
}
