import test_tabs { css }

with test_tabs

test "the keys work the controls, and the help lists them" {
  tab = test_tabs.open_tab("/")
  for key in ["l", "f", "p", "]", ",", ","] { tab.press(key) }
  expect tab.texts(css("[aria-pressed=true]")) == ["Lamp", "One feather"]
  expect tab.has_text(css(".hint"), "The lamp cures") and tab.is_visible("Let the day pass")
  expect tab.value("Tool size").to_float()?.is_near(1.2, 0.001) == true
  expect tab.texts(css("time")) == ["08:20"]

  tab.press("?")
  expect tab.has_text(css("dialog"), "One feather at a time")
  for words in [
    "let go to fill them",
    "All alike",
    "Keep the combing",
    "Escape calls it off",
    "Take back gives",
    "Ctrl+Z or Command+Z",
    "Take back the last fill",
  ] {
    expect tab.has_text(css("dialog"), words)
  }
}
