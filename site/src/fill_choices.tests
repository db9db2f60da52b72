import test_tabs { BrowserTab, css, open_blank_tab, open_tab, wait }
import ./viewer { open_window, reload }

with test_tabs

fn choices(tab: BrowserTab) -> List<Text> {
  ["Color", "Second color", "Mix in the second color"].map(label => tab.value(label))
}

fn switches_on(tab: BrowserTab) -> List<Text> { tab.texts(css(".choices [aria-pressed=true]")) }

test "Fill's choices only show while it's picked, and start as Painted with the combing kept" {
  tab = open_tab("/")
  expect not tab.is_visible("All alike")
  tab.press("g")
  expect tab.texts(css("[aria-pressed=true]")) == ["Keep the combing", "Fill"]
  expect choices(tab) == ["painted", "painted", "0"] and tab.is_visible("All alike")
  expect tab.texts(css("[aria-label=Color] option")).size == 14
  expect tab.attribute("Mix in the second color", "step") == "5"
  expect tab.has_text(css(".hint"), "let go to fill them")
  expect tab.has_text(css(".hint"), "Take back undoes the last fill")
    and tab.is_disabled("Take back")
  tab.press("l")
  expect not tab.is_visible("All alike")
}

test "the two colors and their mix outlast a reload, and one's own color a look at the others" {
  tab = open_tab("/")
  tab.press("g")
  tab.type("My own color", "#ff0000")
  tab.type("Second color", "Gold")
  tab.type("Mix in the second color", "25")
  tab.reload()
  tab.press("g")
  expect choices(tab) == ["own", "gold", "25"] and tab.texts(css(".share")) == ["25%"]
  expect tab.value("My own color") == "#ff0000" and tab.value("My own second color") == "#ffc53f"

  for name in ["Painted", "Teal", "My own"] { tab.type("Color", name) }
  expect tab.value("My own color") == "#ff0000"
}

test "tabs share the colors, but the two switches start afresh in another tab or after a reload" {
  set_time_limit(15m)
  (first, second) = (open_window(), open_window())
  for tab in [first, second] { tab.click("Fill") }
  first.type("Color", "Gold")
  for label in ["All alike", "Keep the combing"] { first.click(label) }
  wait(100ms)
  expect switches_on(first) == ["All alike"]
  expect second.value("Color") == "gold" and switches_on(second) == ["Keep the combing"]

  reload(first)
  first.click("Fill")
  expect first.value("Color") == "gold" and switches_on(first) == ["Keep the combing"]
}

test "saved choices that can't be read give way to Painted" {
  tab = open_blank_tab()
  tab.store(:local, "dyes", each("scraps", `{"second_percent":101}`, `{"first":{"name":"mud"}}`))
  tab.visit("/")
  tab.press("g")
  expect choices(tab) == ["painted", "painted", "0"]
}

test "every control shows whole, and below the glass, on screens from 320 pixels wide" {
  set_time_limit(15m)
  tab = open_blank_tab()
  if each(false, true) { tab.add_touch_screen() }
  tab.visit("/")
  for width in [320, 360, 481, 640, 801, 1280] {
    tab.resize(width, 640)
    for key in ["c", "g"] {
      tab.press(key)
      glass = tab.bounding_box(css("canvas"))
      boxes = tab.bounding_boxes(css(".bar :is(button, input, select, time, .share)"))
      expect glass.height >= 240 and not tab.overflows_horizontally(css(".bar, .bar button"))
      for k, box in boxes {
        expect 0 <= box.x <= F64(width) - box.width and glass.height <= box.y <= 640 - box.height
        expect not boxes[..k].any(other => other.overlaps(box))
      }
    }
  }
}
