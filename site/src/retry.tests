// After storing has failed, the page tries again, and never at the cost of what's been kept.
import shading { vec2 }
import test_tabs { BrowserTab, becomes_true, css, wait }
import ./hand { flakes_near, is_near, percent_flashing }
import ./places { breast, cured_by_breast_tap, cured_by_pupil_tap, top_pupil }
import ./stored { StoredCopy }
import ./viewer {
  cured_count, drag_through, force_copy, force_copy_and_read_cured, hold_down, idle, named_hours,
  open_first_visit, open_window, open_with_fill, open_with_lamp, point_to, reload, stored_cured,
  stored_flakes, tap, warnings,
}

with test_tabs

const right = vec2(0.6, -0.2)
const left = vec2(-0.6, -0.2)

// A title that has faded away still counts as visible.
fn is_unkept(tab: BrowserTab) -> Bool {
  tab.is_visible("Not kept") and tab.count(css(".away")) == 0
}

// The top eye is kept and the right isn't, and room has just been made.
fn miss_one_tap(tab: BrowserTab) {
  tap(tab, top_pupil)
  expect cured_count(tab) == cured_by_pupil_tap and warnings(tab) == 0 and not is_unkept(tab)
  tab.set_storage_full(true)
  tap(tab, right)
  expect cured_count(tab) == 1637 and warnings(tab) == 1 and is_unkept(tab)
  tab.set_storage_full(false)
}

test "once there's room, what was cured before and since is kept, each flake as it was" {
  set_time_limit(15m)
  calm = open_with_lamp(browser: "calm")
  for place in [top_pupil, right, breast] { tap(calm, place) }
  expected = force_copy_and_read_cured(calm)
  calm.close()

  tab = open_with_lamp()
  miss_one_tap(tab)
  tap(tab, breast)
  idle([tab], 12s)
  reload(tab)
  expect cured_count(tab) == 2754 and tab.browser_messages() == []
  expect force_copy_and_read_cured(tab) == expected
}

test "once there's room, the work is kept though nothing is touched" {
  set_time_limit(15m)
  tab = open_with_lamp()
  miss_one_tap(tab)
  idle([tab], 12s)
  expect warnings(tab) == 0 and not is_unkept(tab)
  reload(tab)
  expect cured_count(tab) == 1637
}

test "once the work is kept again, so is each touch of the lamp" {
  set_time_limit(15m)
  tab = open_with_lamp()
  miss_one_tap(tab)
  idle([tab], 12s)
  hold_down(tab, breast)
  reload(tab)
  expect cured_count(tab) == 2754
}

test "a failure is shown for as long as it lasts, and only a new one is warned of again" {
  set_time_limit(15m)
  tab = open_with_lamp()
  tab.set_storage_full(true)
  tap(tab, top_pupil)
  tab.click("Dismiss")
  for step in ["Zoom in", "Show all"] {
    tab.click(step)
    always(() => is_unkept(tab) and warnings(tab) == 0, () => idle([tab], 30s))
  }

  tab.set_storage_full(false)
  idle([tab], 12s)
  expect not is_unkept(tab)
  tab.set_storage_full(true)
  tap(tab, right)
  expect warnings(tab) == 1 and is_unkept(tab)
}

test "on a phone that's zoomed in, the words stand clear of the rest, just under the count" {
  set_time_limit(15m)
  tab = open_with_lamp()
  tab.set_storage_full(true)
  tap(tab, top_pupil)
  tab.resize(360, 700)
  tab.press("c")
  tab.click("OK")
  for _ in 0..2 { tab.click("Zoom in") }
  drag_through(tab, [vec2(-0.3, -0.31), vec2(0.3, -0.31)])
  (words, count) = (tab.bounding_box(css(".unkept")), tab.bounding_box(css(".title p")))
  expect is_unkept(tab) and warnings(tab) == 0 and 0 <= words.x <= 360 - words.width
  expect 0 <= words.y - (count.y + count.height) < 20
  expect not words.overlaps(tab.bounding_box(css(".combed")))

  tab.set_storage_full(false)
  idle([tab], 10s)
  expect tab.count(css(".away")) == 1
}

// What's stored is just what's on the GPU, which a touch of the lamp on the wall then has stored.
fn expect_all_kept(tab: BrowserTab) {
  (name, kept) = (tab.stored_file("peacock")?.name, stored_flakes(tab))
  expect kept.count(flake => flake.is_cured) == cured_count(tab) and not is_unkept(tab)
  force_copy(tab)
  expect tab.stored_file("peacock")?.name != name and stored_flakes(tab) == kept
  reload(tab)
  expect tab.browser_messages() == []
}

type Start = first_visit | kept_work | unreadable_copy
type Meanwhile = nothing | combing | new_peacock | lost_gpu | hidden

test "whatever went on while storage was full, it's all kept ten seconds after there's room" {
  set_time_limit(15m)
  (start, meanwhile) = each(
    (Start.first_visit, Meanwhile.combing),
    (Start.unreadable_copy, Meanwhile.nothing),
    (Start.kept_work, Meanwhile.new_peacock),
    (Start.kept_work, Meanwhile.lost_gpu),
    (Start.kept_work, Meanwhile.hidden),
  )

  tab = open_with_lamp()
  if start == :kept_work { tap(tab, top_pupil) }
  if start == :unreadable_copy { tab.store_file("peacock", "scraps".bytes) }
  old_name = tab.stored_file("peacock")?.name else ""
  tab.set_storage_full(true)
  if start == :unreadable_copy { reload(tab) }
  tab.press("l")
  tap(tab, right)
  expect warnings(tab) == 1

  tab.click("Dismiss")
  match meanwhile {
    :nothing => {}
    :combing => {
      tab.press("c")
      drag_through(tab, [vec2(0, 0.3), vec2(0, 0)])
      wait(2s)
    }
    :new_peacock => for label in ["New peacock", "Uncombed"] { tab.click(label) }
    :lost_gpu => tab.lose_gpu(missing_for: 1s)
    :hidden => tab.hide()
  }

  idle([tab], 6s)
  expect is_unkept(tab)
  tab.set_storage_full(false)
  tab.show()
  idle([tab], 10s)
  if start == :unreadable_copy {
    expect tab.has_text(css("body"), "couldn't be read")
    expect tab.stored_file("unread {old_name}")?.text() == "scraps"
  }

  expect_all_kept(tab)
}

test "combing that hasn't come to rest is stored before the page says that the work is kept" {
  set_time_limit(15m)
  tab = open_with_lamp()
  miss_one_tap(tab)
  idle([tab], 3s)
  tab.press("c")
  point_to(tab, vec2(0, 0.3))
  tab.pointer_down()
  point_to(tab, vec2(0, 0))
  expect becomes_true(7s, () => not is_unkept(tab))
  combed = flakes_near(stored_flakes(tab), breast, 0.03)
  expect percent_flashing(combed, 12 * 60) > 80

  // The comb is still down.
  point_to(tab, vec2(-0.3, 0))
  wait(300ms)
  expect named_hours(tab) == ["06:00"]
}

test "a retry needs no GPU" {
  set_time_limit(15m)
  tab = open_with_lamp()
  miss_one_tap(tab)
  tab.lose_gpu(missing_for: 1m)
  idle([tab], 10s)
  expect not is_unkept(tab) and stored_cured(tab).size == 1637
}

data FlakyDisk { is_down: Bool = true }

FlakyDisk is StoredCopy {
  fn find(self) -> StoredCopy.find {
    if @is_down { :failed } else { :missing }
  }
}

test "work is kept once a look that failed finds nothing stored" with StoredCopy = FlakyDisk {} {
  set_time_limit(15m)
  tab = open_with_lamp()
  tap(tab, top_pupil)
  idle([tab], 10s)
  expect warnings(tab) == 1 and tab.stored_file("peacock") is none
  StoredCopy.is_down = false
  idle([tab], 10s)
  expect_all_kept(tab)
}

// ## Two tabs

fn times_told(tab: BrowserTab) -> Int {
  tab.count(css(".toast"), showing: "Another tab has kept a different peacock")
}

test "the first work to be kept wins, and the other tab says so once" {
  set_time_limit(15m)
  (first, second) = (open_with_lamp(), open_with_lamp())
  miss_one_tap(first)
  tap(second, left)
  idle([first, second], 30s)
  expect cured_count(first) == 1637 and is_unkept(first) and times_told(first) == 1
  expect not is_unkept(second) and times_told(second) == 0
  for tab in [first, second] {
    reload(tab)
    expect cured_count(tab) == 1640
  }
}

test "one touch of a lamp that's still down in another tab is enough, and the lamp stays down" {
  set_time_limit(15m)
  (first, second) = (open_with_lamp(), open_with_lamp())
  miss_one_tap(first)
  hold_down(second, left)
  idle([first, second], 6s)
  expect is_unkept(first) and times_told(first) == 1
  point_to(second, vec2(0, -0.2))
  wait(500ms)
  reload(second)
  expect cured_count(second) > 3000
}

test "a lamp that's held in one tab stays down while both of them try again" {
  set_time_limit(15m)
  (first, second) = (open_with_lamp(), open_with_lamp())
  first.set_storage_full(true)
  tap(first, top_pupil)
  hold_down(second, breast)
  idle([first, second], 25s)
  point_to(second, left)
  wait(1s)
  second.pointer_up()
  expect is_unkept(first) and is_unkept(second)
  expect not first.has_text(css("body"), "isn't answering")

  // The first tab would be kept in its place.
  first.close()
  second.set_storage_full(false)
  idle([second], 10s)
  cured = stored_cured(second)
  for k in 0..=4 {
    place = breast.mix(left, F32(k) / 4)
    expect cured.any(flake => is_near(flake, place, 0.03))
  }
}

test "a tab at rest lets another try again, and then takes up its work" {
  set_time_limit(15m)
  first = open_with_lamp()
  first.set_storage_full(true)
  tap(first, top_pupil)

  // The second tab takes the turn for its artist, and keeps nothing.
  second = open_with_lamp()
  first.set_storage_full(false)
  idle([first, second], 10s)
  expect not is_unkept(first) and cured_count(second) == cured_by_pupil_tap
  tap(second, right)
  expect becomes_true(1s, () => cured_count(first) == 1637) and not is_unkept(second)
}

test "the artist works on while her own tab and another both try again" {
  set_time_limit(15m)
  first = open_with_lamp()
  first.set_storage_full(true)
  tap(first, top_pupil)
  second = open_first_visit()

  // Hiding her tab has it try to keep her first stroke.
  wait(3s)
  second.hide()
  wait(200ms)
  second.show()
  expect is_unkept(second)
  idle([first, second], 6s)
  first.set_storage_full(false)
  idle([first, second], 10s)
  expect not is_unkept(second) and second.has_text(css(".hint"), "Touch the glass to take over")
  expect is_unkept(first) and cured_count(first) == cured_by_pupil_tap
}

test "of three tabs that all have work to keep, one is kept and the others are told" {
  set_time_limit(15m)
  tabs = [open_with_lamp(), open_with_lamp(), open_with_lamp()]
  tabs[0].set_storage_full(true)
  for k, place in [top_pupil, right, breast] { tap(tabs[k], place) }

  // They're all shown at one moment, with a retry overdue.
  for tab in tabs { tab.hide() }
  wait(6s)
  tabs[0].set_storage_full(false)
  for tab in tabs { tab.show() }
  idle(tabs, 10s)
  expect tabs.map(cured_count) == [cured_by_pupil_tap, 791, cured_by_breast_tap]
    and tabs.count(is_unkept) == 2
  kept = stored_cured(tabs[0]).size
  for tab in tabs {
    expect is_unkept(tab) == (cured_count(tab) != kept) and is_unkept(tab) == (times_told(tab) == 1)
  }
}

type Rival = taps | is_closed_with_lamp_down | pours | has_later_version

test "trying again never stores over anything that another tab has kept" {
  set_time_limit(15m)
  (first, second) = (open_with_lamp(), open_with_lamp())
  miss_one_tap(first)
  match each(Rival.all) {
    :taps => tap(second, left)
    :is_closed_with_lamp_down => hold_down(second, left)
    :pours => for label in ["New peacock", "Uncombed"] { second.click(label) }
    :has_later_version => second.store_file("peacock", "from a later version".bytes)
  }

  wait(500ms)
  second.close()
  kept = (first.stored_file("peacock"), first.stored(:unsent, "lamp"))
  idle([first], 6s)
  tap(first, breast)
  idle([first], 6s)
  expect cured_count(first) == 2754 and is_unkept(first) and times_told(first) == 1
  expect (first.stored_file("peacock"), first.stored(:unsent, "lamp")) == kept

  // The browser may have asked about the second tab too.
  messages = first.browser_messages()
  reload(first)
  expect first.browser_messages() == messages + ["Leave site?"]
}

// ## Where the warnings stand

fn expect_controls_clear(tab: BrowserTab, width: Int, height: Int) {
  tab.resize(width, height)
  warned = tab.bounding_box(css(".toasts"))
  expect 0 <= warned.x <= F64(width) - warned.width and warned.y >= 0 and warned.height > 30
  expect not warned.overlaps(tab.bounding_box(css(".bar")))
  for label in ["Zoom in", "Zoom out", "Show all"] {
    expect (width, label, warned.overlaps(tab.bounding_box(label))) == (width, label, false)
  }
}

test "one warning or two cover no control on any screen, and none in a dialog" {
  set_time_limit(15m)
  tab = open_with_fill(has_touch: each(false, true))
  tab.set_storage_full(true)
  tap(tab, breast)
  for is_outdone in [false, true] {
    if is_outdone {
      tab.set_storage_full(false)
      tab.store_file("peacock", "from a later version".bytes)
      idle([tab], 6s)
    }

    expect tab.count(css(".toast")) == if is_outdone { 2 } else { 1 }
    for (width, height) in [(1280, 720), (801, 600), (640, 360), (481, 640), (320, 568)] {
      expect_controls_clear(tab, width, height)
    }
  }

  for label in ["Take back", "Zoom in", "Show all", "New peacock"] { tab.click(label) }
  expect warnings(tab) == 0
  for label in ["Keep this one", "Help", "Close", "Artist", "Cancel"] { tab.click(label) }
  expect warnings(tab) == 1
}

test "a warning that comes while a dialog is open waits until that's closed" {
  set_time_limit(15m)
  tab = open_window()
  tab.set_storage_full(true)

  // The copy is only taken once the glaze has come to rest.
  drag_through(tab, [vec2(0, 0.3), vec2(0, 0)])
  tab.click("Help")
  expect not is_unkept(tab)
  always(() => warnings(tab) == 0, () => wait(2s))
  expect is_unkept(tab)
  tab.click("Close")
  expect warnings(tab) == 1
}
