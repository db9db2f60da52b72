// After storing has failed, the page tries again, and never at the cost of what's been kept.
import test_tabs { BrowserTab, wait }
import ./shelf { StoredCopy }
import ./viewer {
  cured_count, cured_flakes, drag_through, idle, open_with_lamp, point_to, stored_flakes, warnings,
}

with test_tabs

const top_eye = (0.0, -0.86)
const right = (0.6, -0.2)
const left = (-0.6, -0.2)
const breast = (0.0, 0.15)

fn tap(tab: BrowserTab, place: (F64, F64)) { drag_through(tab, [place]) }

fn hold(tab: BrowserTab, place: (F64, F64)) {
  point_to(tab, place.0, place.1)
  tab.pointer_down()
  wait(500ms)
}

fn reload(tab: BrowserTab) {
  tab.reload()
  wait(500ms)
}

// The top eye is kept and the right isn't, and room has just been made.
fn miss_one_tap(tab: BrowserTab) {
  tap(tab, top_eye)
  expect cured_count(tab) == 846 and warnings(tab) == 0
  tab.set_storage_full(true)
  tap(tab, right)
  expect cured_count(tab) == 1637 and warnings(tab) == 1
  tab.set_storage_full(false)
}

test "once there's room, what was cured before and since is kept, each flake as it was" {
  set_time_limit(15m)
  calm = open_with_lamp(browser: "calm")
  for place in [top_eye, right, breast] { tap(calm, place) }
  expected = cured_flakes(calm)
  calm.close()

  tab = open_with_lamp()
  miss_one_tap(tab)
  tap(tab, breast)
  idle([tab], 12s)
  reload(tab)
  expect cured_count(tab) == 2754 and tab.browser_messages() == []
  expect cured_flakes(tab) == expected
}

test "once there's room, the work is kept though nothing is touched" {
  set_time_limit(15m)
  tab = open_with_lamp()
  miss_one_tap(tab)
  idle([tab], 12s)
  reload(tab)
  expect cured_count(tab) == 1637
}

test "once the work is kept again, so is each touch of the lamp" {
  set_time_limit(15m)
  tab = open_with_lamp()
  miss_one_tap(tab)
  idle([tab], 12s)
  hold(tab, breast)
  reload(tab)
  expect cured_count(tab) == 2754
}

// What's stored is just what's on the GPU, which a touch of the lamp on the wall then has stored.
fn expect_all_kept(tab: BrowserTab) {
  (name, kept) = (tab.stored_file("peacock")?.name, stored_flakes(tab))
  expect kept.count(flake => flake.is_cured) == cured_count(tab)
  tab.press("l")
  tap(tab, (1.5, -1.1))
  expect tab.stored_file("peacock")?.name != name and stored_flakes(tab) == kept
  reload(tab)
  expect tab.browser_messages() == []
}

type Start = first_visit | kept_work | unreadable_copy
type Meanwhile = nothing | combing | new_peacock | lost_gpu | hidden

test "whatever went on while storage was full, it's all kept ten seconds after there's room" {
  set_time_limit(15m)
  (start, meanwhile) = each(
    (Start.first_visit, Meanwhile.combing),
    (Start.unreadable_copy, Meanwhile.nothing),
    (Start.kept_work, Meanwhile.new_peacock),
    (Start.kept_work, Meanwhile.lost_gpu),
    (Start.kept_work, Meanwhile.hidden),
  )

  tab = open_with_lamp()
  if start == :kept_work { tap(tab, top_eye) }
  if start == :unreadable_copy { tab.store_file("peacock", "scraps".bytes) }
  tab.set_storage_full(true)
  if start == :unreadable_copy { reload(tab) }
  tab.press("l")
  tap(tab, right)
  expect warnings(tab) == 1

  tab.click("Dismiss")
  match meanwhile {
    :nothing => {}
    :combing => {
      tab.press("c")
      drag_through(tab, [(0.0, 0.3), (0.0, 0.0)])
      wait(2s)
    }
    :new_peacock => for label in ["New peacock", "Uncombed"] { tab.click(label) }
    :lost_gpu => tab.lose_gpu(missing_for: 1s)
    :hidden => tab.hide()
  }

  idle([tab], 6s)
  tab.set_storage_full(false)
  tab.show()
  idle([tab], 10s)
  expect_all_kept(tab)
}

data FlakyDisk { is_down: Bool = true }

FlakyDisk is StoredCopy {
  fn find(self) -> StoredCopy.find {
    if @is_down { :failed } else { :missing }
  }
}

test "work is kept once a look that failed finds nothing stored" with StoredCopy = FlakyDisk {} {
  set_time_limit(15m)
  tab = open_with_lamp()
  tap(tab, top_eye)
  idle([tab], 10s)
  expect warnings(tab) == 1 and tab.stored_file("peacock") is none
  StoredCopy.is_down = false
  idle([tab], 10s)
  expect_all_kept(tab)
}

// ## Two tabs

type Rival = taps | is_closed_with_lamp_down | pours | has_later_version

test "trying again never stores over anything that another tab has kept" {
  set_time_limit(15m)
  (first, second) = (open_with_lamp(), open_with_lamp())
  miss_one_tap(first)
  match each(Rival.all) {
    :taps => tap(second, left)
    :is_closed_with_lamp_down => hold(second, left)
    :pours => for label in ["New peacock", "Uncombed"] { second.click(label) }
    :has_later_version => second.store_file("peacock", "from a later version".bytes)
  }

  wait(500ms)
  second.close()
  kept = (first.stored_file("peacock"), first.stored(:unsent, "lamp"))
  idle([first], 6s)
  tap(first, breast)
  idle([first], 6s)
  expect cured_count(first) == 2754
  expect (first.stored_file("peacock"), first.stored(:unsent, "lamp")) == kept

  // The browser may have asked about the second tab too.
  messages = first.browser_messages()
  reload(first)
  expect first.browser_messages() == messages + ["Leave site?"]
}
