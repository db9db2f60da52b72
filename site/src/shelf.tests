// What's cured has to stay as it is through reloads, lost GPUs and storage that fails.
import shading { vec2 }
import test_tabs { BrowserTab, becomes_true, css, wait }
import ./flake { Flake }
import ./hand { flakes_near, percent_flashing, poured }
import ./places { breast, cured_by_breast_tap, top_pupil, wall }
import ./plane
import ./stored { StoredCopy, file_key, trail_key }
import ./touch { Tool }
import ./viewer {
  cured_count, drag_through, force_copy_and_read_cured, hold_down, open_window, open_with_lamp,
  point_to, stored_flakes, tap, warnings,
}

with test_tabs

test "the work outlasts a reload and the loss of the GPU, until a new peacock is poured" {
  set_time_limit(15m)
  tab = open_window()
  tab.click("Lamp")
  tap(tab, breast)
  cured = cured_count(tab)
  expect cured == cured_by_breast_tap

  tab.lose_gpu(missing_for: 1s)
  tap(tab, top_pupil)
  wait(3s)
  expect cured_count(tab) == cured
  tab.reload()
  expect becomes_true(2s, () => cured_count(tab) == cured)

  tab.click("New peacock")
  tab.click("Keep this one")
  wait(200ms)
  expect cured_count(tab) == cured
  tab.click("New peacock")
  tab.click("Uncombed")
  expect becomes_true(2s, () => cured_count(tab) == 0)
}

type Mishap = lost_gpu | reload

fn suffer(tab: BrowserTab, mishap: Mishap) {
  match mishap {
    :lost_gpu => tab.lose_gpu(missing_for: 1s)
    :reload => tab.reload()
  }

  tab.pointer_up()
  wait(2500ms)
}

// The lamp goes down on glaze that's still flowing, and isn't lifted.
fn comb_and_hold_lamp(tab: BrowserTab) {
  drag_through(tab, [vec2(0, 0.3), vec2(0, 0)])
  tab.press("l")
  for k, place in [vec2(0, 0.25), vec2(0, 0), vec2(0.4, -0.3), vec2(0, -0.6)] {
    point_to(tab, place)
    if k == 0 { tab.pointer_down() }
    wait(1s)
  }
}

test "a lamp stroke that's cut short after four seconds leaves the flakes that it would if lifted" {
  set_time_limit(15m)
  calm = open_window(browser: "calm")
  comb_and_hold_lamp(calm)
  calm.pointer_up()
  expected = force_copy_and_read_cured(calm)
  expect expected.size > 9000
  calm.close()

  for mishap in Mishap.all {
    tab = open_window(browser: mishap.name)
    comb_and_hold_lamp(tab)
    suffer(tab, mishap)
    expect cured_count(tab) == expected.size
    expect force_copy_and_read_cured(tab) == expected
    expect tab.stored(:unsent, trail_key) is none
    tab.close()
  }
}

test "a lamp that has only just gone down is kept, through one mishap after another" {
  set_time_limit(15m)
  (tab, calm) = (open_window(), open_window(browser: "calm"))
  expect force_copy_and_read_cured(tab) == [] and force_copy_and_read_cured(calm) == []
  for (x, mishap) in [(F32(0.4), Mishap.reload), (0.6, :lost_gpu), (0.8, :reload)] {
    tab.click("Lamp")
    point_to(tab, vec2(x, -0.2))
    tab.pointer_down()
    wait(200ms)
    suffer(tab, mishap)
    tap(calm, vec2(x, -0.2))
    expect cured_count(tab) == cured_count(calm) > 0
  }
}

test "an old trail cures nothing in a new peacock" {
  set_time_limit(15m)
  tab = open_with_lamp()
  hold_down(tab, breast)
  old_trail = tab.stored(:unsent, trail_key) else panic("the lamp left no trail")
  tab.pointer_up()
  for label in ["New peacock", "Uncombed"] { tab.click(label) }
  wait(300ms)

  // It's as if the page had closed before it could remove that.
  tab.store(:unsent, trail_key, old_trail)
  tab.reload()
  wait(300ms)
  expect force_copy_and_read_cured(tab) == []
}

test "with full storage the person is told once, and what's cured still outlasts the GPU" {
  set_time_limit(15m)
  tab = open_window()
  tab.click("Lamp")
  tap(tab, top_pupil)
  (stored, stored_count) = (tab.stored_file(file_key), cured_count(tab))
  expect warnings(tab) == 0

  tab.set_storage_full(true)
  for x in [F32(0.6), -0.6] { tap(tab, vec2(x, -0.2)) }
  expect warnings(tab) == 1
  before = cured_count(tab)
  point_to(tab, breast)
  tab.pointer_down()
  wait(300ms)
  suffer(tab, :lost_gpu)
  expect before > stored_count and cured_count(tab) - before == cured_by_breast_tap

  // The copy that was stored before is still whole.
  expect tab.stored_file(file_key) == stored
  tab.reload()
  expect becomes_true(2s, () => cured_count(tab) == stored_count)
}

test "the lamp works on a first visit though nothing can be stored" {
  set_time_limit(15m)
  tab = open_window()
  tab.set_storage_full(true)
  tab.click("Lamp")
  tap(tab, breast)
  expect cured_count(tab) == cured_by_breast_tap and warnings(tab) == 1
  expect tab.stored_file(file_key) is none
}

test "a peacock that can't be read is replaced, and the person is told" {
  set_time_limit(15m)
  tab = open_window()
  tab.store_file(file_key, "scraps".bytes)
  tab.reload()
  expect becomes_true(2s, () => tab.has_text(css("body"), "couldn't be read"))
}

test "a copy with all of its flakes in one pane is refused, and a whole peacock is poured" {
  set_time_limit(15m)
  tab = open_window()
  spot = plane.spot_of(breast)
  heaped = poured().map(it => Flake { ..it, spot, is_cured: true })
  tab.store_file(file_key, keepsake.encode(heaped))
  tab.reload()
  expect becomes_true(2s, () => tab.has_text(css("body"), "couldn't be read"))
  expect force_copy_and_read_cured(tab) == []
}

test "a copy that another tab stores, and this one can't read, is left alone" {
  set_time_limit(15m)
  tab = open_window()
  tab.click("Lamp")
  tap(tab, top_pupil)
  before = cured_count(tab)
  tab.hide()
  tab.store_file(file_key, "from a later version".bytes)
  tab.show()
  tap(tab, breast)
  expect warnings(tab) == 1 and cured_count(tab) - before == cured_by_breast_tap
  expect tab.stored_file(file_key)?.text() == "from a later version"
}

data BusyDisk {}

BusyDisk is StoredCopy {
  fn find(self) -> StoredCopy.find { :failed }
}

test "a peacock that couldn't be fetched isn't replaced" with StoredCopy = BusyDisk {} {
  set_time_limit(15m)
  tab = open_window()
  tab.store_file(file_key, "a peacock".bytes)
  tab.click("Lamp")
  tap(tab, breast)
  expect cured_count(tab) == cured_by_breast_tap and warnings(tab) == 1
  expect tab.stored_file(file_key)?.text() == "a peacock" and tab.stored(:unsent, trail_key) is none
}

// Opens the page on this copy, and expects the browser to have it still once some work is done.
fn expect_to_outlast_a_visit(tab: BrowserTab, copy_bytes: [u8], is_full_at_first: Bool = false) {
  tab.store_file(file_key, copy_bytes)
  name = tab.stored_file(file_key)?.name else panic("it was just stored")
  tab.set_storage_full(is_full_at_first)
  tab.reload()
  wait(300ms)
  tab.set_storage_full(false)
  tab.click("Lamp")
  tap(tab, breast)
  expect cured_count(tab) == cured_by_breast_tap
  expect [file_key, "unread {name}"].any(key => tab.stored_file(key)?.body == copy_bytes)
}

test "a peacock from a later version of the page isn't destroyed by this one" {
  set_time_limit(15m)
  var later = keepsake.encode(poured(pattern: :spiral))
  later[0] += 1
  expect_to_outlast_a_visit(open_window(), later)
}

type Damage = empty | cut_short | flake_astray

test "no copy that's refused is lost, even if there's no room to set it aside" {
  set_time_limit(15m)
  var flakes = poured(pattern: :spiral)
  damage = each(Damage.all)
  if damage == :flake_astray { flakes[0].spot = plane.spot_of(vec2(1, -1)) }
  var bytes = keepsake.encode(flakes)
  bytes.truncate(match damage {
    :empty => 0
    :cut_short => 1000
    :flake_astray => bytes.size
  })

  expect_to_outlast_a_visit(open_window(), bytes, is_full_at_first: each(false, true))
}

// A browser that's killed may lose the last minute of what was stored in `:local`.
test "a lamp stroke outlasts a crash of the browser" {
  set_time_limit(15m)
  tab = open_with_lamp()
  hold_down(tab, breast)
  for key in tab.stored_keys(:local) { tab.store(:local, key, none, is_heard: false) }
  suffer(tab, :reload)
  expect cured_count(tab) == cured_by_breast_tap
}

test "a trail that's put back a moment after the page opens is shown" {
  set_time_limit(15m)
  tab = open_with_lamp()
  hold_down(tab, breast)
  text = tab.stored(:unsent, trail_key)
  tab.store(:unsent, trail_key, none)
  suffer(tab, :reload)
  expect cured_count(tab) == 0
  tab.store(:unsent, trail_key, text)
  expect becomes_true(2s, () => cured_count(tab) == cured_by_breast_tap)
}

test "a trail that the last version of the page left is still followed" {
  set_time_limit(15m)
  tab = open_with_lamp()
  hold_down(tab, breast)
  tab.store(:local, trail_key, tab.stored(:unsent, trail_key))
  tab.store(:unsent, trail_key, none)
  suffer(tab, :reload)
  expect cured_count(tab) == cured_by_breast_tap
}

// A site's texts share 5 MB, and its files have room of their own.
test "with no room for the trail, cures that came back after a lost GPU outlast a reload too" {
  set_time_limit(15m)
  tab = open_with_lamp()
  tab.store(:local, "filler", "x".repeat(5 * 1024 * 1024 - 20))
  hold_down(tab, breast)
  expect tab.stored(:unsent, trail_key) is none
  suffer(tab, :lost_gpu)
  expect cured_count(tab) == cured_by_breast_tap
  tab.reload()
  wait(300ms)
  expect cured_count(tab) == cured_by_breast_tap
}

test "combing that never pauses is kept all the same, apart from its last ten seconds" {
  set_time_limit(15m)
  tab = open_window()
  drag_through(tab, [vec2(0, 0.3), vec2(0, 0)])

  // These strokes are on the wall, and only keep the glaze from coming to rest.
  for _ in 0..15 { drag_through(tab, [wall, vec2(1.5, -1)]) }
  tab.lose_gpu(missing_for: 1s)
  wait(2500ms)
  expect not tab.has_text(css(".hint"), "The artist") and force_copy_and_read_cured(tab) == []
  expect percent_flashing(flakes_near(stored_flakes(tab), breast, 0.03), 12 * 60) > 80
}

test "the warning that nothing can be stored stays until it's dismissed" {
  set_time_limit(15m)
  tab = open_window()
  tab.set_storage_full(true)
  tab.click("Lamp")
  tap(tab, breast)
  wait(15s)
  expect warnings(tab) == 1
}

type Phase = held | just_lifted | at_rest

test "whenever the page is left, either the work is kept or the browser asks first" {
  set_time_limit(15m)
  (tool, is_full) =
    each((Tool.comb, false), (Tool.magnet, true), (Tool.lamp, false), (Tool.lamp, true))
  phase = each(Phase.all)
  tab = open_window()
  tab.set_storage_full(is_full)
  tab.click(tool.label)
  point_to(tab, vec2(0, 0.3))
  tab.pointer_down()
  point_to(tab, vec2(0, 0))
  wait(300ms)
  if phase != :held { tab.pointer_up() }
  if phase == :at_rest { wait(2s) }
  tab.reload()
  is_kept = tab.stored_file(file_key) is not none
  was_asked = tab.browser_messages() == ["Leave site?"]
  expect is_kept or was_asked
  if phase == :at_rest { expect (is_kept, was_asked) == (not is_full, is_full) }
}
