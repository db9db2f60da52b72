// Keeps the work in the browser, so that it outlasts a reload or the loss of the GPU. What's kept
// is a copy of the flakes and the lamp's trail since, so nothing is ever cured on the GPU alone.
import page
import widgets/toasts
import ./backlog
import ./chart { Pane }
import ./glaze { Glaze }
import ./keepsake
import ./staleness
import ./stored { Kept }
import ./studio { Studio }
import ./touch { Touch }
import ./trail { Trail }

// The last copy that was taken, which is at hand even if the browser won't store it.
var latest: Kept? = none

pub live is_busy = keep.running or store.running

// Whether a copy has been taken that the browser didn't store.
var has_missed_a_copy = false

// Whether some work might be lost if the page were left now.
pub live has_unstored_work = backlog.needs_a_copy or @is_busy or @has_missed_a_copy

// Once the browser's storage has failed, only `try_again` stores anything, so that a peacock that
// this tab hasn't fetched isn't replaced. If that finds one, the tab is on its own for good.
type Standing = in_step | failed | on_its_own
var standing = Standing.in_step

pub live can_store = @standing == :in_step
pub live should_try_again = @standing == :failed

// The name of a stored copy that couldn't be read, so that it's only reported once.
var unreadable: Text? = none

// Such a copy, while there's been no room to set it aside.
var to_set_aside: Kept? = none

// The work as it was last kept, or none on a first visit.
pub fn fetch(panes: [Pane]) -> Studio? {
  require panes.size == chart.cell_count
  claim if result is some(studio) { studio.glaze.has_every_share() }

  backlog.note_loss()
  if await fetch_newer(panes) is some(studio) { return studio }
  kept = try @latest
  if not stored.has_whole_trail(kept) { backlog.note_unstored_trail() }
  rebuild(kept, panes)
}

// The stored work, or none if there's none that this tab hasn't got.
pub fn fetch_newer(panes: [Pane]) -> Studio? {
  require panes.size == chart.cell_count
  claim if result is some(studio) { studio.glaze.has_every_share() }

  await until not @is_busy
  staleness.note_look()
  if not @can_store { return none }
  kept = try await read_if_newer()
  if rebuild(kept, panes) is some(studio) {
    stored.note_fetched(kept)
    @latest = kept
    return studio
  }

  if @latest is none {
    stored.note_fetched(kept)
    @to_set_aside = kept
  }

  if @latest is not none or not await set_aside() { note_failure() }
  @unreadable = kept.name
  none
}

fn read_if_newer() -> Kept? {
  match await stored.look() {
    :nothing_new => return none
    :newer(file, trail) => {
      name = Files.name(file)
      if @unreadable == name { return none }
      if await Files.read_bytes(file) is some(bytes) { return Kept { name, bytes, trail } }
    }
    :failed => {}
  }

  note_failure()
  none
}

// Returns false if a copy that couldn't be read is still in the way. Another version of the page
// may be able to read it.
fn set_aside() -> Bool {
  kept = @to_set_aside else return true
  if not await Storage.set_file("unread {kept.name}", kept.file()) { return false }

  @to_set_aside = none
  warn("Your last peacock couldn't be read, so this is a new one.")
  true
}

fn rebuild(kept: Kept, panes: [Pane]) -> Studio? {
  require panes.size == chart.cell_count
  claim if result is some(studio) { studio.glaze.has_every_share() }

  var studio = Studio(panes, try keepsake.decode(kept.bytes, panes))
  for lamp in kept.trail.touches() {
    invariant studio.glaze.has_every_share()

    studio.step(lamp)
  }

  studio
}

// Keeps a touch of the lamp before it's made. That takes a copy in which the flakes lie as they do
// now, so until there is one this returns false, and the lamp has to wait.
pub fn keep_ahead(lamp: Touch, glaze: Glaze) -> Bool {
  require lamp.tool == :lamp

  if @is_busy { return false }
  if backlog.is_reworked or @latest is none {
    keep(glaze)
    return false
  }

  // Text is stored at once, so this outlasts a reload. If there's no room for it, the stroke is
  // still kept when it ends.
  if edit @latest is some(kept) and kept.trail.add(lamp) and @can_store {
    stored.put_trail(kept.trail)
  }

  backlog.note_lamp()
  true
}

pub action keep(glaze: Glaze) {
  restart if running

  backlog.note_copy()
  (name, bytes) = (page.uuid(), keepsake.encode(await glaze.flakes.read()))
  kept = Kept { name, bytes, trail: Trail(name) }
  store(kept.file())
  @latest = kept
}

// The old trail only goes once the copy that takes its place is on disk.
action store(file: File) {
  queue if running

  if @can_store and await stored.put_copy(file) {
    stored.put_trail(Trail(Files.name(file)))
  } else {
    @has_missed_a_copy = true
    note_failure()
  }
}

// ## After a failure

pub fn note_failure() {
  if @can_store { @standing = :failed }
}

// Only a toast that has a button goes when its task stops.
task warn_of_failure {
  run while not @can_store

  text = "This browser can't keep your work, so it will be lost when you leave."
  _ = await toasts.show_with_button(text, "OK", kind: :warning, duration: 0s)
}

// Without the lock, this only looks for another tab's work. With it, the caller has to hold that
// until this ends. The tools don't wait, so the work may go on meanwhile.
pub action try_again(has_lock: Bool) {
  queue if running

  // Nothing is stored over work that this tab hasn't got, or a copy that hasn't been set aside.
  claim before store_latest() {
    has_lock and last has_got_all_that_is_stored returned true and last set_aside returned true
  }

  claim never uses Storage.set except [store_latest, set_aside]

  if not @should_try_again or not await has_got_all_that_is_stored() { return }
  if not has_lock or not await set_aside() { return }
  await copy_any_rework()
  await store_latest()
}

// A later copy may be taken while one is being stored.
fn store_latest() {
  while @latest is some(kept) and not stored.is_known_copy(kept) {
    if not await stored.put_copy(kept.file()) { return }
  }

  if @latest is some(kept) { stored.put_trail(kept.trail) }
  (@standing, @has_missed_a_copy) = (:in_step, false)
}

fn has_got_all_that_is_stored() -> Bool {
  claim if result { last stored.look returned :nothing_new }

  found = await stored.look()
  if found is :newer(_, _) {
    @standing = :on_its_own
    warn("Another tab has kept a different peacock, so this one won't be kept.")
  }

  found is :nothing_new
}

// The frame loop takes a copy that's overdue, unless it has stopped for want of a GPU.
fn copy_any_rework() {
  if backlog.is_reworked {
    backlog.hurry()
    await race(() => await until not backlog.is_overdue, () => await sleep(1s))
  }

  await until not @is_busy
}

// It stays until it's dismissed, since the person may be looking elsewhere.
fn warn(text: Str) { toasts.show(text, kind: :warning, duration: 0s) }
