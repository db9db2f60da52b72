// What happens once the browser's storage has failed: the person is warned, and the page tries
// again. turn.stet says when. Warnings stay until they're dismissed, since the person may be
// looking elsewhere.
import widgets/toasts
import ./backlog
import ./shelf
import ./stored
import ./unread

// After a failure, only `try_again` stores anything, so that a peacock that this tab hasn't fetched
// isn't replaced. If that finds one, the tab is on its own for good.
type Standing = in_step | failed | on_its_own
var standing = Standing.in_step

// Whether a copy has been taken that the browser didn't store.
pub var has_missed_a_copy = false

pub live can_store = @standing == :in_step
pub live should_try_again = @standing == :failed

pub fn note_failure() {
  if @can_store { @standing = :failed }
}

pub fn note_missed_copy() {
  @has_missed_a_copy = true
  note_failure()
}

// Only a toast that has a button goes when its task stops.
task warn_of_failure {
  run while not @can_store

  text = "This browser can't keep your work, so it will be lost when you leave."
  _ = await toasts.show_with_button(text, "OK", kind: :warning, duration: 0s)
}

// Without the lock, this only looks for another tab's work. With it, the caller has to hold that
// until this ends. The tools don't wait, so the work may go on meanwhile.
pub action try_again(has_lock: Bool) {
  queue if running

  // Nothing is stored over work that this tab hasn't got, or a copy that hasn't been set aside.
  claim before store_latest() {
    has_lock
      and last has_got_all_that_is_stored returned true
      and last unread.set_aside returned true
  }

  claim never uses Storage.set except [store_latest, unread.set_aside]

  if not @should_try_again or not await has_got_all_that_is_stored() { return }
  if not has_lock or not await unread.set_aside() { return }
  await copy_any_rework()
  await store_latest()
}

fn has_got_all_that_is_stored() -> Bool {
  claim if result { last stored.look returned :nothing_new }

  found = await stored.look()
  if found is :newer(_, _) {
    @standing = :on_its_own
    text = "Another tab has kept a different peacock, so this one won't be kept."
    toasts.show(text, kind: :warning, duration: 0s)
  }

  found is :nothing_new
}

// The frame loop takes a copy that's overdue, unless it has stopped for want of a GPU.
fn copy_any_rework() {
  if backlog.is_reworked {
    backlog.hurry()
    await race(() => await until not backlog.is_overdue, () => await sleep(1s))
  }

  await until not shelf.is_busy
}

// A later copy may be taken while one is being stored.
fn store_latest() {
  while shelf.latest is some(kept) and not stored.is_known_copy(kept) {
    if not await stored.put_copy(kept.file()) { return }
  }

  if shelf.latest is some(kept) { stored.put_trail(kept.trail) }
  (@standing, @has_missed_a_copy) = (:in_step, false)
}
