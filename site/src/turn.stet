// Only one tab works on the peacock at a time, or one could move what another had cured. The turn
// is a lock of the browser's, which goes with a tab that's closed. The last tab to ask gets it.
import browser
import tab
import widgets/toasts
import ./retry
import ./shelf
import ./staleness

const name = "peacock"

// A retry has a channel of its own, since any message on the other one stops a tab's work.
const retry_name = "peacock retry"

var is_wanted = false
var is_locked = false
var is_retry_due = false

// Whether another tab is waiting for the lock, to try again.
var is_awaited = false
var other_tabs: BroadcastChannel? = none

// Whether another tab has asked since this one last gave way, or won't let go.
pub var is_claimed = false

// A hidden tab may be frozen, and then couldn't hand the turn over.
pub live must_give_way = @is_claimed or (@is_wanted and not tab.visible)

// Whether this tab may change the glaze: no other can, and it has the work that they left.
pub fn is_ours() -> Bool { @is_wanted and @is_locked and not staleness.may_be_stale }

// Listens for as long as the calling task lasts.
pub fn listen() {
  channel = BroadcastChannel(name)
  channel.on_message(_ => @is_claimed = true)
  @other_tabs = channel
  BroadcastChannel(retry_name).on_message(_ => @is_awaited = true)
}

pub fn ask() {
  if not @is_wanted and @other_tabs is some(channel) { channel.post_message("wanted") }
  @is_wanted = true
}

pub fn give_way() { (@is_wanted, @is_claimed) = (false, false) }

// A tab that has nothing to do keeps its turn, unless another is waiting to try again.
pub fn rest() {
  if @is_awaited { (@is_wanted, @is_awaited) = (false, false) }
}

task lock {
  loop {
    await until @is_wanted or @is_retry_due
    _ = await navigator.locks.request(name, _ => await hold(has_lock: true)) catch _ {
      // With no lock it isn't safe to store anything, so the tab goes on by itself until a retry.
      retry.note_failure()
      @is_retry_due = false
      await hold(has_lock: false)
    }
  }
}

// A retry needs the lock too, but waits until the tab that has it is at rest.
task schedule_retries {
  run while retry.should_try_again

  channel = BroadcastChannel(retry_name)
  loop {
    await sleep(5s)
    await until tab.visible
    if not @is_locked {
      await try_again(has_lock: false)
      channel.post_message("waiting")
    }

    @is_retry_due = true
  }
}

fn try_again(has_lock: Bool) {
  retry.try_again(has_lock)
  await until not retry.try_again.running
}

// Strokes that were made long after the hand drew them would be a surprise, and there's no undo.
task give_up_waiting {
  run while @is_wanted and not @is_locked

  await sleep(5s)
  toasts.show("Another tab has the peacock, and isn't answering. Close it, and try again.")
  @is_claimed = true
}

// The lock isn't let go until the work is on disk.
fn hold(has_lock: Bool) {
  @is_locked = true
  staleness.begin_turn()
  loop {
    await until @is_retry_due or not @is_wanted
    if not (@is_retry_due and has_lock) { break }
    await try_again(has_lock: true)
    @is_retry_due = false
  }

  @is_locked = false
  await until not shelf.is_busy
  staleness.end_turn()
}
