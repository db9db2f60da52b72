// Whether another tab may have kept its work since this one last looked.
import storage
import ./stored { file_key, trail_key }

pub var may_be_stale = false

// No other tab can keep anything during this one's turn.
var is_our_turn = false

live other_copies = storage.watch(file_key, on.outside_change: hear_of_change())
live other_trails = storage.watch(trail_key, on.outside_change: hear_of_trail())

fn hear_of_change() {
  if not @is_our_turn { @may_be_stale = true }
}

// After a crash, the trail is put back a moment after the page opens. Another tab's lamp changes it
// at every step, so this waits for a pause.
action hear_of_trail() {
  restart if running

  await sleep(500ms)
  hear_of_change()
}

// News from another tab may be late, or be missed, so each turn begins with a look.
pub fn begin_turn() { (@is_our_turn, @may_be_stale) = (true, true) }

pub fn end_turn() { @is_our_turn = false }

pub fn note_look() { @may_be_stale = false }
