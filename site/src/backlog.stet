// The work that's been done since a copy of the flakes was last asked for.

// Work that never comes to rest is copied after this many steps, which is ten seconds.
const most_steps = 600

// Flakes that have been moved, turned or recolored are `is_reworked`, and only a new copy will keep
// that. The lamp's trail keeps what `is_shone_on` meanwhile.
data Backlog {
  is_reworked: Bool = false,
  is_shone_on: Bool = false,
  steps: Int = 0,
  is_hurried: Bool = false,
}

var work = Backlog {}

pub live is_reworked = @work.is_reworked
pub live needs_a_copy = @work.is_reworked or @work.is_shone_on

// Whether that copy should be taken now, and not when the work comes to rest.
pub live is_overdue = @needs_a_copy and (@work.is_hurried or @work.steps >= most_steps)

pub fn note_rework() { (@work.is_reworked, @work.steps) = (true, @work.steps + 1) }

pub fn note_lamp() { (@work.is_shone_on, @work.steps) = (true, @work.steps + 1) }

pub fn hurry() { @work.is_hurried = true }

pub fn note_copy() { @work = Backlog {} }

// What was only on a lost GPU has gone with it.
pub fn note_loss() { (@work.is_reworked, @work.is_shone_on) = (false, false) }

// The lamp's work has come back from a trail that there was no room to store.
pub fn note_unstored_trail() { @work.is_shone_on = true }
