// A stored copy that this page can't read. It's never destroyed, since another version may be able
// to read it.
import widgets/toasts
import ./stored { Kept }

// The last such copy, so that it's only read and reported once.
pub var name: Text? = none

// One that a new peacock is to replace, until there's been room to set it aside.
var in_the_way: Kept? = none

pub fn note_name(copy_name: Str) { @name = copy_name }

pub fn note_in_the_way(kept: Kept) { @in_the_way = kept }

// Returns false if a copy is still in the way.
pub fn set_aside() -> Bool {
  kept = @in_the_way else return true
  if not await Storage.set_file("unread {kept.name}", kept.file()) { return false }
  @in_the_way = none
  text = "Your last peacock couldn't be read, so this is a new one."
  toasts.show(text, kind: :warning, duration: 0s)
  true
}
