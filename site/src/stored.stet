// What the browser has stored: a copy of the flakes as a file, and the lamp's trail since as text.
import ./trail { Trail }

pub const file_key = "peacock"
pub const trail_key = "lamp"

// Finds the stored copy. It's a port so that a test can have that fail.
pub port StoredCopy {
  find() within 1m -> found(File) | missing | failed
}

pub data BrowserCopy {}

pub BrowserCopy is StoredCopy {
  fn find(self) -> StoredCopy.find {
    match await Storage.get_file(file_key) {
      :found(file) => :found(file)
      :missing => :missing
      :failed(_) => :failed
    }
  }
}

// Each copy has a name of its own, which is stored as its file's.
pub data Kept { name: Text, bytes: List<u8>, trail: Trail }

pub fn Kept.file(self) -> File { Files.from_bytes(@name, "application/octet-stream", @bytes) }

// The trail of the copy that this tab last fetched or stored. Anything more is another tab's work.
var known: Trail? = none

pub fn note_fetched(kept: Kept) { @known = kept.trail }

pub fn is_known_copy(kept: Kept) -> Bool { kept.name == @known?.copy_name() }

pub type Found = nothing_new | newer(File, Trail) | failed

// Looks for stored work that this tab hasn't got.
pub fn look() -> Found {
  claim if result is :nothing_new {
    last StoredCopy.find returned :missing or last has_got returned true
  }

  // The trail is read first, since another tab removes that after it has stored a copy.
  text = trail_text()
  file = match await StoredCopy.find() {
    :found(copy_file) => copy_file
    :missing => return :nothing_new
    else => return :failed
  }

  trail = Trail.read(text, Files.name(file))
  if has_got(trail) { :nothing_new } else { :newer(file, trail) }
}

fn has_got(trail: Trail) -> Bool { @known?.has_all_of(trail) == true }

pub fn has_whole_trail(kept: Kept) -> Bool { Trail.read(trail_text(), kept.name) == kept.trail }

// The area `:unsent` outlasts a crash. An earlier version of the page left its trail in `:local`.
fn trail_text() -> Text {
  Storage.get(:unsent, trail_key) else Storage.get(:local, trail_key) else ""
}

// Returns false if the browser won't store it.
pub fn put_copy(file: File) -> Bool {
  if not await Storage.set_file(file_key, file) { return false }
  @known = Trail(Files.name(file))
  true
}

pub fn put_trail(trail: Trail) {
  _ = Storage.set(:unsent, trail_key, if trail.is_empty() { none } else { some(trail.text) })
  @known = trail
}
