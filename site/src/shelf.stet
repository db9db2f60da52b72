// Keeps the work in the browser, so that it outlasts a reload or the loss of the GPU. What's kept
// is a copy of the flakes and the lamp's trail since, so nothing is ever cured on the GPU alone.
import gpu
import page
import widgets/toasts
import ./chart { Pane }
import ./flake { Flake }
import ./keepsake
import ./studio { Studio }
import ./touch { Touch }
import ./trail { Trail }

const file_key = "peacock"
const trail_key = "lamp"

// Each copy has a name of its own, which is stored as its file's.
data Kept { name: Text, bytes: List<u8>, trail: Trail }

// The last copy that was taken, which is at hand even if the browser won't store it.
var latest: Kept? = none

// Whether the glaze has been stirred, or has been shone on, since a copy was last asked for.
var is_stirred = false
var is_shone_on = false

pub live is_behind = @is_stirred or @is_shone_on
pub live is_busy = keep.running or store.running

// This turns false if the browser's storage fails, so that it's only reported once, and so that a
// peacock that couldn't be fetched isn't replaced.
var can_store = true

// The work as it was last kept, or none on a first visit.
pub fn fetch(panes: [Pane]) -> Studio? {
  require panes.size == chart.cell_count

  (@is_stirred, @is_shone_on) = (false, false)
  if @latest is some(kept) { return rebuild(kept, panes) }
  kept = try await read_stored()
  studio = rebuild(kept, panes) else {
    toasts.show("Your last peacock couldn't be read, so this is a new one.", kind: :warning)
    return none
  }

  @latest = kept
  studio
}

fn rebuild(kept: Kept, panes: [Pane]) -> Studio? {
  require panes.size == chart.cell_count

  var studio = Studio(panes, try keepsake.decode(kept.bytes, panes))
  for lamp in kept.trail.touches() { studio.step(lamp) }
  studio
}

fn read_stored() -> Kept? {
  text = Storage.get(:local, trail_key) else ""
  match await Storage.get_file(file_key) {
    :found(file) => if await Files.read_bytes(file) is some(bytes) {
      name = Files.name(file)
      return Kept { name, bytes, trail: Trail.read(text, name) }
    }
    :missing => return none
    :failed(_) => {}
  }

  give_up_storing()
  none
}

pub fn note_stirring() { @is_stirred = true }

// Keeps a touch of the lamp before it's made. That takes a copy in which the flakes lie as they do
// now, so until there is one this returns false, and the lamp has to wait.
pub fn keep_ahead(lamp: Touch, flakes: gpu.Buffer<Flake>) -> Bool {
  require lamp.tool == :lamp

  if @is_busy { return false }
  if @is_stirred or @latest is none {
    keep(flakes)
    return false
  }

  // Text is stored at once, so this outlasts a reload. If there's no room for it, the stroke is
  // still kept when it ends.
  if edit @latest is some(kept) and kept.trail.add(lamp) and @can_store {
    _ = Storage.set(:local, trail_key, kept.trail.text)
  }

  @is_shone_on = true
  true
}

pub action keep(flakes: gpu.Buffer<Flake>) {
  restart if running

  (@is_stirred, @is_shone_on) = (false, false)
  (name, bytes) = (page.uuid(), keepsake.encode(await flakes.read()))
  store(Files.from_bytes(name, "application/octet-stream", bytes))
  @latest = Kept { name, bytes, trail: Trail(name) }
}

// The old trail only goes once the copy that takes its place is on disk.
action store(file: File) {
  queue if running

  if not @can_store { return }
  if await Storage.set_file(file_key, file) {
    _ = Storage.set(:local, trail_key, none)
  } else {
    give_up_storing()
  }
}

fn give_up_storing() {
  @can_store = false
  toasts.show(
    "This browser can't keep your work, so it will be lost when you leave.",
    kind: :warning,
  )
}
