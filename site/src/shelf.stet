// Keeps the work in the browser, so that it outlasts a reload or the loss of the GPU.
import gpu
import widgets/toasts
import ./chart { Pane }
import ./flake { Flake }
import ./keepsake

const file_key = "peacock"

// The last copy that was taken, which is at hand even if the browser won't store it.
var latest: File? = none

// This turns false if the browser's storage fails, so that it's only reported once, and so that a
// peacock that couldn't be fetched isn't replaced.
var can_store = true

// The flakes as they were last kept, or none on a first visit.
pub fn fetch(panes: [Pane]) -> List<Flake>? {
  require panes.size == chart.cell_count

  file = if @latest is some(kept) { kept } else { try await stored_file() }
  flakes = if await Files.read_bytes(file) is some(bytes) {
    keepsake.decode(bytes, panes)
  } else {
    none
  }

  if flakes is none {
    toasts.show("Your last peacock couldn't be read, so this is a new one.", kind: :warning)
  }

  flakes
}

fn stored_file() -> File? {
  match await Storage.get_file(file_key) {
    :found(file) => return file
    :missing => {}
    :failed(_) => give_up_storing()
  }

  none
}

pub action keep(flakes: gpu.Buffer<Flake>) {
  restart if running

  bytes = keepsake.encode(await flakes.read())
  file = Files.from_bytes(file_key, "application/octet-stream", bytes)
  @latest = file
  if @can_store and not await Storage.set_file(file_key, file) { give_up_storing() }
}

fn give_up_storing() {
  @can_store = false
  toasts.show(
    "This browser can't keep your work, so it will be lost when you leave.",
    kind: :warning,
  )
}
