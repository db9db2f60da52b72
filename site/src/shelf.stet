// Keeps the work in the browser, so that it outlasts a reload or the loss of the GPU. What's kept
// is a copy of the flakes and the lamp's trail since, so nothing is ever cured on the GPU alone.
//
// stored.stet has what's in the browser, backlog.stet what's yet to be copied, and staleness.stet
// whether to look for another tab's work. unread.stet and retry.stet deal with what goes wrong.
import page
import ./backlog
import ./chart { Pane }
import ./glaze { Glaze }
import ./keepsake
import ./retry
import ./staleness
import ./stored { Kept }
import ./studio { Studio }
import ./touch { Touch }
import ./trail { Trail }
import ./unread

// The last copy that was taken, which is at hand even if the browser won't store it.
pub var latest: Kept? = none

pub live is_busy = keep.running or store.running

// Whether some work might be lost if the page were left now.
pub live has_unstored_work = backlog.needs_a_copy or @is_busy or retry.has_missed_a_copy

// The work as it was last kept, or none on a first visit.
pub fn fetch(panes: [Pane]) -> Studio? {
  require panes.size == chart.cell_count
  claim if result is some(studio) { studio.glaze.has_every_share() }

  backlog.note_loss()
  if await fetch_newer(panes) is some(studio) { return studio }
  kept = try @latest
  if not stored.has_whole_trail(kept) { backlog.note_unstored_trail() }
  rebuild(kept, panes)
}

// The stored work, or none if there's none that this tab hasn't got.
pub fn fetch_newer(panes: [Pane]) -> Studio? {
  require panes.size == chart.cell_count
  claim if result is some(studio) { studio.glaze.has_every_share() }

  await until not @is_busy
  staleness.note_look()
  if not retry.can_store { return none }
  kept = try await read_if_newer()
  if rebuild(kept, panes) is some(studio) {
    stored.note_fetched(kept)
    @latest = kept
    return studio
  }

  await pass_over(kept)
  none
}

// A copy that can't be read is set aside if this tab has no work yet. Otherwise it's another tab's,
// and is left alone.
fn pass_over(kept: Kept) {
  if @latest is none {
    stored.note_fetched(kept)
    unread.note_in_the_way(kept)
    if not await unread.set_aside() { retry.note_failure() }
  } else {
    retry.note_failure()
  }

  unread.note_name(kept.name)
}

fn read_if_newer() -> Kept? {
  match await stored.look() {
    :nothing_new => return none
    :newer(file, trail) => {
      name = Files.name(file)
      if unread.name == name { return none }
      if await Files.read_bytes(file) is some(bytes) { return Kept { name, bytes, trail } }
    }
    :failed => {}
  }

  retry.note_failure()
  none
}

fn rebuild(kept: Kept, panes: [Pane]) -> Studio? {
  require panes.size == chart.cell_count
  claim if result is some(studio) { studio.glaze.has_every_share() }

  var studio = Studio(panes, try keepsake.decode(kept.bytes, panes))
  for lamp in kept.trail.touches() {
    invariant studio.glaze.has_every_share()

    studio.step(lamp)
  }

  studio
}

// Keeps a touch of the lamp before it's made. That takes a copy in which the flakes lie as they do
// now, so until there is one this returns false, and the lamp has to wait.
pub fn keep_ahead(lamp: Touch, glaze: Glaze) -> Bool {
  require lamp.tool == :lamp

  if @is_busy { return false }
  if backlog.is_reworked or @latest is none {
    keep(glaze)
    return false
  }

  // Text is stored at once, so this outlasts a reload. If there's no room for it, the stroke is
  // still kept when it ends.
  if edit @latest is some(kept) and kept.trail.add(lamp) and retry.can_store {
    stored.put_trail(kept.trail)
  }

  backlog.note_lamp()
  true
}

pub action keep(glaze: Glaze) {
  restart if running

  backlog.note_copy()
  (name, bytes) = (page.uuid(), keepsake.encode(await glaze.flakes.read()))
  kept = Kept { name, bytes, trail: Trail(name) }
  store(kept.file())
  @latest = kept
}

// The old trail only goes once the copy that takes its place is on disk.
action store(file: File) {
  queue if running

  if retry.can_store and await stored.put_copy(file) {
    stored.put_trail(Trail(Files.name(file)))
  } else {
    retry.note_missed_copy()
  }
}
