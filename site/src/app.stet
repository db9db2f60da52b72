// The page: it passes on what the person does, steps the world 60 times a second, and draws it.
import browser
import gpu
import graphics
import router
import extra/zoomable/buttons
import widgets/dialog
import widgets/toasts
import widgets/tooltips
import ./backing { Backing }
import ./backlog
import ./bench
import ./chart { Pane }
import ./controls { Controls, clock_face }
import ./grip
import ./hotkeys
import ./job { Act }
import ./keys
import ./peacock
import ./picture { Painter, Sight }
import ./pointer
import ./pour
import ./retry
import ./ring
import ./shelf
import ./sky
import ./staleness
import ./stored
import ./studio { Studio }
import ./turn
import ./view { View }
import ./viewport
import ./world { World, step_seconds }

with stored.StoredCopy = stored.BrowserCopy {}

// Each pane has its exact count in whatever is drawn or kept, whether it was poured or fetched.
claim before Painter.draw(_, _, glaze, _) { glaze.has_every_share() }
claim before shelf.keep(glaze) { glaze.has_every_share() }

// Nothing goes round the functions that claim when the work may change.
claim never uses World.step except [step]
claim never uses World.start_over except [pour_if_asked]
claim never uses World.take_up except [take_up_newer]
claim never uses pour.flakes except [pour_if_asked, pour_unless_kept]

var screen: HTMLCanvasElement? = none
var has_gpu: Bool? = none

// A browser may take its GPU away, as after a long sleep, and then have none for a while.
task find_gpu {
  loop {
    @has_gpu = await gpu.start()
    if @has_gpu == true {
      await gpu.lost()
      @has_gpu = none
    }

    await sleep(2s)
  }
}

// Nobody is asked to stay for the artist.
task guard_work {
  run while shelf.has_unstored_work and bench.artist_stage is none

  await router.ask_before_leaving("Your latest work hasn't been kept. Leave all the same?")
}

task play {
  run while @has_gpu == true and @screen is some(canvas)

  // A copy that's on its way from a lost GPU will never come.
  _leave = on_exit(() => {
    shelf.keep.stop()
    bench.forget_fill()
    turn.give_way()
  })

  turn.listen()
  panes = peacock.panes()
  kept = await shelf.fetch(panes)
  is_first_visit = kept is none
  var world = World(pour_unless_kept(kept, panes), sky.bearing_at(bench.minute))
  if is_first_visit { world.obey(:call_artist) }
  bench.count_cured(world.studio.glaze.flakes)

  // Whatever was done while there was no picture to see is dropped.
  _ = bench.take_orders()
  bench.forget_work()

  await run_frames(world, panes, canvas, is_first_visit)
}

fn pour_unless_kept(take kept: Studio?, panes: [Pane]) -> Studio {
  require panes.size == chart.cell_count
  claim if old kept is some(studio) {
    identical(result, studio)
  } else {
    result.glaze.has_every_share()
  }

  kept else Studio(panes, pour.flakes(panes, :display))
}

fn run_frames(
  take world: World,
  panes: [Pane],
  canvas: HTMLCanvasElement,
  take is_first_visit: Bool,
) {
  require panes.size == chart.cell_count
  proved require world.studio.glaze.has_every_share()

  var painter = Painter(await backing_of(world, panes)), edition = world.edition
  var last_frame = await Window.next_frame(), unspent = step_seconds / 4.0
  loop {
    invariant world.studio.glaze.has_every_share()

    now = await next_frame() else {
      give_way(edit world)
      continue
    }

    if staleness.may_be_stale and await take_up_newer(edit world, panes) {
      bench.count_cured(world.studio.glaze.flakes)

      // The artist came unasked, and this is no longer a fresh peacock.
      if is_first_visit { world.obey(:dismiss_artist) }
      is_first_visit = false
    }

    // Steps are all the same length. A hidden tab gets no frames, so the gap is limited.
    unspent = min(unspent + (now - last_frame) / 1000.0, 6.25 * step_seconds)
    last_frame = now
    obey_orders(edit world)
    has_work = not world.is_at_rest() or world.fresh_pattern is not none or backlog.needs_a_copy
    if has_work { turn.ask() } else { turn.rest() }
    if pour_if_asked(edit world, panes) {
      bench.forget_work()
      take_stock(world)
    }

    while unspent >= step_seconds {
      invariant world.studio.glaze.has_every_share()

      if not await step(edit world) { break }
      unspent -= step_seconds
    }

    if backlog.is_overdue or (world.is_at_rest() and backlog.needs_a_copy) { take_stock(world) }
    if edition != world.edition {
      painter.set_backing(await backing_of(world, panes))
      edition = world.edition
    }

    draw(edit painter, canvas, world)
  }
}

// The frame waits for this, so that fresh flakes are never seen with the old colors between them.
fn backing_of(world: World, panes: [Pane]) -> Backing {
  require panes.size == chart.cell_count

  Backing(await world.studio.glaze.flakes.read(), panes)
}

fn take_up_newer(edit world: World, panes: [Pane]) -> Bool {
  require panes.size == chart.cell_count
  claim if (old world).studio.glaze.has_every_share() { world.studio.glaze.has_every_share() }

  // Only stored work takes the place of this tab's.
  claim before World.take_up(_, studio) {
    last shelf.fetch_newer returned some(found) and identical(found, studio)
  }

  world.take_up(await shelf.fetch_newer(panes) else return false)
  true
}

// The time of the next frame, or none if the tab has to give way first. A hidden one gets no
// frames.
fn next_frame() -> F64? {
  await race(
    () => some(await Window.next_frame()),
    () => {
      await until turn.must_give_way
      none
    },
  )
}

// A tab that's only hidden will go on with its work when it's next shown.
fn give_way(edit world: World) {
  if turn.is_claimed {
    obey_orders(edit world)
    world.stop_work()
  }

  if backlog.needs_a_copy { take_stock(world) }
  turn.give_way()
}

fn obey_orders(edit world: World) {
  claim identical(world.studio, old world.studio)

  for order in bench.take_orders() { world.obey(order) }
}

fn pour_if_asked(edit world: World, panes: [Pane]) -> Bool {
  require panes.size == chart.cell_count
  claim if (old world).studio.glaze.has_every_share() { world.studio.glaze.has_every_share() }

  // A new peacock is only poured when the person has asked for one, and it's this tab's turn.
  claim before World.start_over(asked, _) {
    last turn.is_ours returned true and asked.fresh_pattern is not none
  }

  if not turn.is_ours() { return false }
  pattern = world.fresh_pattern else return false
  world.start_over(Studio(panes, pour.flakes(panes, pattern)))
  true
}

// Tells the shelf what the next step will do, and returns false if that has to wait.
fn prepare_step(world: World, act: Act) -> Bool {
  if world.is_at_rest() { return true }
  if not turn.is_ours() { return false }
  match act {
    :touch(lamp) if lamp.tool == :lamp => return shelf.keep_ahead(lamp, world.studio.glaze)
    :touch(_) | :fill(_) | :take_back(_) => backlog.note_rework()
    :nothing => if not world.studio.is_still() { backlog.note_rework() }
  }

  true
}

// Returns false if the step has to wait.
fn step(edit world: World) -> Bool {
  // The work only goes on during this tab's turn, and the lamp only once the shelf has its touch.
  claim before World.step(stepped, _) { stepped.is_at_rest() or last turn.is_ours returned true }
  claim before shelf.keep(_) { last turn.is_ours returned true }

  claim before World.step(stepped, _) {
    if stepped.next_act() is :touch(touch) and touch.tool == :lamp {
      last shelf.keep_ahead(lamp, _) returned true and identical(lamp, touch)
    }
  }

  // A fill, or taking one back, is kept at once, and the shelf knows that its last copy won't do
  // for the lamp.
  claim before World.step(stepped, _) {
    if stepped.next_act() is :fill(_) | :take_back(_) { backlog.note_rework called }
  }

  claim if result and (old world).next_act() is :fill(_) | :take_back(_) { take_stock called }

  (act, was_curing) = (world.next_act(), world.is_curing())
  if not prepare_step(world, act) { return false }
  await world.step(bench.is_day_passing)
  glaze = world.studio.glaze
  match act {
    :touch(_) => if world.combing is some(move) { bench.name_hour(move.sample(glaze)) }
    :fill(fill) => bench.count_change(:fill, glaze, fill.marks)
    :take_back(marks) => bench.count_change(:take_back, glaze, marks)
    :nothing => {}
  }

  if act.is_recoloring() or (was_curing and not world.is_curing()) { take_stock(world) }
  true
}

fn take_stock(world: World) {
  // A copy is only taken in this tab's turn, or it could replace another's later work.
  claim before shelf.keep(_) { last turn.is_ours returned true }

  if not turn.is_ours() { return }
  bench.count_cured(world.studio.glaze.flakes)
  shelf.keep(world.studio.glaze)
}

fn draw(edit painter: Painter, canvas: HTMLCanvasElement, world: World) {
  pointer.follow_glass()
  bench.follow(world, ring.at, viewport.pixel)
  graphics.resize_to_display(canvas)
  view = View(canvas.width, canvas.height, viewport.zoom)
  (cursor, marks) = (bench.cursor(world, ring.at), bench.marks(world, grip.would_press))
  sight = Sight { view, sky: world.sky(), cursor, marks }
  painter.draw(canvas, world.studio.glaze, sight)
}

view Page() {
  <main class="dark" on.keydown={hotkeys.press(event)}>
    <div class="stage">
      <canvas
        role="application"
        tabindex="0"
        aria-label="A glass peacock in an arched window. Its feathers are full of tiny mirrors, which flash as the sun goes by. The arrow keys move the tool, and Space holds it down."
        class.on-light={bench.is_on_light}
        on.mount={@screen = element}
        on.pointerdown={pointer.press(event)}
        on.pointermove={pointer.move(event)}
        on.pointerup={pointer.lift(event)}
        on.pointercancel={pointer.cancel(event)}
        on.pointerenter={pointer.enter(event)}
        on.pointerleave={pointer.leave()}
        on.wheel={pointer.turn_wheel(event)}
        on.keydown={keys.press(event)}
        on.keyup={keys.lift(event)}
        on.blur={keys.blur()}
        on.contextmenu={event.prevent_default()}
      ></canvas>
      <buttons.Buttons
        can_zoom_in={viewport.zoom.scale < viewport.most_zoom}
        can_zoom_out={viewport.zoom.scale > 1.0}
        on.zoom={pointer.zoom_by(value)}
      />
      <header class="title" class.away={viewport.zoom.scale > 1.2 and retry.can_store}>
        <h1>"A Peacock" <br/> "of Flakes"</h1>
        <p>
          "{pour.flake_count.with_commas()} flakes" <br/> "{bench.cured_count.with_commas()} cured"
        </p>
        if not retry.can_store { <strong class="badge unkept">"Not kept"</strong> }
      </header>
      <div class="news">
        <div role="status">
          if bench.tally is some(tally) {
            <p class="filled">
              <span><strong>{tally.changed.with_commas()}</strong> " {tally.change.label}, "</span>
              <span><strong>{tally.left.with_commas()}</strong> " cured left"</span>
            </p>
          }
        </div>
        if bench.combed_minute is some(minute) {
          <p class="combed">"Combed for " <strong>{clock_face(minute)}</strong></p>
        }
      </div>
      if @has_gpu == false { <p class="notice">"This page needs WebGPU."</p> }
    </div>
    <Controls/>
    <tooltips.Tooltips/>
    <toasts.ToastList/>
    <dialog.ConfirmDialog/>
  </main>
}
