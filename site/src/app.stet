// The page: it passes on what the person does, steps the world 60 times a second, and draws it.
import browser
import gpu
import graphics
import extra/zoomable/buttons
import widgets/tooltips
import ./bench
import ./controls { Controls }
import ./peacock
import ./picture { Painter, Sight }
import ./pointer
import ./pour
import ./sky
import ./studio { Studio }
import ./view { View }
import ./world { World, step_seconds }

var screen: HTMLCanvasElement? = none
var has_gpu: Bool? = none

// A browser may take its GPU away, as after a long sleep, and then have none for a while.
task find_gpu {
  loop {
    @has_gpu = await gpu.start()
    if @has_gpu == true {
      await gpu.lost()
      @has_gpu = none
    }

    await sleep(2s)
  }
}

task play {
  run while @has_gpu == true and @screen is some(canvas)

  panes = peacock.panes()
  var world = World(Studio(panes, pour.flakes(panes, :display)), sky.bearing_at(bench.minute))
  var painter = Painter()
  var last_frame = await Window.next_frame(), unspent = step_seconds / 4.0
  loop {
    now = await Window.next_frame()

    // Steps are all the same length. A hidden tab gets no frames, so the gap is limited.
    unspent = min(unspent + (now - last_frame) / 1000.0, 6.25 * step_seconds)
    last_frame = now
    for order in bench.take_orders() { world.obey(order) }
    while unspent >= step_seconds {
      world.step(bench.is_day_passing)
      unspent -= step_seconds
    }

    bench.follow(world, pointer.at)
    graphics.resize_to_display(canvas)
    sight = Sight {
      view: View(canvas.width, canvas.height, pointer.zoom),
      sky: world.sky(),
      cursor: bench.cursor(world, pointer.at),
    }

    painter.draw(canvas, world.studio.glaze, sight)
  }
}

view Page() {
  <main class="dark">
    <div class="stage">
      <canvas
        role="img"
        aria-label="A glass peacock in an arched window. Its feathers are full of tiny mirrors, which flash as the sun goes by."
        class.on-light={bench.is_on_light}
        on.mount={@screen = element}
        on.pointerdown={pointer.press(event)}
        on.pointermove={pointer.move(event)}
        on.pointerup={pointer.lift(event)}
        on.pointercancel={pointer.cancel(event)}
        on.pointerleave={pointer.leave()}
        on.wheel={pointer.turn_wheel(event)}
        on.contextmenu={event.prevent_default()}
      ></canvas>
      <buttons.Buttons
        can_zoom_in={pointer.zoom.scale < pointer.most_zoom}
        can_zoom_out={pointer.zoom.scale > 1.0}
        on.zoom={pointer.zoom_by(value)}
      />
      <header class="title" class.away={pointer.zoom.scale > 1.2}>
        <h1>"A Peacock" <br/> "of Flakes"</h1>
      </header>
      if @has_gpu == false { <p class="notice">"This page needs WebGPU."</p> }
    </div>
    <Controls/>
    <tooltips.Tooltips/>
  </main>
}
