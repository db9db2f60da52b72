// The page: it moves the light on, and draws the window on each frame.
import browser
import gpu
import graphics
import ./glaze { Glaze }
import ./peacock
import ./picture { Painter }
import ./pour
import ./sky { Sky }
import ./view { View }

var screen: HTMLCanvasElement? = none
var has_gpu: Bool? = none

// A browser may take its GPU away, as after a long sleep, and then have none for a while.
task find_gpu {
  loop {
    @has_gpu = await gpu.start()
    if @has_gpu == true {
      await gpu.lost()
      @has_gpu = none
    }

    await sleep(2s)
  }
}

task play {
  run while @has_gpu == true and @screen is some(canvas)

  panes = peacock.panes()
  glaze = Glaze(panes, pour.flakes(panes, :display))
  var painter = Painter(), bearing = sky.bearing_at(9 * 60), time: F32 = 0
  var last_frame = await Window.next_frame()
  loop {
    now = await Window.next_frame()

    // A hidden tab gets no frames, so the gap is limited.
    seconds = F32(min(now - last_frame, 100.0) / 1000.0)
    last_frame = now
    (bearing, time) = (sky.later(bearing, seconds), time + seconds)
    graphics.resize_to_display(canvas)
    painter.draw(canvas, View(canvas.width, canvas.height), glaze, Sky(bearing, time))
  }
}

view Page() {
  <main>
    <canvas role="img" aria-label="A glass peacock" on.mount={@screen = element}></canvas>
    if @has_gpu == false { <p>"This page needs WebGPU."</p> }
  </main>
}
