// The page: it finds a GPU, and draws the stall on each frame.
import browser
import gpu
import graphics
import ./look/scene { Scene }
import ./motion/stall { Stall }
import ./rules/weights { Brass }

var screen: HTMLCanvasElement? = none
var has_gpu: Bool? = none

// A browser may take its GPU away, as after a long sleep, and then have none for a while.
task find_gpu {
  loop {
    @has_gpu = await gpu.start()
    if @has_gpu == true {
      await gpu.lost()
      @has_gpu = none
    }

    await sleep(2s)
  }
}

task play {
  run while @has_gpu == true and @screen is some(canvas)

  stall = Stall.new(Brass.all, 1)
  scene = Scene.new()
  opened = await Window.next_frame()
  loop {
    now = await Window.next_frame()
    graphics.resize_to_display(canvas)
    scene.draw(canvas, stall, F32((now - opened) / 1000.0))
  }
}

view Page() {
  <main>
    <canvas role="img" aria-label="A spice stall" on.mount={@screen = element}></canvas>
    if @has_gpu == false { <p>"This page needs WebGPU."</p> }
  </main>
}
