// The page, which draws the city on each frame.
import browser
import gpu
import graphics
import shading { vec2 }
import ./draw/camera
import ./draw/scene { Scene }
import ./map/streets { first_plan }

var screen: HTMLCanvasElement? = none
var has_gpu: Bool? = none

// A browser may take its GPU away, as after a long sleep, and then have none for a while.
task find_gpu {
  loop {
    @has_gpu = await gpu.start()
    if @has_gpu == true {
      await gpu.lost()
      @has_gpu = none
    }

    await sleep(2s)
  }
}

task play {
  run while @has_gpu == true and @screen is some(canvas)

  scene = Scene(first_plan)
  loop {
    now = await Window.next_frame()
    graphics.resize_to_display(canvas)
    scene.draw(canvas, camera.fit(vec2(F32(canvas.width), F32(canvas.height))), F32(now / 1000))
  }
}

view Page() {
  <main>
    <canvas
      role="img"
      aria-label="A map of a river city at night."
      on.mount={@screen = element}
    ></canvas>
    if @has_gpu == false { <p>"This page needs WebGPU."</p> }
  </main>
}
