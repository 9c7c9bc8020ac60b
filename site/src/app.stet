// The page, which moves the city on and draws it on each frame.
import browser
import gpu
import graphics
import shading { vec2 }
import widgets/tooltips { Tooltips }
import ./draw/camera
import ./draw/scene { Scene }
import ./map/streets { first_plan }
import ./ui/figures
import ./ui/panel { Panel }
import ./ui/playback
import ./ui/toolbar { Toolbar }
import ./world { World }

var screen: HTMLCanvasElement? = none
var has_gpu: Bool? = none
var gpu_was_lost = false

// A browser may take its GPU away, as after a long sleep, and then have none for a while.
task find_gpu {
  loop {
    @has_gpu = await gpu.start()
    if @has_gpu == true {
      await gpu.lost()
      (@has_gpu, @gpu_was_lost) = (none, true)
    }

    await sleep(2s)
  }
}

// The world outlives the GPU, so losing that doesn't lose anyone's city.
task play {
  run while @screen is some(canvas)

  var world = World(), scene: Scene? = none
  var last_frame = await Window.next_frame()
  loop {
    now = await Window.next_frame()

    // A hidden tab gets no frames, so the gap is limited.
    seconds = min(now - replace(edit last_frame, now), 250) / 1000
    if replace(edit @gpu_was_lost, false) { scene = none }
    if @has_gpu != true { continue }

    world.advance(seconds, playback.speed, first_plan)
    figures.copy_from(world)
    graphics.resize_to_display(canvas)
    shown = camera.fit(vec2(F32(canvas.client_width), F32(canvas.client_height)).max(vec2(1, 1)))
    if scene is none { scene = Scene(world, shown) }
    if edit scene is some(picture) {
      picture.aim(shown)
      picture.draw(canvas, world, playback.speed, F32(seconds))
    }
  }
}

view Page() {
  <main class="dark" on.keydown={toolbar.press_key(event)}>
    <Panel/>
    <div class="map">
      <canvas
        role="img"
        aria-label="A map of a river city before dawn, traced by its commuters' headlights."
        on.mount={@screen = element}
      ></canvas>
      if @has_gpu == false { <p class="no-gpu">"This page needs WebGPU."</p> }
      <Toolbar/>
    </div>
    <Tooltips/>
  </main>
}
