// The page, which moves the city on and draws it on each frame.
import browser
import gpu
import graphics
import widgets/toasts { ToastList }
import widgets/tooltips { Tooltips }
import ./draw/marks
import ./draw/roads { Stripe }
import ./draw/scene { Scene }
import ./replay { Replay }
import ./ui/catching_up { Progress }
import ./ui/choice
import ./ui/figures
import ./ui/follower
import ./ui/hint { Hint }
import ./ui/labels { Labels }
import ./ui/notes { Notes }
import ./ui/opening
import ./ui/panel { Panel }
import ./ui/playback
import ./ui/teacher
import ./ui/toolbar { Toolbar }
import ./ui/tools
import ./ui/viewport
import ./world { Speed, World }

const slices_per_frame = 16

var screen: HTMLCanvasElement? = none
var has_gpu: Bool? = none
var gpu_was_lost = false

// A browser may take its GPU away, as after a long sleep, and then have none for a while.
task find_gpu {
  loop {
    @has_gpu = await gpu.start()
    if @has_gpu == true {
      await gpu.lost()
      (@has_gpu, @gpu_was_lost) = (none, true)
    }

    await sleep(2s)
  }
}

// The world outlives the GPU, so losing that doesn't lose anyone's city.
task play {
  run while @screen is some(canvas)

  // Making up the commuters takes too long to do again, so each replay begins with a copy of this.
  start = World()
  var world = copy start, replay: Replay? = none, scene: Scene? = none
  var last_frame = await Window.next_frame()
  loop {
    now = await Window.next_frame()

    // A hidden tab gets no frames, so the gap is limited.
    seconds = min(now - replace(edit last_frame, now), 250) / 1000
    if replace(edit @gpu_was_lost, false) { scene = none }
    if catching_up.go_on(edit replay, start, seconds) is some((arrived, goal)) {
      world = arrived
      opening.arrive_in(world, goal)
      if edit scene is some(picture) { picture.start_over() }
    }

    // While catching up, the last picture stays as it is.
    if catching_up.is_under_way and scene is not none { continue }
    if @has_gpu != true { continue }

    viewport.resize(canvas.client_width, canvas.client_height)
    graphics.resize_to_display(canvas)
    if scene is none { scene = Scene(world, viewport.camera) }
    if edit scene is some(picture) { show_frame(canvas, edit world, edit picture, seconds) }
  }
}

fn show_frame(canvas: HTMLCanvasElement, edit world: World, edit scene: Scene, seconds: F64) {
  roadworks = tools.desk.settled_plan().changes_since(world.open_roads())
  speed = playback.pace(has_roadworks: not roadworks.is_empty())
  if not catching_up.is_under_way { advance(edit world, seconds, speed) }

  figures.copy_from(world)
  follower.copy_from(world)
  scene.aim(viewport.camera)
  scene.draw(canvas, world, marks_on(world, scene.age), speed, F32(seconds))
}

fn marks_on(world: World, seconds: F32) -> List<Stripe> {
  grain = viewport.grain
  var stripes = marks.roadworks(tools.desk.plan, world.open_roads())
  if teacher.is_inviting { stripes.extend(marks.invitation(seconds, grain)) }
  if follower.car is some(car) { stripes.extend(marks.journey(car, world, grain)) }
  if tools.pointer is some(pointer) { stripes.extend(marks.cursor(tools.desk, pointer, grain)) }
  stripes
}

// A computer that can't keep up gets a slower city, and not a jerkier picture.
fn advance(edit world: World, seconds: F64, speed: Speed) {
  deadline = Clock.monotonic() + 12ms
  for _ in 0..slices_per_frame {
    world.advance(seconds / slices_per_frame, speed, tools.desk.settled_plan(), choice.who)
    if Clock.monotonic() > deadline { return }
  }
}

view Page() {
  <main class="dark" on.keydown={toolbar.press_key(event)}>
    <Panel/>
    <div class="map">
      <canvas
        role="img"
        aria-label="A map of a river city before dawn, traced by its commuters' headlights."
        on.mount={@screen = element}
        on.pointerdown={tools.press(event)}
        on.pointermove={tools.move(event)}
        on.pointerup={tools.lift(event)}
        on.pointercancel={tools.lose(event)}
        on.wheel.prevent={viewport.turn_wheel(event)}
        on.contextmenu={event.prevent_default()}
        tabindex="0"
        on.keydown={viewport.press_key(event)}
        on.pointerleave={tools.leave()}
      ></canvas>
      if @has_gpu == true {
        <Labels/>
        <Hint/>
      }
      if @has_gpu == false { <p class="no-gpu">"This page needs WebGPU."</p> }
      <Toolbar/>
    </div>
    <Notes/>
    <Progress/>
    <Tooltips/>
    <ToastList/>
  </main>
}
