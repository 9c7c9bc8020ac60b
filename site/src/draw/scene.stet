// Puts the picture together, from the ground up.
import browser
import gpu
import graphics { Frame, RenderPass, Texture }
import shading { Camera2d, black, exp, transparent }
import ../world { Speed, World }
import ./buildings { Building, Occupancy }
import ./film
import ./glow { Glow }
import ./ground { Ground }
import ./headlights { Headlights }
import ./roads { Stripe }

// What's kept from frame to frame. It can be made again from the world if the GPU is lost.
// `exposed` is how long the camera has been still, in seconds.
pub type Scene {
  ground: Ground,
  day: Size? = none,
  roads: gpu.Buffer<Stripe>,
  buildings: gpu.Buffer<Building>,
  occupancy: Occupancy = Occupancy {},
  glow: Glow,
  headlights: Headlights,
  camera: Camera2d,
  exposed: F32 = 0,
  pub readonly age: F32 = 0,
}

pub fn Scene.new(world: World, camera: Camera2d) -> Scene {
  Scene {
    ground: Ground(),
    roads: gpu.Buffer.of(roads.surfaces(world.city.plan)),
    buildings: gpu.Buffer.of(buildings.along_the_streets()),
    glow: Glow(),
    headlights: Headlights(world.city.drivers.size),
    camera,
  }
}

// Moving the camera starts a new exposure, since the old one would smear.
pub fn Scene.aim(edit self, camera: Camera2d) {
  if camera != @camera { (@camera, @exposed) = (camera, 0) }
}

// For when another world takes the place of the one that was being drawn.
pub fn Scene.start_over(edit self) { (@day, @glow, @exposed) = (none, Glow(), 0) }

// How long a trail lasts, in seconds. When days fly by, a long one also keeps them from flashing.
table shutter(speed: Speed) -> F32 {
  :paused => 0.5
  :slow   => 0.35
  :normal => 0.16
  :fast   => 0.6
}

// `seconds` is the time since the last frame.
pub fn Scene.draw(
  edit self,
  canvas: HTMLCanvasElement,
  world: World,
  marks: [Stripe],
  speed: Speed,
  seconds: F32,
) {
  if @day != world.city.day { @begin_day(world) }
  if world.survey.comparison is some(comparison) { @glow.show(comparison) }
  @glow.ease(seconds)
  @occupancy.ease(world.city.morning, seconds)

  var frame = Frame.new(canvas)
  grain = @camera.size.y / F32(frame.height)
  kept = min(exp(-seconds / shutter(speed)), @exposed / max(@exposed + seconds, 0.001))
  @exposed += seconds
  @age += seconds

  trails = @draw_trails(edit frame, world, grain, kept)
  halo = film.halo(edit frame, trails)
  city = @draw_city(edit frame, halo, grain)
  frame.render_to_screen(black, (edit pass) => {
    pass.camera = @camera
    pass.fill(pixel => {
      lights = film.lift_shadows(trails.sample(pixel.uv).rgb()) + halo.sample(pixel.uv).rgb() * 0.13
      film.develop(city.sample(pixel.uv).rgb() + lights)
    })

    draw_stripes(edit pass, gpu.Buffer.of(marks), grain)
  })
}

fn Scene.begin_day(edit self, world: World) {
  @day = world.city.day
  @roads = gpu.Buffer.of(roads.surfaces(world.open_roads()))
}

fn Scene.draw_glow(self, edit frame: Frame) -> Texture {
  patches = gpu.Buffer.of(@glow.patches())
  frame.render_to_texture(192, 192, transparent, (edit pass) => {
    pass.camera = @camera
    pass.draw_quads(patches, :add, patch => patch.quad(), (pixel, patch) => patch.color_at(pixel))
  })
}

fn Scene.draw_trails(edit self, edit frame: Frame, world: World, grain: F32, kept: F32) -> Texture {
  streaks = gpu.Buffer.of(@headlights.streaks(world.city, world.now()))
  film.expose(edit frame, kept, (edit pass) => {
    pass.camera = @camera
    pass.draw_quads(
      streaks,
      :add,
      streak => streak.quad(grain),
      (pixel, streak) => (streak.light_at(pixel, grain) * (1 - kept)).opaque(),
    )
  })
}

fn Scene.draw_city(self, edit frame: Frame, halo: Texture, grain: F32) -> Texture {
  haze = @draw_glow(edit frame)
  frame.render_to_texture(frame.width, frame.height, transparent, (edit pass) => {
    pass.camera = @camera
    pass.fill(pixel => @ground.color_at(pixel, grain, @age, halo, haze))
    pass.draw_quads(
      @buildings,
      :alpha,
      building => building.quad(grain),
      (pixel, building) => {
        overhead = haze.sample((building.center - @camera.top_left) / @camera.size).rgb()
        building.color_at(pixel, grain, @occupancy, overhead)
      },
    )
    draw_stripes(edit pass, @roads, grain)
  })
}

fn draw_stripes(edit pass: RenderPass, stripes: gpu.Buffer<Stripe>, grain: F32) {
  pass.draw_quads(
    stripes,
    :alpha,
    stripe => stripe.quad(grain),
    (pixel, stripe) => stripe.color_at(pixel, grain),
  )
}
