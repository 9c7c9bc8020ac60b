// Puts the picture together, from the ground up.
import browser
import gpu
import graphics { Frame }
import shading { Camera2d, black }
import ../rules/plan { Plan }
import ./ground { Ground }
import ./roads { Stroke }

// All that's kept on the GPU. It can be made again from the world if the GPU is lost.
pub type Scene { ground: Ground, roads: gpu.Buffer<Stroke> }

pub fn Scene.new(plan: Plan) -> Scene {
  Scene { ground: Ground(), roads: gpu.Buffer.of(roads.surfaces(plan)) }
}

pub fn Scene.draw(self, canvas: HTMLCanvasElement, camera: Camera2d, seconds: F32) {
  frame = Frame.new(canvas)
  grain = camera.size.y / F32(frame.height)
  frame.render_to_screen(black, (edit pass) => {
    pass.camera = camera
    pass.fill(pixel => @ground.color_at(pixel, grain, seconds, black))
    pass.draw_quads(
      @roads,
      :alpha,
      road => road.quad(grain),
      (pixel, road) => road.color_at(pixel, grain),
    )
  })
}
