// The land and the river, before sunrise.
import gpu
import graphics { Fragment, Sampler, Texture }
import shading {
  Camera2d, Quad, Rgb, Vec2, abs, exp, fract, gray, noise, rgb, smoothstep, transparent, vec2,
}
import ../map/geometry { distance_to_segment }
import ../map/river

const field = rgb(0.003, 0.0042, 0.011)
const woods = rgb(0.0016, 0.0038, 0.0075)
const contour = rgb(0.004, 0.006, 0.01)
const water = rgb(0.003, 0.013, 0.045)
const shore = rgb(0.012, 0.03, 0.055)

const region = Camera2d { top_left: vec2(-90, -110), size: vec2(340, 330) }
const valley_width: F32 = 16

// Each pixel says how far inside the river's valley it is. That's too slow to work out every frame.
pub type Ground { valley: Texture }

data Reach { start: Vec2, end: Vec2 }

pub fn Ground.new() -> Ground {
  course = river.course
  reaches = List.filled_by(course.size - 1, k => Reach { start: course[k], end: course[k + 1] })
  sampler = Sampler { repeats: false, mipmaps: false }
  valley = graphics.create_texture_by_drawing(
    1024,
    1024,
    transparent,
    sampler: sampler,
    (edit pass) => {
      pass.camera = region
      pass.draw_quads(
        gpu.Buffer.of(reaches),
        :max,
        reach => Quad.stroke(reach.start, reach.end, valley_width),
        (pixel, reach) => {
          distance = distance_to_segment(pixel.position_2d(), reach.start, reach.end)
          gray(valley_width - distance).opaque()
        },
      )
    },
  )

  Ground { valley }
}

// `grain` is the width of a pixel on the map. The water reflects the headlights' halo, and the
// neighborhoods' haze lies on the land.
pub fn Ground.color_at(
  self,
  pixel: Fragment,
  grain: F32,
  seconds: F32,
  halo: Texture,
  haze: Texture,
) -> Rgb {
  at = pixel.position_2d()
  inland = valley_width - river.half_width - @valley.sample((at - region.top_left) / region.size).r
  bank = inland + (noise(at / 3) - 0.5) * 0.6
  dry = land_at(pixel, inland) + haze.sample(pixel.uv).rgb()
  wet = water_at(at, bank, seconds, halo.sample(pixel.uv).rgb() + haze.sample(pixel.uv).rgb())
  dry.mix(wet, smoothstep(grain, -grain, bank))
}

// The hills rise away from the river, and are drawn with contour lines as on a school map.
fn land_at(pixel: Fragment, inland: F32) -> Rgb {
  at = pixel.position_2d()
  slanted = vec2(at.x * 0.8 + at.y * 0.6, at.y * 0.8 - at.x * 0.6)
  hills = noise(slanted / 34) * 9 + noise(at / 13) * 2.2 + noise(slanted / 4) * 0.35
  height = (hills + 1) * (0.3 + 0.7 * smoothstep(-4, 13, inland))
  line = smoothstep(pixel.width_of(_ => height) + 0.001, 0, abs(fract(height) - 0.5))
  is_wooded = smoothstep(0.56, 0.62, noise(slanted / 15 + 9) * 0.8 + noise(at / 1.6) * 0.2)
  field.mix(woods, is_wooded) * (0.75 + height * 0.05) + contour * line
}

fn water_at(at: Vec2, bank: F32, seconds: F32, city_light: Rgb) -> Rgb {
  ripples =
    noise(at * vec2(0.7, 2.6) - vec2(0, seconds * 0.7)) * noise(at * vec2(1.3, 3.4) + seconds * 0.3)
  water * (0.8 + ripples * 0.7) + shore * exp(-abs(bank) * 3) + city_light * (0.1 + ripples * 1.4)
}
