// What a camera would do to the light: a long exposure, a halo, and highlights that burn to white.
import graphics { Extent, Frame, RenderPass, Texture }
import shading { Rgb, Vec2, black, exp, gray, transparent, vec2 }

// Draws over what's left of the earlier frames. `kept` is the share of them that's left.
pub fn expose(edit frame: Frame, kept: F32, draw: fn(edit RenderPass)) -> Texture {
  frame.render_to_persistent_texture(0, frame.width, frame.height, (edit pass, before) => {
    pass.fill(pixel => pixel.sample(before, pixel.uv).rgb() * kept)
    draw(edit pass)
  })
}

// A parkway has a hundred times the traffic of a side street, and both have to show.
pub fn lift_shadows(light: Rgb) -> Rgb { light * (max(light.r, light.b) + 0.004).pow(-0.4) }

const halo_height = 180

pub fn halo(edit frame: Frame, exposure: Texture) -> Texture {
  width: Extent = (halo_height * frame.width / frame.height).clamp(1, 1024)
  texel = vec2(1 / F32(width), 1 / F32(halo_height))
  small = frame.render_to_texture(
    width,
    halo_height,
    transparent,
    (edit pass) => pass.fill(pixel => {
      var sum = black
      for k in 0..16 {
        sum += exposure.sample(pixel.uv + (vec2(F32(k % 4), F32(k / 4)) - 1.5) * texel / 4).rgb()
      }

      lift_shadows(sum / 16)
    }),
  )

  wide = blur(edit frame, small, vec2(texel.x, 0))
  blur(edit frame, wide, vec2(0, texel.y))
}

fn blur(edit frame: Frame, picture: Texture, step: Vec2) -> Texture {
  frame.render_to_texture(
    picture.width,
    picture.height,
    transparent,
    (edit pass) => pass.fill(pixel => {
      var sum = black
      for k in -10..=10 {
        sum += picture.sample(pixel.uv + step * F32(k)).rgb() * exp(-F32(k).abs() * 0.42)
      }

      sum * 0.21
    }),
  )
}

pub fn develop(light: Rgb) -> Rgb {
  burnt = light + gray(light.g * light.g * 0.12)
  burnt.map(amount => 1 - exp(-amount))
}
