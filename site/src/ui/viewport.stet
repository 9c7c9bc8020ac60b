// How the canvas's pixels line up with the map.
import shading { Vec2, vec2 }
import ../draw/camera { fit }

var window = vec2(1, 1)

pub live camera = fit(@window)

// The width of one of the page's pixels, on the map.
pub live grain = @camera.size.x / @window.x

pub fn resize(width: Int, height: Int) { @window = vec2(F32(max(width, 1)), F32(max(height, 1))) }

pub fn point_under(event: PointerEvent) -> Vec2 {
  @camera.top_left + vec2(F32(event.x), F32(event.y)) * @grain
}
