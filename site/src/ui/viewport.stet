// How the canvas's pixels line up with the map.
import shading { Vec2, vec2 }
import extra/gestures { Motion }
import ../draw/camera { Focus }

var window = vec2(1, 1)
var focus = Focus {}

pub live camera = @focus.camera(@window)

// The width of one of the page's pixels, on the map.
pub live grain = @camera.size.x / @window.x

pub fn resize(width: Int, height: Int) { @window = vec2(F32(max(width, 1)), F32(max(height, 1))) }

pub fn point_under(event: PointerEvent) -> Vec2 {
  @camera.top_left + vec2(F32(event.x), F32(event.y)) * @grain
}

pub fn follow(motion: Motion) {
  to = vec2(F32(motion.x), F32(motion.y))
  @focus.move(to - vec2(F32(motion.dx), F32(motion.dy)), to, F32(motion.scale), @window)
}

pub fn turn_wheel(event: PointerEvent) { follow(gestures.wheel(event, always_zooms: true)) }

pub fn press_key(key: KeyEvent) {
  if gestures.key(key, @window.x, @window.y) is some(motion) { follow(motion) }
}
