// Which part of the map the canvas shows. A window's size is in the page's pixels.
import shading { Camera2d, Vec2, vec2 }
import ../map/districts { map_size }

// The pixels that are kept clear around the city, for the words above it and the buttons below.
const margins = vec2(36, 96)

// How much of the map a window has to show for the whole city to fit.
fn size_to_fit(window: Vec2) -> Vec2 {
  window * (map_size / (window - margins).max(window / 2)).max_abs_component()
}

const closest_zoom: F32 = 8

// What a person has chosen to look at. A zoom of 1 shows the whole city.
pub data Focus { center: Vec2 = map_size / 2, zoom: F32 = 1 }

pub fn Focus.camera(self, window: Vec2) -> Camera2d {
  size = size_to_fit(window) / @zoom
  Camera2d { top_left: @center - size / 2, size }
}

// Zooms by `scale`, and brings what was at one pixel to another, as far as the city's edges allow.
pub fn Focus.move(edit self, from: Vec2, to: Vec2, scale: F32, window: Vec2) {
  held = @center + (from / window - 0.5) * @camera(window).size
  @zoom = (@zoom * scale).clamp(1, closest_zoom)
  edge = map_size / (2 * @zoom)
  @center = (held - (to / window - 0.5) * @camera(window).size).max(edge).min(map_size - edge)
}
