// Which part of the map the canvas shows.
import shading { Camera2d, Vec2, vec2 }
import ../map/districts { map_size }

// The pixels that are kept clear around the city, for the words above it and the buttons below.
const margins = vec2(36, 96)

// Shows the whole city in the middle of a window, whose size is in the page's pixels.
pub fn fit(window: Vec2) -> Camera2d {
  size = window * (map_size / (window - margins).max(window / 2)).max_abs_component()
  Camera2d { top_left: (map_size - size) / 2, size }
}
