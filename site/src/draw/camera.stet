// Which part of the map the canvas shows.
import shading { Camera2d, Vec2 }
import ../map/districts { map_size }

const margin: F32 = 4

// Shows the whole city in the middle of a window, whose size is in pixels.
pub fn fit(window: Vec2) -> Camera2d {
  size = window * ((map_size + margin * 2) / window).max_abs_component()
  Camera2d { top_left: (map_size - size) / 2, size }
}
