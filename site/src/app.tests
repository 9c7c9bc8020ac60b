import shading { Vec2 }
import test_tabs { BrowserTab, TestColor, css, open_blank_tab, open_tab, wait }

with test_tabs

// The software GPU is slow, so the window is small and frames are few.
fn open_city() -> BrowserTab {
  tab = open_blank_tab()
  tab.add_gpu()
  tab.resize(1000, 560)
  tab.set_frame_rate(4)
  tab.visit("/")
  wait(600ms)
  tab
}

// Where a point of the map is on the canvas.
fn on_canvas(tab: BrowserTab, at: Vec2) -> (F64, F64) {
  box = tab.bounding_box(css("canvas"))
  window = vec2(F32(box.width), F32(box.height))
  shown = camera.fit(window)
  pixel = (at - shown.top_left) / shown.size * window
  (pixel.x, pixel.y)
}

fn color_at(tab: BrowserTab, x: F32, y: F32) -> TestColor {
  pixel = on_canvas(tab, vec2(x, y))
  tab.color_at(css("canvas"), pixel.0, pixel.1)
}

test "the map has dark land, a blue river and bridges over it" {
  set_time_limit(2m)
  tab = open_city()
  (land, water, bridge) = (color_at(tab, 150, 90), color_at(tab, 80, 50), color_at(tab, 56, 49.8))
  expect land.b < 45
  expect water.b > 50 and water.b > water.r + 20
  expect bridge.r > water.r + 10
}

test "a browser with no GPU is told what's missing" {
  tab = open_tab("/")
  expect tab.is_visible("This page needs WebGPU.")
}
