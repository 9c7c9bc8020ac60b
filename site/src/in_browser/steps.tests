// Steps for the page's tests, in the map's units.
import shading { Vec2, vec2 }
import test_tabs { BrowserTab, TestColor, css, open_blank_tab, wait }
import ../draw/camera

// The software GPU is slow, so the window is small and frames are few.
pub fn open_city(address: Str = "/", browser: Str = "tab") -> BrowserTab {
  tab = open_blank_tab(browser)
  tab.add_gpu()
  tab.resize(1000, 560)
  tab.set_frame_rate(4)
  tab.visit(address)
  wait(600ms)
  tab
}

// Lets time pass without the cost of drawing it, and then draws enough for the trails to settle.
pub fn skip(tab: BrowserTab, time: Duration) {
  tab.set_gpu_drawing(false)
  wait(time)
  tab.set_gpu_drawing(true)
  wait(1s)
}

// Where a point of the map is on the canvas.
pub fn on_canvas(tab: BrowserTab, at: Vec2) -> (F64, F64) {
  box = tab.bounding_box(css("canvas"))
  window = vec2(F32(box.width), F32(box.height))
  shown = camera.Focus {}.camera(window)
  pixel = (at - shown.top_left) / shown.size * window
  (pixel.x, pixel.y)
}

pub fn point_at(tab: BrowserTab, x: F32, y: F32) {
  pixel = on_canvas(tab, vec2(x, y))
  tab.point_at(css("canvas"), pixel.0, pixel.1)
}

pub fn click_map(tab: BrowserTab, x: F32, y: F32) {
  point_at(tab, x, y)
  tab.pointer_down()
  tab.pointer_up()
}

pub fn color_at(tab: BrowserTab, x: F32, y: F32) -> TestColor {
  pixel = on_canvas(tab, vec2(x, y))
  tab.color_at(css("canvas"), pixel.0, pixel.1)
}

// The brightest color on a short line down the map, which is how to find a thread of traffic.
pub fn brightest_near(tab: BrowserTab, x: F32, y: F32) -> TestColor {
  colors = List.filled_by(5, k => color_at(tab, x, y + F32(k - 2) * 0.2))
  colors.max_by(color => color.r + color.g + color.b) else never
}

pub fn text(tab: BrowserTab, selector: Str) -> Text { tab.texts(css(selector)).join(" ") }
