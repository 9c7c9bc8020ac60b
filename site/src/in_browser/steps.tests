// The steps that the page's tests share. Places are in the map's units, unless they say otherwise.
import shading { Vec2, vec2 }
import test_tabs { BrowserTab, TestColor, becomes_true, css, open_blank_tab, wait }
import ../draw/camera

// The software GPU is slow, so the usual window is small and frames are few.
const small_window = (1000, 560)
pub const laptop = (1366, 768)
pub const phone = (390, 800)

pub fn open_city(address: Str = "/", browser: Str = "tab") -> BrowserTab {
  tab = open_blank_tab(browser)
  tab.add_gpu()
  tab.resize(small_window.0, small_window.1)
  tab.set_frame_rate(4)
  tab.visit(address)
  wait(600ms)
  tab
}

// For a test that doesn't look at the picture. It also waits for a link's city to catch up.
pub fn open_undrawn(
  address: Str = "/",
  browser: Str = "tab",
  window: (Int, Int) = small_window,
) -> BrowserTab {
  tab = open_city(address, browser)
  tab.set_gpu_drawing(false)
  tab.resize(window.0, window.1)
  wait_to_catch_up(tab)
  tab
}

pub fn reload(tab: BrowserTab) {
  tab.reload()
  tab.set_gpu_drawing(false)
  wait_to_catch_up(tab)
}

pub fn start_again(tab: BrowserTab) {
  tab.click("Notebook")
  tab.click("Start again")
  wait_to_catch_up(tab)
}

pub fn wait_to_catch_up(tab: BrowserTab) {
  expect becomes_true(60s, () => tab.count(css(".catching-up")) == 0)
  wait(250ms)
}

// Waits until the panel has this day's figures.
pub fn wait_for_morning(tab: BrowserTab, day: Size) {
  expect becomes_true(120s, () => text(tab, ".commute h2 small") == "on day {day}")
}

// After "Hurry on to the verdict", the page slows down by itself.
pub fn wait_for_the_verdict(tab: BrowserTab) {
  expect becomes_true(120s, () => tab.attribute("Normal", "aria-pressed") == "true")
}

// Goes fast until this day's morning is over, and pauses in the night after it.
pub fn play_through(tab: BrowserTab, day: Size) {
  tab.click("Fast")
  wait_for_morning(tab, day)
  tab.click("Pause")
}

// Lets time pass without the cost of drawing it, and then draws enough for the trails to settle.
pub fn skip(tab: BrowserTab, time: Duration) {
  tab.set_gpu_drawing(false)
  wait(time)
  tab.set_gpu_drawing(true)
  wait(1s)
}

// Where a point of the map is on the canvas.
pub fn on_canvas(tab: BrowserTab, at: Vec2) -> (F64, F64) {
  box = tab.bounding_box(css("canvas"))
  window = vec2(F32(box.width), F32(box.height))
  shown = camera.Focus {}.camera(window)
  pixel = (at - shown.top_left) / shown.size * window
  (pixel.x, pixel.y)
}

pub fn point_at(tab: BrowserTab, x: F32, y: F32) {
  pixel = on_canvas(tab, vec2(x, y))
  tab.point_at(css("canvas"), pixel.0, pixel.1)
}

pub fn click_map(tab: BrowserTab, x: F32, y: F32) {
  point_at(tab, x, y)
  tab.pointer_down()
  tab.pointer_up()
}

pub fn drag_map(tab: BrowserTab, from: (F32, F32), to: (F32, F32)) {
  point_at(tab, from.0, from.1)
  tab.pointer_down()
  point_at(tab, to.0, to.1)
  tab.pointer_up()
}

// A finger lands, slips and lifts, in the canvas's pixels.
pub fn touch(tab: BrowserTab, at: (F64, F64), slip: (F64, F64)) {
  tab.finger_down(css("canvas"), at.0, at.1)
  tab.finger_move(css("canvas"), at.0 + slip.0, at.1 + slip.1)
  tab.finger_up()
}

pub fn follow_someone(tab: BrowserTab) {
  tab.click("Follow")
  click_map(tab, 8, 26)
  wait(500ms)
}

// Gives the address without its site.
pub fn copy_link(tab: BrowserTab) -> Text {
  tab.click("Copy link")
  wait(250ms)
  (tab.copied() else "").strip_prefix("https://page.test") else panic("a link has its site")
}

pub fn color_at(tab: BrowserTab, x: F32, y: F32) -> TestColor {
  pixel = on_canvas(tab, vec2(x, y))
  tab.color_at(css("canvas"), pixel.0, pixel.1)
}

// The brightest color on a short line down the map, which is how to find a thread of traffic.
pub fn brightest_near(tab: BrowserTab, x: F32, y: F32) -> TestColor {
  colors = List.filled_by(5, k => color_at(tab, x, y + F32(k - 2) * 0.2))
  colors.max_by(color => color.r + color.g + color.b) else never
}

pub fn text(tab: BrowserTab, selector: Str) -> Text { tab.texts(css(selector)).join(" ") }

pub fn is_paused_on(tab: BrowserTab, day: Size) -> Bool {
  text(tab, ".today h2 > *") == "Day {day} 6:35"
    and tab.attribute("Pause", "aria-pressed") == "true"
}

// All that the panel and the map's labels say.
pub fn read_page(tab: BrowserTab) -> List<Text> { tab.texts(css(".panel, .labels")) }

// Opens the notebook, reads each line, and closes it again.
pub fn read_notebook(tab: BrowserTab) -> List<Text> {
  tab.click("Notebook")
  lines = List.filled_by(
    tab.count(css(".notebook .days")),
    k => tab.texts(css(".notebook tbody tr:nth-child({k + 1}) :is(p, button)")).join(" | "),
  )
  tab.press("escape")
  lines
}

// What the page says of morning 13, if the shortcut was built on day 1.
pub fn expect_the_paradox(tab: BrowserTab) {
  expect text(tab, ".lesson h2") == "One road too many"
  expect tab.texts(css(".commute p"))[1..3] == [
    "23.5 min against 18.9 without the latest change",
    "32,996 people are later for it, 5,408 earlier",
  ]

  districts = text(tab, ".district > *")
  expect districts.contains("Larkhill +7.0 min") and districts.contains("Heron Point −2.9 min")
  expect text(tab, ".bridge > *")
    == "West Bridge 28,501 cars Shortcut 17,873 cars East Bridge 28,897 cars"
}
