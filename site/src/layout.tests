// Nothing on the page may hide anything else.
import test_tabs { BoundingBox, BrowserTab, css, wait }
import ./browsing { click_map, open_city }

with test_tabs

fn overlap(a: BoundingBox, b: BoundingBox) -> Bool {
  a.x < b.x + b.width and b.x < a.x + a.width and a.y < b.y + b.height and b.y < a.y + a.height
}

fn open_at(width: Int, height: Int) -> BrowserTab {
  tab = open_city()
  tab.set_gpu_drawing(false)
  tab.resize(width, height)
  wait(250ms)
  tab
}

fn follow_someone(tab: BrowserTab) {
  tab.click("Follow")
  click_map(tab, 8, 26)
  wait(500ms)
}

test "the Follow card covers neither the legend nor the day's figures" {
  set_time_limit(8m)
  (width, height, other) = each((1366, 768, ".legend"), (390, 800, ".today"))
  tab = open_at(width, height)
  tab.click("Draw it for me")
  wait(3s)
  tab.click("Fast")
  wait(2s)
  follow_someone(tab)
  expect not overlap(tab.bounding_box(css(".diary")), tab.bounding_box(css(other)))
}
