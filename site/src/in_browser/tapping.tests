// A finger's taps on a phone, where a few pixels are a whole block.
import shading { direction }
import test_tabs { BrowserTab, css, wait }
import ./steps { on_canvas, open_undrawn, phone, play_through, read_notebook, touch }
import ../map/streets { first_plan }

with test_tabs

// What the notebook says was changed on day 1.
fn built(tab: BrowserTab) -> Text {
  play_through(tab, 1)
  [line] = read_notebook(tab) else panic("there should be one line")
  line.split_text(" | ").filter(part => part.contains("road")).join(", ")
}

test "a tap on West Bridge that slips by four pixels changes only that" {
  set_time_limit(16m)
  (tool, work) = each(("Erase", "erased"), ("Widen", "widened"))
  tab = open_undrawn(window: phone)
  tab.click("Pause")
  tab.click(tool)
  touch(tab, (142, 240), (0, each(-4.0, 4.0)))
  expect built(tab) == "1 road {work} (West Bridge)"
}

fn is_a_tap_for_follow(tab: BrowserTab, at: (F64, F64), slip: (F64, F64)) -> Bool {
  tab.click("Follow")
  touch(tab, at, slip)
  wait(250ms)
  if tab.count(css(".diary")) == 0 { return false }
  tab.click("Stop following")
  true
}

// Each touch is on another road, and slips a little farther than the last, in another direction.
test "whatever Follow takes for a tap widens just one road, and draws none" {
  set_time_limit(16m)
  tab = open_undrawn(window: phone)
  tab.click("Pause")
  var taps = 0
  for k in 0..30 {
    (start, end) = first_plan.ends(first_plan.roads[10 + 27 * k])
    slip = direction(2.4 * F32(k)) * (2 + F32(k) / 2.5)
    at = on_canvas(tab, start.mix(end, 0.5))
    if not is_a_tap_for_follow(tab, at, (slip.x, slip.y)) { continue }
    taps += 1
    for tool in ["Widen", "Draw"] {
      tab.click(tool)
      touch(tab, at, (slip.x, slip.y))
    }
  }

  expect 5 < taps < 30 and built(tab) == "{taps} roads widened"
}
