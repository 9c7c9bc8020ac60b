// A finger's taps on a phone, where a few pixels are a whole block.
import test_tabs { BrowserTab, css, wait }
import ./browsing { open_city }
import ./notes { play_through, read_notebook }

with test_tabs

fn open_on_a_phone() -> BrowserTab {
  tab = open_city()
  tab.set_gpu_drawing(false)
  tab.resize(390, 800)
  tab.click("Pause")
  wait(250ms)
  tab
}

fn touch(tab: BrowserTab, at: (F64, F64), slip: (F64, F64)) {
  tab.finger_down(css("canvas"), at.0, at.1)
  tab.finger_move(css("canvas"), at.0 + slip.0, at.1 + slip.1)
  tab.finger_up()
}

// What the notebook says was changed on day 1.
fn built(tab: BrowserTab) -> Text {
  play_through(tab, 1)
  [line] = read_notebook(tab) else panic("there should be one line")
  line.split_text(" | ").list()[1]
}

test "a tap on West Bridge that slips by four pixels changes only that" {
  set_time_limit(16m)
  (tool, work) = each(("Erase", "erased"), ("Widen", "widened"))
  tab = open_on_a_phone()
  tab.click(tool)
  touch(tab, (142, 240), (0, each(-4.0, 4.0)))
  expect built(tab) == "1 road {work} (West Bridge)"
}
