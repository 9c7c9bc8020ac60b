// The notebook, as the page shows it.
import test_tabs { BrowserTab, becomes_true, css, wait }
import ./browsing { open_city, text }

with test_tabs

// Goes fast until this day's morning is over, and pauses in the night after it.
pub fn play_through(tab: BrowserTab, day: Size) {
  tab.click("Fast")
  expect becomes_true(120s, () => text(tab, ".commute h2 small") == "on day {day}")
  tab.click("Pause")
}

// Opens the notebook, reads each line, and closes it again.
pub fn read_notebook(tab: BrowserTab) -> List<Text> {
  tab.click("Notebook")
  lines = List.filled_by(
    tab.count(css(".notebook .days")),
    k => tab.texts(css(".notebook tbody tr:nth-child({k + 1}) :is(p, button)")).join(" | "),
  )
  tab.press("escape")
  lines
}

test "the notebook follows the mornings, and the panel says which day its average is for" {
  set_time_limit(16m)
  tab = open_city()
  tab.set_gpu_drawing(false)
  tab.click("Draw it for me")
  tab.click("Notebook")
  expect tab.is_visible(
    "No experiments yet. Change a road, and it gets a line here once it's built."
  )
  expect becomes_true(5s, () => tab.is_visible("0 mornings"))
  tab.click("Close the notebook")

  play_through(tab, 2)
  expect read_notebook(tab) == [
    "Day 1 | 1 road drawn (the shortcut) | Under way | 1 morning, figures for day 2 | 18.6 min | 18.9 min | −0.3 min | 0 | 2,756",
  ]

  tab.click("Normal")
  wait(2s)
  expect text(tab, ".today h2 span") == "Day 3"
  expect text(tab, ".commute h2 > *") == "Average commute on day 2 18.6 min"
}
