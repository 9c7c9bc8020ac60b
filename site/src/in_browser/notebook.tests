// The notebook, as the page shows it.
import test_tabs { BrowserTab, becomes_true, css, wait }
import ./steps {
  click_map, color_at, is_paused_on, open_city, open_undrawn, play_through, read_notebook,
  read_page, skip, start_again, text, wait_to_catch_up,
}

with test_tabs

test "the notebook follows the mornings, and the panel says which day its average is for" {
  set_time_limit(16m)
  tab = open_undrawn()
  tab.click("Draw it for me")
  tab.click("Notebook")
  expect tab.is_visible(
    "No experiments yet. Change a road, and it gets a line here once it's built."
  )
  expect becomes_true(5s, () => tab.is_visible("0 mornings"))
  tab.click("Close the notebook")

  play_through(tab, 2)
  expect read_notebook(tab) == [
    "Day 1 | 1 road drawn (the shortcut) | Under way | 1 morning, figures for day 2 | 18.6 min | 18.9 min | −0.3 min | 0 | 2,756 | Go back",
  ]

  tab.click("Normal")
  wait(2s)
  expect text(tab, ".today h2 span") == "Day 3"
  expect text(tab, ".commute h2 > *") == "Average commute on day 2 18.6 min"
}

// The shortcut is built on day 1 and erased on day 3, and it's the night after morning 4.
fn try_two_things() -> BrowserTab {
  tab = open_undrawn()
  tab.click("Draw it for me")
  play_through(tab, 2)
  tab.click("Erase")
  click_map(tab, 80, 50)
  play_through(tab, 4)
  tab
}

test "going back, by keyboard, leaves nothing of the later days but their set-aside lines" {
  set_time_limit(16m)
  tab = try_two_things()
  before = read_notebook(tab)
  click_map(tab, 56, 50)
  tab.click("Follow")
  click_map(tab, 8, 26)
  wait(250ms)
  expect tab.count(css(".diary")) == 1 and not tab.is_visible("West Bridge")

  tab.press_in("Notebook", "enter")
  tab.press_in("Go back to day 3", "enter")
  expect tab.is_visible("Catching up: day 1 of 3") and tab.is_focused("Cancel")
  wait_to_catch_up(tab)
  expect is_paused_on(tab, 3) and tab.is_focused("Notebook")
  expect tab.count(css(".commute rect")) == 2 and text(tab, ".lesson h2") == "The shortcut is open"
  expect tab.texts(css(".bridge b")) == ["West Bridge", "Shortcut", "East Bridge"]
  expect tab.is_disabled("Undo") and tab.count(css(".diary")) == 0
  expect read_notebook(tab) == [
    "Day 1 | 1 road drawn (the shortcut) | Under way | 1 morning, figures for day 2 | 18.6 min | 18.9 min | −0.3 min | 0 | 2,756 | Go back",
    before[1].replace("Go back", "Set aside"),
  ]

  tab.click("Notebook")
  tab.press_in("Clear set-aside lines", "enter")
  expect tab.count(css(".notebook .days")) == 1 and tab.is_focused("Close the notebook")
}

test "catching up takes no edits, and canceling it leaves everything as it was" {
  set_time_limit(16m)
  tab = try_two_things()
  click_map(tab, 56, 50)
  wait(250ms)
  (page, lines) = (read_page(tab), read_notebook(tab))
  for stops_by_key in [false, true] {
    tab.click("Notebook")
    tab.click("Go back to day 3")
    tab.press("control+z")
    if stops_by_key { tab.press("escape") } else { tab.click("Cancel") }
    wait(1s)
    tab.click("Close the notebook")
    expect read_page(tab) == page and read_notebook(tab) == lines and tab.is_enabled("Undo")
  }
}

test "starting again brings back the first morning's picture and panel" {
  set_time_limit(16m)
  tab = open_city()
  tab.click("Erase")
  click_map(tab, 56, 50)
  tab.set_gpu_drawing(false)
  play_through(tab, 2)
  skip(tab, 3s)
  warm = color_at(tab, 40, 20.4)

  start_again(tab)
  expect is_paused_on(tab, 1) and text(tab, ".lesson h2") == "The missing bridge"
  expect tab.is_visible("Timing the first morning")
    and tab.count(css(".commute p, .labels span")) == 0
  expect color_at(tab, 40, 20.4).r < warm.r - 30
  expect color_at(tab, 56, 49.8).r > color_at(tab, 80, 40).r + 10
  expect read_notebook(tab).map(line => line.ends_with("Set aside")) == [true]
}
