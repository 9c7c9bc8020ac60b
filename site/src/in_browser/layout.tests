// Nothing on the page may hide anything else.
import json
import test_tabs { BoundingBox, BrowserTab, becomes_true, css, wait }
import ./steps { click_map, drag_map, follow_someone, laptop, open_undrawn, phone, play_through }
import ../notebook { Figures, Line }

with test_tabs

fn overlap(a: BoundingBox, b: BoundingBox) -> Bool {
  a.x < b.x + b.width and b.x < a.x + a.width and a.y < b.y + b.height and b.y < a.y + a.height
}

test "the Follow card covers neither the legend nor the day's figures" {
  set_time_limit(8m)
  (window, other) = each((laptop, ".legend"), (phone, ".today"))
  tab = open_undrawn(window: window)
  tab.click("Draw it for me")
  wait(3s)
  tab.click("Fast")
  wait(2s)
  follow_someone(tab)
  expect not overlap(tab.bounding_box(css(".diary")), tab.bounding_box(css(other)))
}

// Phones both ways up, a tablet, laptops and a projector.
const windows: List<(Int, Int)> = [
  (320, 568), (390, 800), (800, 390), (768, 1024), (1000, 560), (1280, 720), (1366, 768),
  (1920, 1080),
]

fn are_all_apart(boxes: [BoundingBox]) -> Bool {
  boxes.all(box => boxes.count(other => overlap(box, other)) == 1)
}

test "in any window, the Follow card comes into view, and no part of the panel covers another" {
  set_time_limit(16m)
  tab = open_undrawn()
  tab.click("Draw it for me")
  tab.click("Fast")
  wait(4s)
  tab.click("Pause")
  for (width, height) in windows {
    tab.resize(width, height)
    wait(250ms)
    follow_someone(tab)
    (card, panel) = (tab.bounding_box(css(".diary")), tab.bounding_box(css(".panel")))
    expect panel.y <= card.y and card.y + card.height <= panel.y + panel.height
    for distance in [0.0, -2000, 2000] {
      tab.scroll_by(css(".panel"), 0, distance)
      expect are_all_apart(tab.bounding_boxes(css(".panel > *")))
    }

    tab.scroll_by(css(".panel"), 0, -2000)
  }
}

test "in any window, who reconsiders shows without scrolling, and stays put as it's chosen" {
  set_time_limit(16m)
  tab = open_undrawn()
  tab.click("Draw it for me")
  play_through(tab, 2)
  for (width, height) in windows {
    tab.resize(width, height)
    wait(250ms)
    (panel, control) = (tab.bounding_box(css(".panel")), tab.bounding_box(css(".who")))
    expect panel.y <= control.y and control.y + control.height <= panel.y + panel.height
    expect not tab.overflows_horizontally(css(".panel"))
    expect are_all_apart(tab.bounding_boxes(css(".who :is(span, button)")))
    for option in ["Nobody", "Everyone", "One in ten"] {
      tab.click(option)
      expect tab.bounding_box(css(".who")) == control
    }
  }
}

// East Bridge is erased, and later put back along with the shortcut. So there are three bridges to
// name, and a figure in each neighborhood.
fn open_with_every_label() -> BrowserTab {
  tab = open_undrawn()
  tab.click("Erase")
  click_map(tab, 104, 50)
  tab.click("Fast")
  expect becomes_true(15s, () => tab.is_visible("Day 3"))
  tab.click("Undo")
  tab.click("Draw")
  drag_map(tab, (75.5, 50), (85, 50))
  expect becomes_true(15s, () => tab.count(css(".commute rect")) == 6)
  tab.click("Pause")
  tab
}

test "on a phone, the bridges are named, and Northgate's figure is clear of Highmoor's" {
  set_time_limit(16m)
  tab = open_with_every_label()
  tab.resize(390, 800)
  wait(250ms)
  expect tab.texts(css(".bridge b")) == ["West Bridge", "Shortcut", "East Bridge"]
  figures = tab.bounding_boxes(css(".district span"))
  expect figures.size == 13 and not overlap(figures[1], figures[6])
}

test "in any window and at any zoom, no labels overlap, and none of the figures is missing" {
  set_time_limit(16m)
  tab = open_with_every_label()
  figures = tab.texts(css(".district span"))
  expect figures.size == 13
  for (width, height) in windows {
    tab.resize(width, height)
    for key in ["+", "+", "+", "-", "-", "-"] {
      tab.press_in(css("canvas"), key)
      wait(250ms)
      expect are_all_apart(tab.bounding_boxes(css(".labels :is(b, span)")))
      expect tab.texts(css(".bridge b")).size == 3 and tab.texts(css(".district span")) == figures
    }
  }
}

// One line is under way, and 29 were set aside before a reload, with the longest of words and
// figures.
fn open_with_a_full_notebook() -> BrowserTab {
  much: List<Text> = [
    "12 roads drawn (including West Bridge, the shortcut)",
    "2 roads widened (West Bridge, East Bridge)",
    "1 road narrowed",
    "31 roads erased",
  ]
  lines = List.filled_by(29, k => Line {
    first_day: 1 + k * 14,
    last_day: 1 + k * 14 + k % 2,
    net_change: if k % 3 == 1 { much } else { ["1 road erased (the shortcut)"] },
    standing: :judged("That made things worse"),
    mornings: 12,
    figures: Figures {
      day: 13 + k * 14,
      minutes: 137.5,
      without: if k % 3 == 0 { 137.5 } else { 18.9 },
      later: 41_180,
      earlier: 211,
    },
  })

  tab = open_undrawn()
  tab.store(:session, "notebook", "\{\"set_aside\": {json.encode(lines)}}")
  tab.reload()
  tab.set_gpu_drawing(false)
  tab.click("Draw it for me")
  play_through(tab, 2)
  tab.click("Notebook")
  tab
}

test "in any window, thirty lines fit across the notebook, and the keyboard reaches the last" {
  set_time_limit(16m)
  tab = open_with_a_full_notebook()
  for (width, height) in windows {
    tab.resize(width, height)
    wait(250ms)
    (book, rows) = (tab.bounding_box(css(".notebook")), tab.bounding_box(css(".data-table")))
    expect book.x >= 0 and book.x + book.width <= F64(width)
    expect book.y >= 0 and book.y + book.height <= F64(height)
    expect tab.count(css(".days")) == 30 and not tab.overflows_horizontally(css(".data-table"))
    expect are_all_apart(
      tab.bounding_boxes(css(".notebook tbody tr:nth-child(-n + 3) :is(p, button)"))
    )
    expect not overlap(rows, tab.bounding_box("Start again"))

    tab.press_in(css(".data-table"), "end")
    expect becomes_true(
      5s,
      () => overlap(rows, tab.bounding_box(css("tbody tr:last-child .figure:nth-child(8)"))),
    )
    tab.press("home")
  }
}
