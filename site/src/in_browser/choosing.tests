// The control for who reconsiders, in the page.
import test_tabs { BrowserTab, css }
import ./steps {
  copy_link, drag_map, is_paused_on, open_undrawn, play_through, read_notebook, read_page, reload,
  start_again, text, wait_for_the_verdict, wait_to_catch_up,
}
import ../link { code_for, shortcut_with }

with test_tabs

fn chosen(tab: BrowserTab) -> Text { text(tab, ".who [aria-pressed=true]") }

// The drivers who took a new route that day, and its average.
fn morning(tab: BrowserTab, day: Size) -> Text {
  play_through(tab, day)
  "{text(tab, ".today p")}: {text(tab, ".commute strong")}"
}

test "everyone can be chosen by keyboard, which isn't a change to the roads, or one to undo" {
  set_time_limit(16m)
  tab = open_undrawn()
  expect tab.texts(css(".who :is(span, button)"))
    == ["Who reconsiders each night", "Nobody", "One in ten", "Everyone"]
  expect chosen(tab) == "One in ten"
  tab.focus("Copy link")
  for key in ["tab", "tab", "tab", "enter"] { tab.press(key) }
  expect chosen(tab) == "Everyone" and tab.is_disabled("Undo")

  expect morning(tab, 1) == ": 18.9 min"
  for day in 2..=3 {
    expect morning(tab, day) == "0 drivers took a new route today: 18.9 min"
  }

  expect read_notebook(tab).is_empty() and copy_link(tab) == "/"
  expect tab.is_visible(
    "Link copied. It opens on day 1. It's a new city, so one in ten will reconsider."
  )

  for undo in ["Undo", "Put back the original roads"] {
    drag_map(tab, (75, 49.5), (85, 50.5))
    expect tab.is_visible("Shortcut")
    tab.click(undo)
    expect not tab.is_visible("Shortcut") and chosen(tab) == "Everyone"
  }
}

test "a night that has begun finishes as it began, and the choice counts from the next" {
  set_time_limit(16m)
  tab = open_undrawn()
  tab.click("Draw it for me")
  play_through(tab, 1)
  expect text(tab, ".today time") == "Night"
  tab.click("Everyone")
  expect copy_link(tab) == "/#{code_for(shortcut_with([], 2, chosen: :everyone))}"
  expect morning(tab, 2) == "2,933 drivers took a new route today: 18.6 min"

  // These are the rest of the 29,156 who'd have gone at once.
  expect morning(tab, 3) == "26,223 drivers took a new route today: 32.5 min"
}

test "a link and a reload have each night's choice, and the one that no night has had yet" {
  set_time_limit(16m)
  tab = open_undrawn()
  tab.click("Everyone")
  tab.click("Draw it for me")
  expect morning(tab, 1) == ": 18.9 min"
  tab.click("One in ten")
  expect morning(tab, 2) == "29,156 drivers took a new route today: 32.5 min"
  tab.click("Nobody")
  lines = read_notebook(tab)

  other = open_undrawn(copy_link(tab), browser: "other")
  expect is_paused_on(other, 3) and chosen(other) == "Nobody" and read_notebook(other) == lines
  page = read_page(other)
  other.close()

  reload(tab)
  expect read_page(tab) == page and chosen(tab) == "Nobody"
  expect morning(tab, 3).ends_with(": 30.9 min") and morning(tab, 4).starts_with("0 drivers")
}

test "going back has the choice of the night before, unless it's canceled" {
  set_time_limit(16m)
  tab = open_undrawn("/#{code_for(shortcut_with([(2, :nobody)], 3))}")
  tab.click("Put back the original roads")
  tab.click("Everyone")
  play_through(tab, 3)
  tab.click("Notebook")
  tab.click("Go back to day 3")
  tab.click("Cancel")
  expect chosen(tab) == "Everyone"

  tab.click("Go back to day 3")
  wait_to_catch_up(tab)
  expect chosen(tab) == "Nobody" and text(tab, ".today p") == "0 drivers took a new route today"

  start_again(tab)
  expect chosen(tab) == "One in ten" and tab.address() == "/"
}

test "the words under the title and on the card follow the choice, and the headline doesn't" {
  set_time_limit(16m)
  tab = open_undrawn()
  tab.click("Nobody")
  tab.click("Draw it for me")
  play_through(tab, 2)
  expect text(tab, ".panel header p")
    == "50,000 people drive to work. Nobody looks for a quicker way."
  expect text(tab, ".lesson :is(h2, p)").starts_with("The shortcut is open But nobody is looking")
  expect tab.texts(css(".commute p")).last() == "About the same as day 1"
  expect read_notebook(tab)[0].ends_with("18.9 min | 18.9 min | About the same | 0 | 0 | Go back")

  tab.click("Everyone")
  expect text(tab, ".panel header p").ends_with("Each night, they all look for a quicker way.")
  expect text(tab, ".lesson :is(h2, p)").starts_with("The shortcut is open Everyone looks")

  tab.click("One in ten")
  expect text(tab, ".panel header p").ends_with("Each night, a few look for a quicker way.")
  expect text(tab, ".lesson p").ends_with("Each night, more of them will hear about it.")
}

// The shortcut has been judged with Nobody, and it's morning 14.
fn after_a_verdict_with_nobody() -> BrowserTab {
  open_undrawn("/#{code_for(shortcut_with([(1, :nobody)], 14))}")
}

test "a class that takes up the card's question can hurry on to a new verdict" {
  set_time_limit(30m)
  tab = after_a_verdict_with_nobody()
  expect text(tab, ".lesson p").ends_with("What if some drivers did?")
  tab.click("One in ten")
  play_through(tab, 15)
  expect text(tab, ".lesson h2") == "The shortcut is open"

  tab.click("Hurry on to the verdict")
  wait_for_the_verdict(tab)
  expect text(tab, ".commute h2 small") == "on day 26"
  expect text(tab, ".lesson h2") == "One road too many"
}

// The chart, the figures, the card and the notebook.
fn findings(tab: BrowserTab) -> List<Text> {
  tab.texts(css(".commute, .lesson"))
    + tab.bounding_boxes(css(".commute rect")).map(bar => bar.height.to_fixed(1))
    + read_notebook(tab)
}

test "a link and a reload have the mornings since a choice that came after the verdict" {
  set_time_limit(30m)
  tab = after_a_verdict_with_nobody()
  tab.click("Everyone")
  play_through(tab, 17)
  lived = findings(tab)
  expect copy_link(tab) == tab.address() and tab.is_visible("Link copied. It opens on day 18.")

  reload(tab)
  expect is_paused_on(tab, 18) and findings(tab) == lived
}
