// Links and reloads, in the page.
import test_tabs { BrowserTab, css, wait }
import ./steps {
  click_map, copy_link, drag_map, expect_the_paradox, is_paused_on, laptop, open_undrawn,
  play_through, read_notebook, read_page, reload, start_again, text, wait_to_catch_up,
}
import ../link {
  BadLink, bookmark_of, busy_story, code_for, impossible_codes, outdated_code, widened_on_day_14,
  with_bridges,
}
import ../story { Bookmark }

with test_tabs

fn shortcut_link(day: Size) -> Text { "/#{code_for(bookmark_of([(1, with_bridges(2))], day))}" }

const shortcut_line = "Day 1 | 1 road drawn (the shortcut) | One road too many | 12 mornings, figures for day 13 | 23.5 min | 18.9 min | +4.6 min | 32,996 | 5,408 | Go back"
const widened_line = "Day 14 | 2 roads widened (West Bridge, East Bridge) | That helped | 12 mornings, figures for day 26 | 16.2 min | 26.0 min | −9.8 min | 0 | 39,367 | Go back"
const erased_line = "Day 14 | 1 road erased (the shortcut) | Less road, less delay | 12 mornings, figures for day 26 | 19.2 min | 26.0 min | −6.8 min | 5,181 | 34,672 | Set aside"

fn expect_morning_27(tab: BrowserTab) {
  expect is_paused_on(tab, 27)
  play_through(tab, 27)
  expect tab.texts(css(".commute p"))[..3] == [
    "−9.8 min, compared with no change",
    "16.2 min against 26.0 without the latest change",
    "0 people are later for it, 39,423 earlier",
  ]
}

test "a class goes back to try something else, shares that, reloads, and starts again" {
  set_time_limit(120m)
  tab = open_undrawn(shortcut_link(45))
  expect is_paused_on(tab, 14)
  tab.click("Erase the shortcut")
  play_through(tab, 26)
  tab.click("Notebook")
  tab.click("Go back to day 14")
  wait_to_catch_up(tab)
  expect is_paused_on(tab, 14) and text(tab, ".lesson h2") == "One road too many"

  tab.click("Widen")
  for x in [F32(56), 104] { click_map(tab, x, 50) }
  play_through(tab, 29)
  expect read_notebook(tab) == [shortcut_line, widened_line, erased_line]

  tab.click("Normal")
  wait(2s)
  tab.click("Pause")
  tab.click("Draw")
  drag_map(tab, (68, 73), (63, 92))
  address = copy_link(tab)
  expect tab.is_visible("Day 30") and address == "/#{code_for(widened_on_day_14(27))}"
  expect tab.is_visible(
    "Link copied. It opens on day 27. Changes that aren't built yet are left out."
  )

  page = read_page(tab)
  tab.visit("/#{code_for(bookmark_of([(1, with_bridges(0))], 14))}")
  wait(250ms)
  expect text(tab, ".catching-up p").ends_with(" of 14")
  tab.click("Cancel")
  wait(250ms)
  expect read_page(tab) == page and tab.address() == address
  expect read_notebook(tab) == [shortcut_line, widened_line, erased_line]

  other = open_undrawn(address, browser: "other")
  expect read_notebook(other) == [shortcut_line, widened_line]
  expect_morning_27(other)
  other.close()

  reload(tab)
  expect read_notebook(tab) == [shortcut_line, widened_line, erased_line]
  expect_morning_27(tab)

  start_again(tab)
  expect is_paused_on(tab, 1) and tab.count(css(".commute rect")) == 0 and tab.address() == "/"
  expect tab.texts(css(".bridge b")) == ["West Bridge", "East Bridge"]
  expect read_notebook(tab)
    == [shortcut_line, erased_line, widened_line].map(it => it.replace("Go back", "Set aside"))
}

test "a link that's copied at night has that night's roads, and playing adds no steps to Back" {
  set_time_limit(16m)
  tab = open_undrawn()
  tab.click("Draw it for me")
  expect copy_link(tab) == "/"
  play_through(tab, 1)
  expect text(tab, ".today time") == "Night" and copy_link(tab) == shortcut_link(2)
  expect tab.is_visible("Link copied. It opens on day 2.")

  tab.visit("/#{code_for(bookmark_of([(1, with_bridges(3))], 2))}")
  wait_to_catch_up(tab)
  play_through(tab, 3)
  tab.back()
  wait_to_catch_up(tab)
  expect tab.address() == shortcut_link(2) and is_paused_on(tab, 2)
}

test "a reload keeps the set-aside lines, even if it's canceled first, and a link doesn't" {
  set_time_limit(16m)
  tab = open_undrawn(shortcut_link(2))
  start_again(tab)
  reload(tab)
  expect tab.attribute("Normal", "aria-pressed") == "true" and read_notebook(tab).size == 1

  tab.click("Draw it for me")
  play_through(tab, 2)
  lines = read_notebook(tab)
  tab.reload()
  tab.set_gpu_drawing(false)
  tab.click("Cancel")
  play_through(tab, 1)
  reload(tab)
  expect is_paused_on(tab, 3) and lines.size == 2 and read_notebook(tab) == lines

  tab.visit(tab.address())
  wait_to_catch_up(tab)
  expect read_notebook(tab) == lines[..1]
}

test "a bad link is refused with a message, and the city stays as it was" {
  set_time_limit(16m)
  whole = code_for(widened_on_day_14(30))
  cut_short = "/#{whole[..whole.size - 3]}"
  tab = open_undrawn(cut_short)
  expect tab.is_visible(BadLink.damaged.reason) and tab.is_visible("Day 1") and tab.address() == "/"

  tab.click("Draw it for me")
  play_through(tab, 1)
  (page, lines) = (read_page(tab), read_notebook(tab))
  for address in impossible_codes().map(code => "/#{code}") + [cut_short] {
    tab.click("Dismiss")
    tab.visit(address)
    wait(250ms)
    expect tab.is_visible((if address == cut_short { BadLink.damaged } else { :impossible }).reason)
    expect read_page(tab) == page and read_notebook(tab) == lines
    expect tab.address() == shortcut_link(2)
  }
}

test "a link or a reload from an earlier version is refused as that, and leaves a new city" {
  set_time_limit(16m)
  tab = open_undrawn()
  is_the_tabs_own = each(false, true)
  if is_the_tabs_own {
    tab.store(:session, "notebook", `{"code":"` + outdated_code + `","set_aside":[]}`)
  }

  tab.visit("/?#{outdated_code}")  // The "?" makes the page load afresh.
  tab.set_gpu_drawing(false)
  wait(250ms)
  expect tab.is_visible(BadLink.outdated.reason) and tab.is_visible("Day 1")
  expect tab.address() == "/"
}

test "past the limit, the page says where links and reloads stop" {
  set_time_limit(16m)
  notice = "Links and reloads stop at day 2, the last day that fitted."
  busiest = Bookmark { story: busy_story(2, extra: 1998) }
  address = "/#{code_for(busiest)}"
  tab = open_undrawn(address)
  expect is_paused_on(tab, 2) and not tab.is_visible(notice)
  tab.click("Put back the original roads")
  play_through(tab, 2)
  expect tab.is_visible(notice) and tab.address() == address and copy_link(tab) == address
  expect tab.is_visible("Link copied. {notice}")
}

test "the plain address starts a new city in an open tab, with or without a reload" {
  set_time_limit(16m)
  tab = open_undrawn(shortcut_link(2))
  tab.visit(each("/", "/#"))
  tab.set_gpu_drawing(false)
  wait_to_catch_up(tab)
  expect tab.is_visible("Day 1") and tab.attribute("Normal", "aria-pressed") == "true"
  expect read_notebook(tab).is_empty() and tab.address() == "/"
}

test "a browser that stores nothing still sets lines aside, and says that a reload loses them" {
  set_time_limit(16m)
  tab = open_undrawn(shortcut_link(2))
  tab.set_storage_full(true)
  start_again(tab)
  tab.click("Notebook")
  expect tab.is_visible("Set aside")
  expect tab.is_visible("This browser won't keep the set-aside lines through a reload.")
}

// The shortcut's line is set aside, West Bridge is erased, and it's the night after morning 2.
fn with_a_line_set_aside() -> BrowserTab {
  tab = open_undrawn("/#AgACAAEAAQA8AD1Dab2d447b", window: laptop)
  start_again(tab)
  tab.click("Erase")
  click_map(tab, 56, 50)
  play_through(tab, 2)
  tab
}

test "a damaged link that's loaded afresh is refused, and the tab's own city comes back" {
  set_time_limit(16m)
  tab = with_a_line_set_aside()
  lines = read_notebook(tab)
  expect lines.map(line => line.ends_with("Set aside")) == [false, true]

  tab.visit("/?#AgACAAEAAQA8AD1Dab2d4")
  tab.set_gpu_drawing(false)
  wait_to_catch_up(tab)
  expect tab.is_visible(BadLink.damaged.reason) and is_paused_on(tab, 3)
  expect read_notebook(tab) == lines and tab.address() == "/#AgADAAEAAQAAAAEw44ed3125"
}

test "a link that's pasted while another is catching up takes its place" {
  set_time_limit(16m)
  tab = with_a_line_set_aside()
  tab.visit("/#AgAOAAEAAQA8AD1Db111a4f5")
  wait(250ms)
  expect text(tab, ".catching-up p").ends_with(" of 14")

  tab.visit("/#AgADAAEAAQA8AD1D44ef2f45")
  wait_to_catch_up(tab)
  expect is_paused_on(tab, 3) and tab.address() == "/#AgADAAEAAQA8AD1D44ef2f45"
  expect read_notebook(tab) == [
    "Day 1 | 1 road drawn (the shortcut) | Under way | 1 morning, figures for day 2 | 18.6 min | 18.9 min | −0.3 min | 0 | 2,756 | Go back",
  ]
}

test "a link to the shortcut's verdict opens with its figures in the panel and on the map" {
  set_time_limit(30m)
  tab = open_undrawn("/#AgAOAAEAAQA8AD1Db111a4f5", window: laptop)
  expect is_paused_on(tab, 14)
  expect_the_paradox(tab)
}
