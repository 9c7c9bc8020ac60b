// The picture, the tools, the panel and the lesson, in the page.
import shading { vec2 }
import test_tabs { BrowserTab, TestColor, becomes_true, css, open_tab, wait }
import ./steps {
  brightest_near, click_map, color_at, drag_map, expect_the_paradox, is_paused_on, laptop,
  on_canvas, open_city, open_undrawn, play_through, point_at, skip, start_again, text,
  wait_for_morning, wait_for_the_verdict,
}
import ../draw/buildings

with test_tabs

test "the map has dark land, a blue river and bridges over it" {
  set_time_limit(8m)
  tab = open_city()
  (land, water, bridge) = (color_at(tab, 150, 90), color_at(tab, 80, 40), color_at(tab, 56, 49.8))
  expect land.b < 45
  expect water.b > 50 and water.b > water.r + 20
  expect bridge.r > water.r + 10
}

test "headlights trace the busy side of a parkway, and leave a dead end dark" {
  set_time_limit(8m)
  tab = open_city()
  eastbound = brightest_near(tab, 63, 92.6)
  expect eastbound.r > 190 and eastbound.g > 140
  expect color_at(tab, 63, 91.3).r < 150 and brightest_near(tab, 87, 50.4).r < 110
}

test "the picture comes back after the GPU has been taken away" {
  set_time_limit(8m)
  tab = open_city()
  tab.lose_gpu(missing_for: 1s)
  wait(3s)
  expect brightest_near(tab, 63, 92.6).r > 190 and color_at(tab, 80, 40).b > 50
}

// Those at home, those who are driving and those at work.
fn car_counts(tab: BrowserTab) -> List<Int> {
  tab.texts(css(".today dd")).filter_map(count => count.replace(",", "").to_int())
}

test "the panel accounts for all the cars, and its clock follows the chosen speed" {
  set_time_limit(8m)
  tab = open_city()
  tab.set_gpu_drawing(false)
  early = car_counts(tab)
  expect early.sum() == 50_000 and early[0] > 30_000 and 8000 < early[1] < 11_000

  tab.click("Pause")
  paused_at = text(tab, ".today time")
  wait(2s)
  expect paused_at == "6:40" and text(tab, ".today time") == paused_at

  tab.press("3")
  wait(1s)
  late = car_counts(tab)
  expect text(tab, ".today time").starts_with("8:1") and late.sum() == 50_000 and late[2] > 45_000
  wait(1s)
  expect tab.is_visible("Day 2")
}

test "a bridge is penciled in as it's dragged, and carries cars the next morning" {
  set_time_limit(16m)
  tab = open_city()
  point_at(tab, 75, 49.5)
  tab.pointer_down()
  point_at(tab, 85, 50.5)
  wait(250ms)
  pencil = color_at(tab, 80, 50)
  expect pencil.b > 240 and pencil.g < 190

  tab.pointer_up()
  wait(250ms)
  expect List.filled_by(5, k => color_at(tab, 79 + F32(k) / 2, 50).b).any(blue => blue > 200)

  skip(tab, 6s)
  traffic = brightest_near(tab, 80, 50.4)
  expect tab.is_visible("Day 2") and traffic.r > 120 and traffic.g > 100
}

test "a new bridge's deck hides the water, even before any cars have crossed it" {
  set_time_limit(16m)
  tab = open_city()
  water = color_at(tab, 66.4, 78.5)
  drag_map(tab, (68, 73), (63, 92))
  tab.set_gpu_drawing(false)
  expect becomes_true(5s, () => tab.is_visible("Day 2"))
  tab.click("Pause")
  skip(tab, 0s)
  deck = color_at(tab, 66.4, 78.5)
  expect water.b > water.r + 35 and deck.b < deck.r + 20
}

test "a road that's widened or erased is marked, and looks that way once the work is done" {
  set_time_limit(16m)
  tab = open_city()
  expect color_at(tab, 104, 48.45).r < 90
  tab.click("Widen")
  for _ in 0..4 { click_map(tab, 104, 50) }
  wait(250ms)
  expect color_at(tab, 104, 50).g > color_at(tab, 104, 50).r + 80

  tab.press("e")
  click_map(tab, 56, 50)
  skip(tab, 2s)
  wait(1s)  // Yesterday's trails take this long to fade from the water.
  (parapet, water) = (brightest_near(tab, 104, 48.45), brightest_near(tab, 56, 50.2))
  expect parapet.r > 100 and water.b > water.r + 15
}

test "the hint and the tools take a bridge that's drawn over West Bridge" {
  set_time_limit(16m)
  tab = open_undrawn(window: laptop)
  drag_map(tab, (51, 50), (68, 50))
  tab.click("Fast")
  expect becomes_true(15s, () => tab.is_visible("Day 4"))
  tab.click("Pause")

  tab.click("Widen")
  point_at(tab, 56, 50)
  expect text(tab, ".hint").starts_with("3 lanes each way")
  click_map(tab, 56, 50)
  expect text(tab, ".hint").starts_with("4 lanes each way")
  tab.click("Erase")
  click_map(tab, 56, 50)
  expect text(tab, ".hint").starts_with("2 lanes each way") and tab.is_visible("West Bridge")
}

test "the last bridge can't be erased, until the other is put back" {
  set_time_limit(8m)
  refusal = "That road has to stay: it's the only way to part of the city."
  tab = open_undrawn()
  tab.click("Pause")
  tab.click("Erase")
  click_map(tab, 56, 50)
  tab.click(each("Undo", "Put back the original roads"))
  click_map(tab, 104, 50)
  expect not tab.is_visible(refusal)
  click_map(tab, 56, 50)
  expect tab.is_visible(refusal)
}

test "the hint counts a road's cars, Draw says why it refuses, and Escape takes back a stroke" {
  set_time_limit(8m)
  tab = open_undrawn(window: laptop)
  play_through(tab, 1)
  tab.click("Widen")
  point_at(tab, 56, 50)
  expect text(tab, ".hint") == "2 lanes each way, 19,890 cars last morning"

  tab.click("Draw")
  drag_map(tab, (51, 50), (61, 50))
  expect tab.is_visible("A road already joins those two junctions.")
  click_map(tab, 51, 50)
  expect tab.is_visible("Drag from one junction to another to draw a road.")

  tab.click("Erase")
  point_at(tab, 56, 50)
  tab.pointer_down()
  expect not tab.is_visible("West Bridge")
  tab.press("escape")
  tab.pointer_up()
  expect tab.is_visible("West Bridge") and tab.is_disabled("Undo")
}

test "a stroke isn't built while it's held, even overnight, but only once it's lifted" {
  set_time_limit(8m)
  tab = open_undrawn()
  tab.click("Erase")
  tab.click("Fast")
  point_at(tab, 56, 50)
  tab.pointer_down()
  expect becomes_true(10s, () => tab.is_visible("Day 3"))
  expect text(tab, ".commute strong") == "18.9 min"

  tab.pointer_up()
  expect becomes_true(10s, () => tab.is_visible("Day 5"))
  expect text(tab, ".commute strong") == "44.5 min"
}

test "a bridge too few brings brake lights and a warm glow, and putting it back a cool one" {
  set_time_limit(16m)
  tab = open_city()
  calm = glow_of_northgate(tab)
  tab.click("Erase")
  click_map(tab, 56, 50)
  skip(tab, 11s)
  queue = brightest_near(tab, 96, 50.5)
  expect queue.r > 200 and queue.g < queue.r - 70

  tab.click("Fast")
  skip(tab, 3s)
  warm = glow_of_northgate(tab)
  expect warm.r > calm.r + 40 and warm.r > warm.b + 30

  tab.click("Undo")
  skip(tab, 10s)
  cool = glow_of_northgate(tab)
  expect cool.b > calm.b + 25 and cool.b > cool.r + 25
}

// The average of a few places, so that no single lamp or street decides it.
fn glow_of_northgate(tab: BrowserTab) -> TestColor {
  colors = List.filled_by(6, k => color_at(tab, 38 + F32(k), 19 + F32(k) * 0.7))
  TestColor {
    r: colors.sum(it => it.r) / 6,
    g: colors.sum(it => it.g) / 6,
    b: colors.sum(it => it.b) / 6,
  }
}

// Adds up the green in some of the buildings whose lights change halfway through the rush.
fn light_of_buildings(tab: BrowserTab, offices: Bool) -> Int {
  chosen =
    buildings.along_the_streets().filter(it => it.is_office == offices and 0.45 < it.seed < 0.65)
  chosen[chosen.size - 16..].sum(building => color_at(tab, building.center.x, building.center.y).g)
}

test "the houses go dark and the offices light up as people get to work" {
  set_time_limit(16m)
  tab = open_city()
  (houses, offices) = (light_of_buildings(tab, false), light_of_buildings(tab, true))
  skip(tab, 9s)
  expect light_of_buildings(tab, false) < houses - 200
  expect light_of_buildings(tab, true) > offices + 100
}

test "the panel and the map's labels report what a lost bridge did" {
  set_time_limit(16m)
  tab = open_undrawn()
  expect tab.is_visible("Timing the first morning")
  expect tab.texts(css(".bridge b")) == ["West Bridge", "East Bridge"]
  tab.click("Erase")
  click_map(tab, 56, 50)
  tab.click("Fast")
  expect becomes_true(10s, () => tab.is_visible("Day 3"))

  expect text(tab, ".commute strong") == "44.5 min" and tab.count(css(".commute rect")) == 2
  expect tab.texts(css(".commute p")) == [
    "+25.6 min, compared with no change",
    "44.5 min against 18.9 without the latest change",
    "39,502 people are later for it, 0 earlier",
    "+25.6 min since day 1",
  ]
  expect text(tab, ".bridge > *") == "East Bridge 40,169 cars"
  expect tab.texts(css(".district > *"))[..4] == ["Larkhill", "+33.2 min", "Northgate", "+35.8 min"]

  bars = tab.bounding_boxes(css(".commute rect"))
  expect (bars[1].height / bars[0].height - 44.5 / 18.9).abs() < 0.05
  (label, map) = (tab.bounding_box(css(".bridge")), tab.bounding_box(css("canvas")))
  expect (label.x + label.width / 2 - map.x - on_canvas(tab, vec2(104.25, 50)).0).abs() < 1
}

// West Bridge is erased on day 1, and put back on day 3.
fn lose_and_regain_a_bridge() -> BrowserTab {
  tab = open_undrawn()
  tab.click("Erase")
  click_map(tab, 56, 50)
  tab.click("Fast")
  expect becomes_true(15s, () => tab.is_visible("Day 3"))
  tab.click("Undo")
  expect becomes_true(15s, () => tab.count(css(".commute rect")) == 5)
  tab.click("Pause")
  tab
}

test "each bar has the color of its own morning's comparison" {
  set_time_limit(16m)
  tab = lose_and_regain_a_bridge()
  days = ["same", "longer", "shorter"].map(
    trend => tab.bounding_boxes(css(".commute rect.{trend}")).map(bar => bar.x)
  )
  bars = tab.bounding_boxes(css(".commute rect")).map(bar => bar.x)
  expect days == [bars[..1], bars[1..3], bars[3..]]
}

test "the chart has labeled lines for day 1, and for the average without the latest change" {
  set_time_limit(16m)
  tab = lose_and_regain_a_bridge()
  expect tab.texts(css(".commute .label")) == ["Day 1", "With no change"]
  (bars, labels) =
    (tab.bounding_boxes(css(".commute rect")), tab.bounding_boxes(css(".commute .label")))
  (dashed, line) =
    (tab.bounding_box(css(".commute line")), tab.bounding_box(css(".commute polyline")))
  expect (dashed.y - bars[0].y).abs() < 1
    and (labels[0].y + labels[0].height / 2 - dashed.y).abs() < 1
  expect (line.x - bars[3].x).abs() < 1
    and (line.x + line.width - bars[4].x - bars[4].width).abs() < 1

  // The line ends at the figure in the caption, on the bars' scale.
  expect tab.texts(css(".commute p"))[1] == "32.1 min against 52.9 without the latest change"
  level = labels[1].y + labels[1].height / 2
  expect ((bars[0].y + bars[0].height - level) / bars[0].height - 52.9 / 18.9).abs() < 0.05
  expect line.y - 1 < level < line.y + line.height + 1
}

test "the lesson's buttons lead from the missing bridge to the paradox" {
  set_time_limit(16m)
  tab = open_city()
  expect text(tab, ".lesson h2") == "The missing bridge" and color_at(tab, 85, 50).g > 220

  tab.set_gpu_drawing(false)
  tab.click("Draw it for me")
  expect text(tab, ".lesson h2") == "Roadworks"
  expect becomes_true(30s, () => text(tab, ".lesson h2") == "The shortcut is open")
  expect text(tab, ".commute p.shorter") == "−0.3 min, compared with no change"

  expect text(tab, ".today p").starts_with("2,")
  tab.click("Hurry on to the verdict")
  wait(30s)
  expect tab.is_visible("Day 14") and tab.attribute("Normal", "aria-pressed") == "true"
  expect text(tab, ".lesson h2") == "One road too many" and tab.is_visible("Shortcut")

  tab.click("Erase the shortcut")
  expect not tab.is_visible("Shortcut")
}

fn card_and_average_on(tab: BrowserTab, day: Size) -> Text {
  wait_for_morning(tab, day)
  "{text(tab, ".lesson h2")}: {text(tab, ".commute strong")}"
}

test "README.md's lesson runs as shown" {
  set_time_limit(30m)
  tab = open_undrawn(window: laptop)
  start_again(tab)
  expect is_paused_on(tab, 1)

  tab.click("Draw it for me")
  tab.click("Hurry on to the verdict")
  expect card_and_average_on(tab, 1) == "Roadworks: 18.9 min"
  expect card_and_average_on(tab, 2) == "The shortcut is open: 18.6 min"
  expect card_and_average_on(tab, 5).starts_with("The shortcut is open")
  expect card_and_average_on(tab, 6).starts_with("The old bridges are filling up")

  wait_for_the_verdict(tab)
  tab.click("Pause")
  expect text(tab, ".commute h2 small") == "on day 13"
  expect_the_paradox(tab)

  tab.click("Erase the shortcut")
  tab.click("Hurry on to the verdict")
  wait_for_the_verdict(tab)
  expect card_and_average_on(tab, 26) == "Less road, less delay: 19.2 min"
  expect tab.is_visible("19.2 min against 26.0 without the latest change")
}

test "P brings back the speed from before the pause, and choosing a speed stops the hurrying" {
  set_time_limit(8m)
  tab = open_undrawn(window: laptop)
  tab.click("Slow")
  for button in ["Pause", "Slow"] {
    tab.press("p")
    expect tab.attribute(button, "aria-pressed") == "true"
  }

  tab.click("Draw it for me")
  tab.click("Hurry on to the verdict")
  expect tab.is_disabled("Hurry on to the verdict")
  tab.click("Slow")
  expect tab.is_enabled("Hurry on to the verdict")
}

test "a pinch zooms in, and doesn't use the tool that its first finger landed with" {
  set_time_limit(8m)
  tab = open_city()
  tab.click("Erase")
  (west, quays) = (on_canvas(tab, vec2(56, 50)), on_canvas(tab, vec2(80, 50)))
  tab.finger_down(css("canvas"), west.0, west.1)
  tab.finger_down(css("canvas"), quays.0, quays.1, finger: 2)
  tab.finger_move(css("canvas"), 2 * west.0 - quays.0, west.1)
  tab.finger_up()
  tab.finger_up(finger: 2)
  wait(250ms)

  // The river's western reach is now twice as far from the middle.
  water = color_at(tab, 32, 30)
  expect water.b > water.r + 30 and tab.is_visible("West Bridge")
}

test "a mouse that moves while a finger is erasing doesn't erase anything" {
  set_time_limit(8m)
  tab = open_undrawn()
  tab.click("Erase")
  west = on_canvas(tab, vec2(45, 50))
  tab.finger_down(css("canvas"), west.0, west.1)
  point_at(tab, 62, 50)
  tab.finger_up()
  expect text(tab, ".lesson h2") == "Roadworks" and tab.is_visible("West Bridge")
}

test "following someone shows their route and their diary, until that's closed" {
  set_time_limit(8m)
  tab = open_city()
  tab.click("Widen")
  point_at(tab, 56, 50)
  expect text(tab, ".hint") == "2 lanes each way"

  tab.click("Follow")
  expect text(tab, ".hint").starts_with("Click a junction to follow")
  click_map(tab, 8, 26)
  wait(500ms)
  expect text(tab, ".diary h2").starts_with("Larkhill to ")
  expect text(tab, ".diary p").starts_with("On the way since 6:4")
  expect color_at(tab, 17, 39).g > color_at(tab, 17, 39).r + 20

  tab.click("Stop following")
  wait(250ms)
  expect tab.count(css(".diary")) == 0 and color_at(tab, 17, 39).g <= color_at(tab, 17, 39).r
}

test "on a phone, the buttons fit in one row under the map" {
  set_time_limit(8m)
  tab = open_city()
  tab.resize(390, 800)
  (first, last) = (tab.bounding_box("Draw"), tab.bounding_box("Fast"))
  expect first.x > 0 and last.x + last.width < 390 and first.y == last.y
  expect last.y + last.height < tab.bounding_box(css(".panel")).y
}

test "a browser with no GPU is told what's missing" {
  tab = open_tab("/")
  expect tab.is_visible("This page needs WebGPU.")
}
