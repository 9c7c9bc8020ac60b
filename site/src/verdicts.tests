// What a class would try, on the whole city.
import ./class { Class }
import ./editor { at_pixel }
import ./map/main_roads { Crossing }
import ./map/streets { first_plan }
import ./rules/network { road_of }
import ./rules/night { Who }

test "a side street isn't blamed for what the shortcut goes on doing" {
  set_time_limit(15m)
  var class = Class()
  class.draw_shortcut()
  class.widen_side_street(13)
  expect class.read_on(13) == [
    "One road too many",
    "+4.6 min, compared with no change",
    "23.5 min against 18.9 without the latest change",
    "32,996 people are later for it, 5,408 earlier",
    "+4.6 min since day 1",
  ]

  for day in 14..=25 {
    class.go_to(day)
    change = class.world.survey.comparison else panic("the roads have changed")
    expect (change.minutes, change.later, change.earlier) == (0, 0, 0)
    expect change.minutes_by_district.all(minutes => minutes == 0)
  }

  expect class.read_on(25) == [
    "Hardly any difference",
    "No change from what would have happened anyway",
    "26.0 min against 26.0 without the latest change",
    "0 people are later for it, 0 earlier",
    "+7.2 min since day 1",
  ]

  bars = class.world.survey.days.map(day => day.trend)
  expect bars[5..13].all(bar => bar is :longer) and bars[13..].all(bar => bar is :same)
}

test "erasing a street that nobody drives makes nobody later or earlier" {
  set_time_limit(15m)
  (who, pointer, day) = each(
    (Who.everyone, at_pixel(498, 600), 14),
    (Who.one_in_ten, at_pixel(866, 554), 14),
    (Who.one_in_ten, at_pixel(380, 293), 4),
  )
  var class = Class()
  class.choose_on(1, who)
  class.draw_shortcut()
  class.go_to(day - 1)

  var unchanged = copy class
  road = pointer.road_in(class.plan) else panic("there's a street there")
  class.plan.erase(road)
  for morning in day..=day + 12 {
    unchanged.go_to(morning)
    drivers = unchanged.world.city.drivers
    expect drivers.all(driver => driver.route.all(street => road_of(street) != road))
    class.go_to(morning)
    expect class.world.survey.latest?.minutes == unchanged.world.survey.latest?.minutes
  }

  line = class.world.notebook.lines[1]
  expect class.read_on(day + 12)[0] == "Hardly any difference"
  expect line.standing == :judged("Hardly any difference")
  expect line.figures?.later == 0 and line.figures?.earlier == 0
}

test "erasing the shortcut in its good mornings is credited with the bad ones that it averts" {
  set_time_limit(15m)
  var class = Class()
  class.draw_shortcut()
  class.erase_shortcut(3)
  expect class.read_on(4)[2] == "18.9 min against 18.1 without the latest change"
  expect class.read_on(15)[..4] == [
    "Less road, less delay",
    "−5.6 min, compared with no change",
    "18.9 min against 24.4 without the latest change",
    "5,243 people are later for it, 33,828 earlier",
  ]
}

test "erasing the shortcut after its verdict is judged by where the commute was heading" {
  set_time_limit(15m)
  var class = Class()
  class.draw_shortcut()
  class.erase_shortcut(14)
  expect class.read_on(26)[..4] == [
    "Less road, less delay",
    "−6.8 min, compared with no change",
    "19.2 min against 26.0 without the latest change",
    "5,181 people are later for it, 34,672 earlier",
  ]

  // Its drivers all have to find another way at once, which takes two mornings to even out.
  bars = class.world.survey.days.map(day => day.trend)
  expect bars[14..16].all(bar => bar is :longer) and bars[16..].all(bar => bar is :shorter)
}

test "a side street isn't credited with what erasing the shortcut goes on doing" {
  set_time_limit(15m)
  var class = Class()
  class.draw_shortcut()
  class.erase_shortcut(14)
  class.widen_side_street(16)
  expect class.read_on(28)[..3] == [
    "Hardly any difference",
    "No change from what would have happened anyway",
    "19.2 min against 19.2 without the latest change",
  ]
}

test "widening both old bridges helps nearly everyone whom the shortcut delays" {
  set_time_limit(15m)
  var class = Class()
  class.draw_shortcut()
  class.go_to(13)
  for bridge in [Crossing.west_bridge, :east_bridge] { class.plan.widen(class.road(bridge)) }
  expect class.read_on(26)[..4] == [
    "That helped",
    "−9.8 min, compared with no change",
    "16.2 min against 26.0 without the latest change",
    "0 people are later for it, 39,367 earlier",
  ]
}

test "a side street that's widened the night after the shortcut is judged with it" {
  set_time_limit(15m)
  var class = Class()
  class.draw_shortcut()
  class.widen_side_street(2)
  expect class.read_on(13)[0] == "Drivers are adjusting"
  expect class.read_on(14)[..3] == [
    "More road, more delay",
    "+5.1 min, compared with no change",
    "24.0 min against 18.9 without the latest change",
  ]
}

test "a bridge that's erased and put back the next night gets no verdict" {
  set_time_limit(15m)
  var class = Class()
  class.plan.erase(class.road(:west_bridge))
  class.go_to(1)
  class.plan.restore(first_plan)
  for day in 3..14 { expect class.read_on(day)[0] == "Back as it was" }
  expect class.read_on(14)[..3] == [
    "Back as it was",
    "+0.9 min, compared with no change",
    "19.8 min against 18.9 without the latest change",
  ]
}
