// Who reconsiders, in the whole city. The shortcut is drawn during morning 1.
import ./class { Class }
import ./map/main_roads { Crossing }
import ./notebook { read, shortcut_judged }

test "a choice that's taken back before nightfall changes nothing" {
  set_time_limit(15m)
  var class = Class()
  class.draw_shortcut()
  class.choose_on(4, :everyone)
  class.wait_a_moment()
  class.choose_on(4, :one_in_ten)
  class.go_to(13)
  expect read(class.world.notebook.lines) == [shortcut_judged]
}

test "if everyone reconsiders, the shortcut is jammed at once, and the commute swings about" {
  set_time_limit(15m)
  var class = Class()
  class.draw_shortcut()
  class.choose_on(1, :everyone)
  expect class.line_on(2)
    == "Under way, 1 morning, figures for day 2: 32.5 min against 18.9 min, +13.6 min, 35,397 later and 5,782 earlier"
  expect class.world.city.switched_last_night == 29_156
  expect [3, 4, 5].map(morning => class.average_on(morning)) == ["50.3", "40.3", "24.7"]
  expect class.line_on(13)
    == "One road too many, 12 mornings, figures for day 13: 37.5 min against 18.9 min, +18.7 min, 33,716 later and 5,983 earlier"
}

test "if nobody reconsiders, no car ever uses the shortcut" {
  set_time_limit(15m)
  var class = Class()
  class.draw_shortcut()
  class.choose_on(1, :nobody)
  for morning in 2..=13 {
    class.go_to(morning)
    expect class.world.survey.latest?.cars_by_road.get(class.road(:quays)) == 0
  }

  expect class.line_on(13)
    == "Hardly any difference, 12 mornings, figures for day 13: 18.9 min against 18.9 min, About the same, 0 later and 0 earlier"
  expect class.read_on(13).last() == "About the same as day 1"
}

test "if drivers stop reconsidering in the shortcut's good mornings, it goes on helping" {
  set_time_limit(15m)
  var class = Class()
  class.draw_shortcut()
  class.choose_on(3, :nobody)
  for morning in 3..=13 {
    expect class.average_on(morning) == "18.3"
    expect (class.world.city.switched_last_night == 0) == (morning >= 4)
  }

  expect class.line_on(13)
    == "That helped, 12 mornings, figures for day 13: 18.3 min against 18.9 min, −0.6 min, 0 later and 5,293 earlier"
}

test "a choice adds no line, cuts none short, and doesn't restart the twelve mornings" {
  set_time_limit(15m)
  var class = Class()
  class.draw_shortcut()
  class.choose_on(4, :everyone)
  expect class.line_on(5)
    == "Under way, 4 mornings, figures for day 5: 32.4 min against 18.9 min, +13.5 min, 35,335 later and 5,803 earlier"
  expect class.world.city.switched_last_night == 21_212
}

test "one night when everyone reconsiders still shows in the verdict" {
  set_time_limit(15m)
  var class = Class()
  class.draw_shortcut()
  class.choose_on(1, :everyone)
  class.choose_on(2, :one_in_ten)
  expect [2, 3].map(morning => class.average_on(morning)) == ["32.5", "30.9"]
  expect class.line_on(13)
    == "One road too many, 12 mornings, figures for day 13: 26.8 min against 18.9 min, +7.9 min, 35,177 later and 5,184 earlier"
}

test "if drivers only start to reconsider after the verdict, the card waits for another" {
  set_time_limit(15m)
  var class = Class()
  class.draw_shortcut()
  class.choose_on(1, :nobody)
  class.go_to(13)
  class.chosen = :one_in_ten
  expect class.card_on(14) is :no_difference
  for morning in 15..=25 {
    card = class.card_on(morning)
    expect card == :early_gains or card == :filling_up
  }

  expect class.card_on(26) is :paradox
  expect class.line_on(26).starts_with("Hardly any difference, 12 mornings, figures for day 13")
}

test "if drivers stop reconsidering after the verdict, the card keeps it" {
  set_time_limit(15m)
  var class = Class()
  class.draw_shortcut()
  class.go_to(13)
  class.chosen = :nobody
  for morning in 13..=16 { expect class.card_on(morning) is :paradox }
}

test "the notebook, the card and a link each count twelve mornings from a different night" {
  set_time_limit(15m)
  var class = Class()
  class.draw_shortcut()
  class.choose_on(1, :nobody)
  class.choose_on(14, :one_in_ten)
  class.choose_on(16, :nobody)
  for morning in 16..=25 {
    expect class.card_on(morning).headline == "The shortcut is open"
  }

  panel = class.read_on(26)
  expect panel[0] == "That helped"
  expect panel[2..4] == [
    "18.3 min against 18.9 without the latest change",
    "0 people are later for it, 5,198 earlier",
  ]

  expect class.line_on(30).starts_with("Hardly any difference, 12 mornings, figures for day 13")
  expect class.day_of_link() == 29
}

test "a choice before the verdict makes a link reach further, but doesn't put the verdict off" {
  set_time_limit(15m)
  var class = Class()
  class.draw_shortcut()
  class.choose_on(8, :nobody)
  expect class.card_on(12).headline == "The old bridges are filling up"
  expect class.card_on(13).headline == "One road too many"
  expect class.read_on(13)[2..4] == [
    "21.3 min against 18.9 without the latest change",
    "29,718 people are later for it, 5,605 earlier",
  ]

  class.go_to(25)
  expect class.day_of_link() == 21
}

test "roads that change while the card is waiting on a choice get their own twelve mornings" {
  set_time_limit(15m)
  var class = Class()
  class.draw_shortcut()
  class.choose_on(1, :nobody)
  class.choose_on(14, :one_in_ten)
  class.go_to(15)
  for bridge in [Crossing.west_bridge, :east_bridge] { class.plan.widen(class.road(bridge)) }
  for morning in 17..=27 {
    expect class.card_on(morning).headline == "Drivers are adjusting"
  }

  expect class.card_on(28).headline == "That helped"
  line = class.world.notebook.lines[1].wording()
  expect [line.average, line.without, line.later, line.earlier]
    == ["16.5 min", "24.5 min", "0", "38,134"]
}
