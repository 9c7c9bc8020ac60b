// The lines that a class would see, on the whole city.
import ./class { Class }
import ./editor { after, at_pixel, with_long_road }
import ./rules/city { City }
import ./rules/driver { Driver }
import ./rules/plan { ring }
import ./rules/travel_times { across_the_ring, by_avenues }
import ./world { live_a_day, world_of }

pub fn read(lines: [Line]) -> List<Text> {
  lines.map(line => {
    it = line.wording()
    "{it.days}: {it.net_change.join(", ")}. {it.standing}, {it.mornings}: {it.average} against "
      + "{it.without}, {it.difference}, {it.later} later and {it.earlier} earlier"
  })
}

pub const shortcut_under_way = "Day 1: 1 road drawn (the shortcut). Under way, 1 morning, figures for day 2: 18.6 min against 18.9 min, −0.3 min, 0 later and 2,756 earlier"
pub const shortcut_judged = "Day 1: 1 road drawn (the shortcut). One road too many, 12 mornings, figures for day 13: 23.5 min against 18.9 min, +4.6 min, 32,996 later and 5,408 earlier"

test "a line is under way until its twelfth morning, and then keeps that morning's figures" {
  set_time_limit(15m)
  var class = Class()
  class.draw_shortcut()
  class.go_to(2)
  expect read(class.world.notebook.lines) == [shortcut_under_way]
  class.go_to(13)
  expect read(class.world.notebook.lines) == [shortcut_judged]
  expect class.read_on(45)[2].starts_with("26.1 min")
  expect read(class.world.notebook.lines) == [shortcut_judged]
}

test "a line is cut short if another experiment is built first" {
  set_time_limit(15m)
  var class = Class()
  class.draw_shortcut()
  class.erase_shortcut(3)
  class.go_to(15)
  expect read(class.world.notebook.lines) == [
    "Day 1: 1 road drawn (the shortcut). Cut short, 2 mornings, figures for day 3: 18.3 min against 18.9 min, −0.6 min, 0 later and 5,293 earlier",
    "Day 3: 1 road erased (the shortcut). Less road, less delay, 12 mornings, figures for day 15: 18.9 min against 24.4 min, −5.6 min, 5,243 later and 33,828 earlier",
  ]
}

test "a long road that's drawn, and erased by a drag the next day, is no net change" {
  set_time_limit(15m)
  var class = Class()
  class.plan = with_long_road()
  class.go_to(1)
  class.plan = after(class.plan, :erase, [at_pixel(560, 557), at_pixel(1100, 563)])
  class.go_to(14)
  expect class.world.notebook.lines.map(
    line => (line.net_change.join(", "), line.wording().standing)
  ) == [("No net change", "Back as it was")]
}

test "a line is under way even in gridlock, and keeps that as its headline on the twelfth morning" {
  set_time_limit(5m)

  // The side streets can't take this many by noon.
  var world = world_of(City(ring(), List.filled(25_000, Driver(across_the_ring, by_avenues))))
  var plan = ring()
  plan.erase(0)
  for _ in 1..=12 { live_a_day(edit world, plan) }
  expect world.lesson() is :gridlock and world.notebook.lines[0].standing is :under_way
  live_a_day(edit world, plan)
  expect world.notebook.lines[0].standing == :judged("Gridlock")
}
