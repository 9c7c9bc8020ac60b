import ./rules/plan { ring }
import ./world { small_world }

test "picking a junction again finds a neighbor, and an empty one finds nobody" {
  city = small_world(2).city
  expect next_to_leave(0, city, none) == 0 and next_to_leave(0, city, 0) == 1
  expect next_to_leave(3, city, none) is none
}

test "a diary sets what a driver hoped to save beside what happened" {
  var world = small_world(1), plan = ring()
  expect Diary.of(0, world).entries == ["At home, leaving at 6:00."]

  // The new road takes 18 ticks, and the avenues 40.
  plan.draw(0, 2)
  while world.city.day <= 60 { world.advance(1, :fast, plan, :one_in_ten) }
  world.advance(0.5, :slow, plan, :one_in_ten)
  expect Diary.of(0, world).entries == [
    "On the way since 6:00.",
    "Took 1.2 min on day 60.",
    "Would have taken 2.7 min with no change.",
    "Switched to this route to save 1.5 min.",
  ]
}
