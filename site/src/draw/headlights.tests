import ../rules/plan { ring }
import ../world { small_world }

test "a car is drawn on the right, and its streak starts where the last one ended" {
  var world = small_world(2), lights = Headlights(2)
  world.advance(1.1, :slow, ring(), :one_in_ten)
  first = lights.streaks(world.city, world.now())[1]
  expect (first.end.x - 5).abs() < 0.01 and 0 < first.end.y < half_width(2)

  world.advance(0.2, :slow, ring(), :one_in_ten)
  second = lights.streaks(world.city, world.now())[1]
  expect second.start == first.end and (second.end.x - 6).abs() < 0.01 and second.braking == 0
}

test "a queue shows brake lights, and takes up its share of the street" {
  var world = small_world(340), lights = Headlights(340)
  world.advance(2, :slow, ring(), :one_in_ten)
  streaks = lights.streaks(world.city, world.now())
  expect streaks.size == 340
  expect (streaks[339].end.x - 5).abs() < 0.05 and streaks[339].braking == 1
  expect locate(200, world.city, world.now()) == streaks[200].end
}
