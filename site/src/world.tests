import ./rules/driver { Driver }
import ./rules/plan { ring }
import ./rules/travel_times { across_the_ring, by_avenues }

pub fn world_of(take city: City) -> World { World { city, survey: Survey() } }

// So many cars set out together along the ring's avenues, which take 20 ticks each.
pub fn small_world(cars: Size) -> World {
  drivers = List.filled(cars, Driver(across_the_ring, by_avenues))
  world_of(City(ring(), drivers))
}

test "the city keeps the same pace at any frame rate" {
  var world = small_world(1)
  frames = each(1, 8, 128)
  for _ in 0..2 * frames { world.advance(1 / F64(frames), :slow, ring()) }
  expect world.city.morning.now == 20
}

test "a morning is surveyed once, and a pause holds the night" {
  var world = small_world(4)
  world.advance(9, :paused, ring())
  expect world.city.morning.now == 0

  world.advance(1, :fast, ring())
  world.advance(9, :paused, ring())
  expect world.city.day == 1 and world.city.night is not none

  world.advance(1, :fast, ring())
  expect world.city.day == 2 and world.survey.days.size == 1
}

// Goes on until the next morning has been surveyed. The plan is built in the night after it.
pub fn live_a_day(edit world: World, plan: Plan) {
  surveyed = world.survey.latest?.day
  while world.survey.latest?.day == surveyed { world.advance(1, :fast, plan) }
}
