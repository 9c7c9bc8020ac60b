import ./rules/driver { Driver }
import ./rules/plan { ring }
import ./rules/travel_times { across_the_ring, by_avenues, by_side_streets }

pub fn world_of(take city: City) -> World { World { city, survey: Survey() } }

// So many cars set out together along the ring's avenues, which take 20 ticks each.
pub fn small_world(cars: Size) -> World {
  drivers = List.filled(cars, Driver(across_the_ring, by_avenues))
  world_of(City(ring(), drivers))
}

test "the city keeps the same pace at any frame rate" {
  var world = small_world(1)
  frames = each(1, 8, 128)
  for _ in 0..2 * frames { world.advance(1 / F64(frames), :slow, ring(), :one_in_ten) }
  expect world.city.morning.now == 20
}

test "a morning is surveyed once, and a pause holds the night" {
  var world = small_world(4)
  world.advance(9, :paused, ring(), :one_in_ten)
  expect world.city.morning.now == 0

  world.advance(1, :fast, ring(), :one_in_ten)
  world.advance(9, :paused, ring(), :one_in_ten)
  expect world.city.day == 1 and world.city.night is not none

  world.advance(1, :fast, ring(), :one_in_ten)
  expect world.city.day == 2 and world.survey.days.size == 1
}

// Goes on until the next morning has been surveyed. The plan is built in the night after it.
pub fn live_a_day(edit world: World, plan: Plan, who: Who = :one_in_ten) {
  surveyed = world.survey.latest?.day
  while world.survey.latest?.day == surveyed { world.advance(1, :fast, plan, who) }
}

test "a twin that's out till noon is waited for, but not for long, and not during a pause" {
  set_time_limit(2m)

  // The side streets can't take this many by noon, and the avenues can.
  drivers = List.filled(25_000, Driver(across_the_ring, by_side_streets))
  var world = world_of(City(ring(), drivers)), plan = ring(), frames_waited = 0
  plan.erase(2)
  live_a_day(edit world, plan)
  while world.city.night is not none or not world.city.morning.is_over() {
    world.advance(0.01, :fast, plan, :one_in_ten)
  }

  while world.city.night is none {
    world.advance(9, :paused, plan, :one_in_ten)
    world.advance(0.01, :slow, plan, :one_in_ten)
    frames_waited += 1
  }

  // It has about 1,800 ticks to go, which would take three minutes at the chosen speed.
  expect 50 < frames_waited < 100
  expect world.survey.latest?.stranded == 0 and (world.survey.without_change?.stranded else 0) > 500
}

// The page only looks at its watch between calls, so no call may have much searching to do.
test "a call has no more searching to do when everyone reconsiders than on a fast night" {
  (who, speed, visited) =
    each((Who.one_in_ten, Speed.fast, 750), (:everyone, :fast, 75), (:everyone, :slow, 75))
  var world = small_world(1000)
  live_a_day(edit world, ring(), who)
  world.advance(0.25, speed, ring(), who)
  expect world.city.night?.next == visited
}
