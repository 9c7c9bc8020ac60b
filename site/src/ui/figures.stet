// The figures that the page shows. The world is too large to keep in a var, so they're copied here.
import ../rules/clock
import ../world { World }

pub data Instant { day: Size, time: Text, at_home: Int, driving: Int, at_work: Int }

pub var now = Instant { day: 1, time: "", at_home: 0, driving: 0, at_work: 0 }

pub fn copy_from(world: World) {
  city = world.city
  morning = city.morning
  @now = Instant {
    day: city.day,
    time: if city.night is none { clock.time_of_day(morning.now) } else { "Night" },
    at_home: morning.at_home(),
    driving: morning.on_the_road(),
    at_work: morning.at_work,
  }
}
