// Runs the city against the real clock, and surveys each morning as it ends.
import ./map/people
import ./map/streets { first_plan }
import ./rules/city { City }
import ./rules/clock
import ./rules/plan { Plan }
import ./survey { Census, Survey }

pub table Speed | ticks_per_second: F64 | nights_per_second: F64 {
  paused        | 0                     | 0
  slow          | 10                    | 0.8
  normal        | 130                   | 1
  fast          | 1400                  | 3
}

// `owed_ticks` is the part of a tick that has passed since the last whole one.
pub type World { pub readonly city: City, pub readonly survey: Survey, owed_ticks: F64 = 0 }

// The page opens on a rush hour that's already under way.
pub fn World.new() -> World {
  var city = City(first_plan, people.commuters())
  for _ in 0..35 * clock.minute { city.drive() }
  World { city, survey: Survey() }
}

// `plan` has the roads as the person wants them, which the city builds when night comes.
pub fn World.advance(edit self, seconds: F64, speed: Speed, plan: Plan) {
  claim if old @city.night is none and @city.night is not none {
    identical(@city.plan, plan)
  } else {
    identical(@city.plan, old @city.plan)
  }

  if @city.night is none {
    @drive(seconds * speed.ticks_per_second, plan)
  } else {
    @sleep(seconds * speed.nights_per_second)
  }
}

fn World.drive(edit self, ticks: F64, plan: Plan) {
  @owed_ticks += ticks
  while @owed_ticks >= 1 and not @city.morning.is_over() {
    @city.drive()
    @owed_ticks -= 1
  }

  if @city.morning.is_over() {
    @owed_ticks = 0
    @survey.add(Census.of(@city))
    @city.begin_night(plan)
  }
}

fn World.sleep(edit self, nights: F64) {
  for _ in 0..(nights * F64(@city.drivers.size)).ceil().to_int_clamped() {
    if @city.night is none { return }
    @city.pass_night()
  }
}

// The roads that the cars were last driving on. Tonight's changes open in the morning.
pub fn World.open_roads(self) -> read Plan {
  if @city.night is not none and @survey.latest is some(today) { today.plan } else { @city.plan }
}

// The time that the picture shows, in ticks. It runs smoothly from the last tick to the next.
pub fn World.now(self) -> F32 { F32(F64(@city.morning.now - 1) + @owed_ticks) }
