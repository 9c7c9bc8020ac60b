// The city as it would be without the latest change. It starts as a copy of the one on screen, and
// has the same luck each night, but its roads stay as they were and it learns from its own times.
import ./rules/city { City }
import ./rules/night { Who }
import ./survey { Census }

// `census` is of the last morning that it finished.
pub type Twin { pub readonly city: City, pub readonly census: Census? = none }

pub fn Twin.of(take city: City) -> Twin { Twin { city } }

// The two are on the same day, and at night they've come to the same driver. Either may begin the
// night first, but neither goes on without the other.
pub spec fn Twin.is_in_step_with(self, real: City) -> Bool {
  @city.day == real.day
    and @city.drivers.size == real.drivers.size
    and (@city.night?.next else 0) == (real.night?.next else 0)
    and if @city.night is not none {
      @census?.day == real.day and (real.night is not none or real.morning.is_over())
    }
}

pub fn Twin.drive(edit self) {
  claim identical(@city.plan, old @city.plan)

  if not @city.morning.is_over() { @city.drive() }
}

// Drives on for up to so many ticks, or begins the night if the morning is over.
pub fn Twin.catch_up(edit self, ticks: Int) {
  claim identical(@city.plan, old @city.plan)

  if @city.morning.is_over() {
    @census = Census.of(@city)
    @city.begin_night(@city.plan)
  } else {
    for _ in 0..ticks { @drive() }
  }
}

pub fn Twin.pass_night(edit self, who: Who) {
  claim identical(@city.plan, old @city.plan)

  @city.pass_night(who)
}
