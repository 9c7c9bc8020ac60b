// The city's days: a morning's rush, then a night of roadworks and second thoughts.
import ./driver { Driver }
import ./morning { Morning }
import ./network { Network }
import ./night { Night, only_improves }
import ./plan { Plan }
import ./travel_times { TravelTimes }

pub type City {
  pub readonly day: Size = 1,
  pub readonly plan: Plan,
  pub readonly network: Network,
  pub readonly drivers: List<Driver>,
  pub readonly morning: Morning,
  pub readonly night: Night? = none,
}
  // The times that drivers go by at night are the ones that were measured that morning.
  claim if @night is some(night) { night.times.stopwatch == @morning.stopwatch }

pub fn City.new(take plan: Plan, take drivers: List<Driver>) -> City {
  drivers.sort_by(driver => driver.trip.leaves)
  network = Network.of(plan)
  morning = Morning(network, drivers.size)
  City { plan, network, drivers, morning }
}

// Moves the morning on by a tick.
pub fn City.drive(edit self) {
  require @night is none and not @morning.is_over()
  claim identical(@drivers, old @drivers)

  @morning.tick(@network, @drivers)
}

// Roads only change at night. So no car is ever on a street as it's erased, and each morning's
// times belong to a single plan.
pub fn City.begin_night(edit self, take plan: Plan) {
  require @night is none and @morning.is_over()
  claim identical(@drivers, old @drivers)

  @network = Network.of(plan)
  @plan = plan
  @night = Night(@day, TravelTimes { network: @network, stopwatch: @morning.stopwatch })
}

// Visits one more driver. After the last, the next morning begins with everyone at home.
pub fn City.pass_night(edit self) {
  require @night is not none
  claim old @night is some(night) and only_improves(old @drivers, @drivers, night.times)

  edit night = @night else never
  if night.next < @drivers.size {
    night.visit_next(edit @drivers)
  } else {
    @night = none
    @morning = Morning(@network, @drivers.size)
    @day += 1
  }
}
