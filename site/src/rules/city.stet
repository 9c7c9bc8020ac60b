// The city's days: a morning's rush, then a night of roadworks and second thoughts.
import ./driver { Driver }
import ./highway_code { is_one_tick, nobody_overtakes }
import ./morning { Morning }
import ./network { Network }
import ./night { Night, Who, keeps_open_routes, only_improves }
import ./plan { Plan }
import ./travel_times { TravelTimes }

pub type City {
  pub readonly day: Size = 1,
  pub readonly plan: Plan,
  pub readonly network: Network,
  pub readonly drivers: List<Driver>,
  pub readonly morning: Morning,
  pub readonly night: Night? = none,
  pub readonly switched_last_night: Size = 0,
}
  // The traffic has a car for each driver, and each of its queues has just its street's room.
  claim @morning.traffic.places.size == @drivers.size
  claim @morning.traffic.rooms() == @network.streets.map(street => street.room)
  // The streets that are driven are the plan's, and they're the ones that drivers judge by at
  // night.
  claim @network.is_built_from(@plan)
  claim if @night is some(night) { night.times().network == @network }
  // Each car drives its own driver's route, and routes only change while everyone is at home.
  claim @morning.follows_routes(@drivers)
  claim if @night is not none { @morning.is_fresh() }

pub fn City.new(take plan: Plan, take drivers: List<Driver>) -> City {
  claim identical(result.plan, old plan) and result.morning.is_fresh()

  drivers.sort_by(driver => driver.trip.leaves)
  network = Network.of(plan)
  morning = Morning(network, drivers.size)
  City { plan, network, drivers, morning }
}

// Moves the morning on by a tick.
pub fn City.drive(edit self) {
  require @night is none and not @morning.is_over()
  claim identical(self, City { ..old self, morning: @morning })
  claim is_one_tick(old @morning, @morning, @network)
  claim nobody_overtakes(old @morning, @morning, @network)

  @morning.tick(@network, @drivers)
}

// Sends everyone home, and builds the plan. Roads only change at night, so no car is ever on a
// street as it's erased, and each morning's times belong to a single plan.
pub fn City.begin_night(edit self, take plan: Plan) {
  require @night is none and @morning.is_over()
  claim identical(@drivers, old @drivers) and identical(@plan, old plan)

  // The times that drivers go by tonight are the ones that were measured this morning.
  claim @night is some(night) and identical(night.times().stopwatch, old @morning.stopwatch)

  @network = Network.of(plan)
  @plan = plan
  @night = Night(@day, TravelTimes { network: @network, stopwatch: @morning.stopwatch })
  @morning = Morning(@network, @drivers.size)
}

// Visits one more driver, or begins the next morning if there are none left.
pub fn City.pass_night(edit self, who: Who) {
  require @night is not none
  claim old @night is some(night) and only_improves(old @drivers, @drivers, night.times())
  claim if who is :nobody {
    old @night is some(night) and keeps_open_routes(old @drivers, @drivers, night.times())
  }

  claim if @night is some(later) {
    old @night is some(night) and identical(later.times(), night.times())
  }

  // The morning opens on the very streets that were judged.
  claim identical(@plan, old @plan) and identical(@network, old @network)
  claim identical(@morning, old @morning)

  edit night = @night else never
  if night.next < @drivers.size {
    night.visit_next(edit @drivers, who)
  } else {
    @switched_last_night = night.switched
    @night = none
    @day += 1
  }
}
