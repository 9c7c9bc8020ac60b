// A commuter. Other modules can't write a route, so `consider` is the only way that one changes.
import ./clock { Ticks }
import ./traffic { StreetId }
import ./travel_times { TravelTimes, Trip, leads_to_work }

// `hoped_to_save` is how much quicker the route looked than the one that it replaced.
pub type Driver {
  pub readonly trip: Trip,
  pub readonly route: List<StreetId>,
  pub readonly hoped_to_save: Ticks? = none,
}

pub fn Driver.new(trip: Trip, take route: List<StreetId>) -> Driver { Driver { trip, route } }

// Takes the proposed route if it would have been quicker, and says whether it did. The proposal
// can be anything at all, so the search that makes it needn't be trusted.
pub fn Driver.consider(edit self, take proposal: List<StreetId>, yesterday: TravelTimes) -> Bool {
  claim result == is_quicker(proposal, old self, yesterday)
  claim @trip == old @trip and @route == (if result { proposal } else { old @route })

  // Nobody who had a way to work is left without one, or expects to be later.
  claim if old yesterday.arrival(@trip, @route) is some(before) {
    yesterday.arrival(@trip, @route) is some(after) and after <= before
  }

  proposed = yesterday.arrival(@trip, proposal) else return false
  usual = yesterday.arrival(@trip, @route)
  if usual is some(arrival) and arrival <= proposed { return false }
  @route = proposal
  @hoped_to_save = usual.map(arrival => arrival - proposed)
  true
}

// Whether a route would have got the driver to work before their own did. A route along an erased
// street never arrives, so any that does is quicker.
pub spec fn is_quicker(route: [StreetId], driver: Driver, times: TravelTimes) -> Bool {
  (trip, own) = (driver.trip, driver.route)
  if not leads_to_work(route, trip, times.network) { return false }
  if not leads_to_work(own, trip, times.network) { return true }
  times.route_time(route.size, route, trip.leaves) < times.route_time(own.size, own, trip.leaves)
}
