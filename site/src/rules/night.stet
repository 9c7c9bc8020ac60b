// One night, in which drivers reconsider their routes. It goes a driver at a time, so that a page
// can spread the searching over many frames.
import random { Rng }
import ./driver { Driver, is_quicker }
import ./router { Router }
import ./traffic { CarId }
import ./travel_times { TravelTimes, leads_to_work }

// Who reconsiders. If everyone does, they all jam whichever street was empty yesterday.
pub type Who = nobody | one_in_ten | everyone

pub type Night {
  pub readonly next: CarId = 0,
  pub readonly switched: Size = 0,
  luck: Rng,
  router: Router,
}

pub fn Night.new(day: Size, take times: TravelTimes) -> Night {
  Night { router: Router(times), luck: random.new(day) }
}

// The times that drivers go by tonight.
pub fn Night.times(self) -> read TravelTimes { @router.times() }

// The next driver reconsiders if they're picked, or if a street on their route is being erased.
// Each night has its own luck, so one that uses none changes nothing for the next.
pub fn Night.visit_next(edit self, edit drivers: [Driver], who: Who) {
  claim identical(@times(), old @times())
  claim only_improves(old drivers, drivers, @times())
  claim if who is :nobody { keeps_open_routes(old drivers, drivers, @times()) }
  claim if who is :everyone { Router.propose(trip: (old drivers)[old @next].trip) called }

  edit driver = drivers[@next]
  is_chosen = match who {
    :nobody => false
    :one_in_ten => @luck.below(10) == 0
    :everyone => true
  }

  is_cut_off = driver.route.any(street => not @times().network.streets[street].is_open())
  if is_chosen or is_cut_off {
    usual = @times().arrival(driver.trip, driver.route)
    if @router.propose(driver.trip, to_beat: usual) is some(route) {
      if driver.consider(route, @times()) { @switched += 1 }
    }
  }

  @next += 1
}

// Everyone has the same trip, and either the same route or one that's quicker by these times.
pub spec fn only_improves(before: [Driver], after: [Driver], times: TravelTimes) -> Bool {
  after.size == before.size and every car in 0..before.size {
    after[car].trip == before[car].trip
      and (after[car].route == before[car].route
        or is_quicker(after[car].route, before[car], times))
  }
}

// Everyone whose route still leads to work has the same one.
pub spec fn keeps_open_routes(before: [Driver], after: [Driver], times: TravelTimes) -> Bool {
  after.size == before.size and every car in 0..before.size {
    after[car].route == before[car].route
      or not leads_to_work(before[car].route, before[car].trip, times.network)
  }
}
