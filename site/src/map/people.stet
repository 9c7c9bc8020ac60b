// Makes up the fifty thousand commuters.
import random { Rng }
import ../rules/clock { Ticks }
import ../rules/driver { Driver }
import ../rules/network { Network }
import ../rules/plan { JunctionId }
import ../rules/router { Router }
import ../rules/travel_times { TravelTimes, Trip }
import ./districts { District, district_at }
import ./streets { first_plan }

pub const district_of_junction: List<District> = first_plan.junctions.map(district_at)

// Each begins with the route that would be quickest if nobody else were driving.
pub fn commuters() -> List<Driver> {
  empty_streets = TravelTimes.of_empty_streets(Network.of(first_plan))
  var rng = random.new(1), router = Router(empty_streets)
  homes = addresses(edit rng, district => district.homes)
  var jobs = addresses(edit rng, district => district.jobs)
  rng.shuffle(edit jobs)

  trips = List.filled_by(homes.size, car => {
    home = homes[car]
    job = if jobs[car] == home { next_door(home, router.times().network) } else { jobs[car] }
    Trip { home, job, leaves: time_to_leave(edit rng) }
  })

  // Made in the order that they leave, those who drive together are also together in memory.
  trips.sorted_by(trip => trip.leaves).map(trip => {
    Driver(trip, router.propose(trip) else panic("the first plan is connected"))
  })
}

fn addresses(edit rng: Rng, count_in: fn(District) -> Size) -> List<JunctionId> {
  junctions = List.filled_by(district_of_junction.size, id => id)
  var chosen = List<JunctionId>()
  for district in District.all {
    local = junctions.filter(id => district_of_junction[id] == district)
    for _ in 0..count_in(district) { chosen.push(local[rng.below(local.size)]) }
  }

  chosen
}

// Everyone has at least one street to drive.
fn next_door(home: JunctionId, network: Network) -> JunctionId {
  network.streets[network.exits[home][0]].to
}

// The rush builds for a quarter of an hour, holds steady, and has died away by eight.
fn time_to_leave(edit rng: Rng) -> Ticks {
  rng.below(100 * clock.minute) + rng.below(15 * clock.minute)
}
