// Finds a quick way to work, by an A* search. It only proposes routes, and each driver decides.
//
// A street that isn't in the proposal has no say in it, or erasing one that nobody drives would set
// the city on another course. So the search goes by an outlook, in which it's never better to reach
// a junction later, and a tie is settled by the two streets alone, whichever was tried first.
import ./clock { Ticks }
import ./network { Network }
import ./plan { JunctionId }
import ./traffic { StreetId }
import ./travel_times { Outlook, TravelTimes, Trip }

const unreached = 1_000_000_000

// `to_job` has the time from each junction to a job when the streets are empty. Traffic can only
// add to that, which makes it a safe guide for the search.
pub type Router { outlook: Outlook, to_job: Map<JunctionId, List<Ticks>> }

pub fn Router.new(take times: TravelTimes) -> Router {
  Router { outlook: Outlook.of(times), to_job: Map() }
}

pub fn Router.times(self) -> read TravelTimes { @outlook.times }

// A junction to search on from. `best_case` is the soonest that a route through it could arrive.
type Lead { junction: JunctionId, reached: Ticks, best_case: Ticks }

// In this order, all the streets that tie for a junction are tried before it's searched on from.
fn is_more_promising(a: Lead, b: Lead) -> Bool {
  a.best_case < b.best_case or (a.best_case == b.best_case and a.reached < b.reached)
}

// When each junction was reached, and by which street.
type Search { reached: List<Ticks>, came_by: List<StreetId> }

// It's none unless the best route arrives before `to_beat` by the outlook, which is never too
// hopeful. So a driver who has that time to beat takes any proposal, and one that they'd turn down
// can't stand in the way of another.
pub fn Router.propose(edit self, trip: Trip, to_beat: Ticks? = none) -> List<StreetId>? {
  network = @outlook.times.network
  if not @to_job.has(trip.job) { @to_job[trip.job] = empty_times_to(trip.job, network) }
  remaining = @to_job[trip.job]
  found = search(
    network,
    trip.home,
    trip.leaves,
    trip.job,
    to_beat else unreached,
    (street, entered) => @outlook.along(street, entered),
    junction => remaining[junction],
  )
  if found.reached[trip.job] == unreached { return none }

  var route = List<StreetId>(), at = trip.job
  while at != trip.home {
    route.push(found.came_by[at])
    at = network.streets[found.came_by[at]].from
  }

  route.reversed()
}

// An empty road takes as long in one direction as in the other, so this searches from the job.
fn empty_times_to(job: JunctionId, network: Network) -> List<Ticks> {
  search(
    network,
    job,
    0,
    none,
    unreached,
    (street, _) => network.streets[street].ticks,
    _ => 0,
  ).reached
}

// Any fixed order keeps other streets out of it. With this one, nobody in the first city switches.
fn wins_tie(street: StreetId, other: StreetId, network: Network) -> Bool {
  (ticks, other_ticks) = (network.streets[street].ticks, network.streets[other].ticks)
  if ticks != other_ticks { return ticks > other_ticks }
  network.precedence(street) < network.precedence(other)
}

fn search(
  network: Network,
  start: JunctionId,
  leaves: Ticks,
  goal: JunctionId?,
  to_beat: Ticks,
  time_along: fn(StreetId, Ticks) -> Ticks,
  time_remaining: fn(JunctionId) -> Ticks,
) -> Search {
  var reached: List<Ticks> = List.filled(network.exits.size, unreached)
  var came_by: List<StreetId> = List.filled(network.exits.size, 0)
  var leads = Heap<Lead>()
  reached[start] = leaves
  leads.push(Lead { junction: start, reached: leaves, best_case: leaves }, is_more_promising)

  while leads.pop(is_more_promising) is some(lead) and goal != lead.junction {
    if lead.reached > reached[lead.junction] { continue }
    for street in network.exits[lead.junction] {
      junction = network.streets[street].to
      arrival = lead.reached + time_along(street, lead.reached)
      if arrival < reached[junction] {
        best_case = arrival + time_remaining(junction)
        if best_case >= to_beat { continue }
        (reached[junction], came_by[junction]) = (arrival, street)
        leads.push(Lead { junction, reached: arrival, best_case }, is_more_promising)
      } else if arrival == reached[junction] and wins_tie(street, came_by[junction], network) {
        came_by[junction] = street
      }
    }
  }

  Search { reached, came_by }
}
