// What may happen to a car in one tick. These are the rules that a Morning is proved to keep, and
// none of this is ever run.
import ./clock { Ticks }
import ./morning { Morning, Progress }
import ./network { Network }
import ./traffic { CarId }
import ./travel_times { Passage }

// The clock moves on, and the stopwatch is told of just the cars that left a street. At noon, it's
// also told of those that are still on one.
pub spec fn is_one_tick(before: Morning, after: Morning, network: Network) -> Bool {
  after.now == before.now + 1
    and after.progress.size == before.progress.size
    and every car in 0..before.progress.size {
      moves_in_time(car, before, after, network)
        and passages_of(car, after)
          == passages_of(car, before) + finished(car, before, after) + stranded(car, after, network)
    }
}

// The same, partway through a tick.
pub spec fn is_part_of_a_tick(before: Morning, after: Morning, network: Network) -> Bool {
  after.now == before.now
    and after.progress.size == before.progress.size
    and every car in 0..before.progress.size {
      moves_in_time(car, before, after, network)
        and passages_of(car, after) == passages_of(car, before) + finished(car, before, after)
    }
}

// A car stays put or makes one move. It leaves a street only after that street's full time, and
// `since` is when it really moved.
spec fn moves_in_time(car: CarId, before: Morning, after: Morning, network: Network) -> Bool {
  require car < before.progress.size and car < after.progress.size

  (place, progress) = (before.traffic.places[car], before.progress[car])
  if after.traffic.places[car] == place and after.progress[car] == progress { return true }
  match place {
    :home => after.traffic.places[car] is :street(_)
      and after.progress[car] == Progress { ..progress, since: before.now }
    :street(id) => network.streets.get(id) is some(street)
      and before.now - progress.since >= street.ticks
      and after.traffic.places[car] is not :home
      and after.progress[car].leg == progress.leg + 1
      and after.progress[car].since == before.now
    :work => false
  }
}

pub spec fn passages_of(car: CarId, morning: Morning) -> [Passage] {
  morning.stopwatch.passages.filter(passage => passage.car == car)
}

// The car's time on the street that it has just left, if it has left one.
spec fn finished(car: CarId, before: Morning, after: Morning) -> [Passage] {
  require car < before.progress.size and car < after.progress.size

  :street(street) = before.traffic.places[car] else return []
  if after.progress[car].leg == before.progress[car].leg { return [] }
  [Passage { car, street, entered: before.progress[car].since, left: before.now }]
}

// The car's time on the street that it's still on at noon, which is never less than the empty time.
pub spec fn stranded(car: CarId, morning: Morning, network: Network) -> [Passage] {
  require car < morning.progress.size

  if morning.now != clock.noon { return [] }
  :street(street) = morning.traffic.places[car] else return []
  entered = morning.progress[car].since
  soonest = Ticks.of(entered + (network.streets.get(street)?.ticks else 0)) else return []
  [Passage { car, street, entered, left: max(clock.noon, soonest) }]
}
