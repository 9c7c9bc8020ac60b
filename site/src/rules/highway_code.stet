// What may happen to a car in one tick. These are the rules that a Morning is proved to keep, and
// none of this is ever run.
import ./clock { Ticks }
import ./morning { Morning, Progress }
import ./network { Network }
import ./traffic { CarId, StreetId }
import ./travel_times { Passage }

// The clock moves on, and the stopwatch is told of just the cars that left a street. At noon, it's
// also told of those that are still on one.
pub spec fn is_one_tick(before: Morning, after: Morning, network: Network) -> Bool {
  after.now == before.now + 1
    and after.progress.size == before.progress.size
    and every car in 0..before.progress.size {
      moves_in_time(car, before, after, network)
        and passages_of(car, after)
          == passages_of(car, before) + finished(car, before, after) + stranded(car, after, network)
    }
}

// What holds of the cars and the queues partway through a tick.
pub spec fn is_part_of_a_tick(before: Morning, after: Morning, network: Network) -> Bool {
  after.now == before.now
    and queues_move_up(before, after)
    and after.progress.size == before.progress.size
    and every car in 0..before.progress.size {
      moves_in_time(car, before, after, network)
        and passages_of(car, after) == passages_of(car, before) + finished(car, before, after)
    }
}

// A car stays put or makes one move. It leaves a street only after that street's full time, and
// `since` is when it really moved.
spec fn moves_in_time(car: CarId, before: Morning, after: Morning, network: Network) -> Bool {
  require car < before.progress.size and car < after.progress.size

  (place, progress) = (before.traffic.places[car], before.progress[car])
  if after.traffic.places[car] == place and after.progress[car] == progress { return true }
  match place {
    :home => after.traffic.places[car] is :street(_)
      and after.progress[car] == Progress { ..progress, since: before.now }
    :street(id) => network.streets.get(id) is some(street)
      and before.now - progress.since >= street.ticks
      and after.traffic.places[car] is not :home
      and after.progress[car].leg == progress.leg + 1
      and after.progress[car].since == before.now
    :work => false
  }
}

pub spec fn passages_of(car: CarId, morning: Morning) -> [Passage] {
  morning.stopwatch.passages.filter(passage => passage.car == car)
}

// The car's time on the street that it has just left, if it has left one.
spec fn finished(car: CarId, before: Morning, after: Morning) -> [Passage] {
  require car < before.progress.size and car < after.progress.size

  :street(street) = before.traffic.places[car] else return []
  if after.progress[car].leg == before.progress[car].leg { return [] }
  [Passage { car, street, entered: before.progress[car].since, left: before.now }]
}

// The car's time on the street that it's still on at noon, which is never less than the empty time.
pub spec fn stranded(car: CarId, morning: Morning, network: Network) -> [Passage] {
  require car < morning.progress.size

  if morning.now != clock.noon { return [] }
  :street(street) = morning.traffic.places[car] else return []
  entered = morning.progress[car].since
  soonest = Ticks.of(entered + (network.streets.get(street)?.ticks else 0)) else return []
  [Passage { car, street, entered, left: max(clock.noon, soonest) }]
}

// The cars that have left a street are the ones that were at its front, and no more than its flow.
// The rest are in the same order as they were, and ahead of any that have just joined.
pub spec fn nobody_overtakes(before: Morning, after: Morning, network: Network) -> Bool {
  every id, street in network.streets {
    any gone in 0..=street.flow { has_moved_up(gone, id, before, after) }
  }
}

// Until noon's stranded cars are timed, the stopwatch says how many have left a street.
pub spec fn departures(street: StreetId, before: Morning, after: Morning) -> Int {
  after.stopwatch.passages.count(passage => passage.street == street)
    - before.stopwatch.passages.count(passage => passage.street == street)
}

spec fn queues_move_up(before: Morning, after: Morning) -> Bool {
  every street: StreetId {
    has_moved_up(departures(street, before, after), street, before, after)
  }
}

pub spec fn has_moved_up(gone: Int, street: StreetId, before: Morning, after: Morning) -> Bool {
  gone >= 0 and every position, car in before.traffic.line(street) {
    if position < gone {
      after.progress.get(car) != before.progress.get(car)
    } else {
      after.progress.get(car) == before.progress.get(car)
        and after.traffic.line(street).get(position - gone) == car
    }
  }
}

// Two parts of a tick make one. That's because a car can't move twice, as every street takes time.
pub proof fn parts_join(first: Morning, second: Morning, third: Morning, network: Network) {
  require is_part_of_a_tick(first, second, network) and is_part_of_a_tick(second, third, network)
  claim is_part_of_a_tick(first, third, network)
}
