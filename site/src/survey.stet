// The figures that are taken after each morning, and how they compare with what that morning would
// have been without the latest change to the roads.
import ./map/districts { District }
import ./map/people { district_of_junction }
import ./rules/city { City }
import ./rules/clock { Ticks }
import ./rules/network { road_of }
import ./rules/plan { Plan }
import ./words { Trend, trend_of }

// One morning. `commutes` has a time for each car, and `cars_by_road` counts both directions.
pub data Census {
  day: Size,
  plan: Plan,
  commutes: List<Ticks>,
  minutes: F64,
  minutes_by_district: List<F64>,
  cars_by_road: List<Size>,
  stranded: Size,
}

pub fn Census.of(city: City) -> Census {
  var commutes = List<Ticks>(), totals = List.filled(District.all.size, 0), residents = copy totals
  var cars_by_road: List<Size> = List.filled(city.plan.roads.size, 0)
  for car, driver in city.drivers {
    commute = city.morning.commute(car, driver)
    district = Int(district_of_junction[driver.trip.home])
    commutes.push(commute)
    totals[district] += commute
    residents[district] += 1
    for leg in 0..city.morning.progress[car].leg { cars_by_road[road_of(driver.route[leg])] += 1 }
  }

  Census {
    day: city.day,
    plan: city.plan,
    commutes,
    minutes: average_minutes(totals.sum(), city.drivers.size),
    minutes_by_district: List.filled_by(totals.size, k => average_minutes(totals[k], residents[k])),
    cars_by_road,
    stranded: city.drivers.size - city.morning.at_work,
  }
}

fn average_minutes(ticks: Int, cars: Int) -> F64 { clock.to_minutes(ticks) / F64(max(cars, 1)) }

// `trend` is from that morning's own comparison, and is `same` if it had none. `minutes_without` is
// the average without the latest change, for the mornings since that was made.
pub data Day {
  key number: Size,
  minutes: F64,
  minutes_without: F64?,
  trend: Trend,
  has_new_roads: Bool,
}

// How a morning differs from what it would have been without the latest change. A driver is `later`
// or `earlier` if the difference is a minute or more.
pub data Comparison { minutes: F64, minutes_by_district: List<F64>, later: Size, earlier: Size }

fn Comparison.of(real: Census, without: Census) -> Comparison {
  require real.day == without.day

  delays = List.filled_by(real.commutes.size, car => real.commutes[car] - without.commutes[car])
  Comparison {
    minutes: real.minutes - without.minutes,
    minutes_by_district: List.filled_by(
      real.minutes_by_district.size,
      k => real.minutes_by_district[k] - without.minutes_by_district[k],
    ),
    later: delays.count(delay => delay >= clock.minute),
    earlier: delays.count(delay => delay <= -clock.minute),
  }
}

const days_kept = 40

// `without_change` is the latest morning as it would have gone without the latest change. It's none
// until the roads have changed, and so is the comparison.
pub type Survey {
  pub readonly days: List<Day> = [],
  pub readonly first_minutes: F64 = 0,
  pub readonly latest: Census? = none,
  pub readonly without_change: Census? = none,
  pub readonly comparison: Comparison? = none,
}

pub fn Survey.new() -> Survey { Survey {} }

// Changes on one night after another count as one, since drawing a few roads can take longer than a
// day does. This says whether a change in the night after the latest morning would join another.
pub fn Survey.is_in_a_run_of_changes(self) -> Bool { @days.last()?.has_new_roads == true }

pub fn Survey.add(edit self, take census: Census, take without_change: Census?) {
  has_new_roads = @latest is some(latest) and not census.plan.changes_since(latest.plan).is_empty()
  if has_new_roads and not @is_in_a_run_of_changes() {
    for edit day in @days { day.minutes_without = none }
  }

  if @days.is_empty() { @first_minutes = census.minutes }
  @comparison = without_change.map(without => Comparison.of(census, without))
  @days.push(Day {
    number: census.day,
    minutes: census.minutes,
    minutes_without: without_change?.minutes,
    trend: trend_of(@comparison?.minutes else 0),
    has_new_roads,
  })

  if @days.size > days_kept { @days.remove(0) }
  @latest = census
  @without_change = without_change
}
