// One commuter's side of the story.
import ./map/people { district_of_junction }
import ./rules/city { City }
import ./rules/clock { Ticks }
import ./rules/plan { JunctionId }
import ./rules/traffic { CarId }
import ./world { World }

// The next person to leave a junction, so that there's a drive to watch. If that's who is being
// followed already, it's the one after.
pub fn next_to_leave(home: JunctionId, city: City, followed: CarId?) -> CarId? {
  cars = List.filled_by(city.drivers.size, car => car)
  neighbors = cars.filter(car => city.drivers[car].trip.home == home and followed != car)
  neighbors.first_where(car => city.drivers[car].trip.leaves >= city.morning.now)
    else try neighbors.first()
}

pub data Diary { title: Text, entries: List<Text> }

pub fn Diary.of(car: CarId, world: World) -> Diary {
  driver = world.city.drivers[car]
  var entries: List<Text> = [whereabouts(car, world.city)]
  if world.survey.latest is some(latest) {
    entries.push("Took {minutes(latest.commutes[car])} on day {latest.day}.")
  }

  if world.survey.without_change is some(without) {
    entries.push("Would have taken {minutes(without.commutes[car])} with no change.")
  }

  if driver.hoped_to_save is some(saving) {
    entries.push("Switched to this route to save {minutes(saving)}.")
  }

  (home, job) = (district_of_junction[driver.trip.home], district_of_junction[driver.trip.job])
  Diary { title: "{home.title} to {job.title}", entries }
}

fn whereabouts(car: CarId, city: City) -> Text {
  leaves = clock.time_of_day(city.drivers[car].trip.leaves)
  match city.morning.traffic.places[car] {
    :home => "At home, leaving at {leaves}."
    :street(_) => "On the way since {leaves}."
    :work => "At work since {clock.time_of_day(city.morning.progress[car].since)}."
  }
}

fn minutes(ticks: Ticks) -> Text { "{clock.to_minutes(ticks).to_fixed(1)} min" }
