// The cars' lights. Each frame, a car leaves a streak from where it last was to where it is now.
import graphics { Fragment }
import shading { Quad, Rgb, Vec2, floor, fract, mix, random, rgb, saturate, smoothstep }
import ../map/footprint { half_width }
import ../map/geometry { distance_to_segment }
import ../rules/city { City }
import ../rules/network { road_of }
import ../rules/traffic { CarId, StreetId }

const halogen = rgb(1, 0.42, 0.08)
const xenon = rgb(0.8, 0.85, 1)
const brake_light = rgb(1, 0.02, 0.015)

// A longer streak would cut across a block wherever the car had turned a corner. A car that has
// gone farther gets a dash along its street, behind it or ahead so that the street is evenly
// covered.
const longest_streak: F32 = 2

// `seed` runs from 0 to 1, and gives each car its own line and lamps. `braking` is 1 in a queue,
// and else 0.
pub data Streak { start: Vec2, end: Vec2, seed: F32, braking: F32 }

pub type Headlights { last_seen: List<Vec2>, seeds: List<F32> }

pub fn Headlights.new(car_count: Size) -> Headlights {
  Headlights {
    last_seen: List.filled(car_count, Vec2.zero()),
    seeds: List.filled_by(car_count, car => random(car)),
  }
}

pub fn Headlights.streaks(edit self, city: City, now: F32) -> List<Streak> {
  var streaks = List<Streak>()
  for id, queue in city.morning.traffic.queues {
    if queue.cars.is_empty() { continue }
    way = Carriageway.of(id, city)
    dash = 1.2 / way.span.length()
    for position, car in queue.cars {
      seed = @seeds[car]
      (along, is_queuing) = progress_along(id, position, car, city, now)
      end = way.place(seed, along)
      var start = replace(edit @last_seen[car], end)
      if (end - start).length_squared() > longest_streak * longest_streak {
        start = way.place(seed, saturate(along + if car % 2 == 0 { dash } else { -dash }))
      }

      streaks.push(Streak { start, end, seed, braking: if is_queuing { 1 } else { 0 } })
    }
  }

  streaks
}

// Where a car is on the map.
pub fn locate(car: CarId, city: City, now: F32) -> Vec2 {
  match city.morning.traffic.places[car] {
    :home => city.plan.junctions[city.drivers[car].trip.home]
    :work => city.plan.junctions[city.drivers[car].trip.job]
    :street(id) => {
      var position = 0
      while city.morning.traffic.queues[id].cars[position] != car { position += 1 }
      Carriageway.of(id, city).place(random(car), progress_along(id, position, car, city, now).0)
    }
  }
}

// The right-hand half of a road. `across` reaches from the center line to the curb.
type Carriageway { start: Vec2, span: Vec2, across: Vec2 }

fn Carriageway.of(id: StreetId, city: City) -> Carriageway {
  street = city.network.streets[id]
  start = city.plan.junctions[street.from]
  span = city.plan.junctions[street.to] - start
  width = half_width(city.plan.roads[road_of(id)].lanes)
  Carriageway { start, span, across: span.normalize_or_zero().perpendicular() * width }
}

fn Carriageway.place(self, seed: F32, along: F32) -> Vec2 {
  @start + @span * along + @across * line_of(seed)
}

// How far from the center line a car drives, from 0 to 1. Cars bunch into four lines, so that a
// busy road is drawn as a bundle of threads.
fn line_of(seed: F32) -> F32 {
  (floor(fract(seed * 977) * 4) + 0.25 + fract(seed * 131) * 0.5) / 4
}

// How far along its street a car is, from 0 to 1, and whether it's queuing. It drives at full speed
// until it meets the cars in front, which take up their share of the street's room.
fn progress_along(id: StreetId, position: Size, car: CarId, city: City, now: F32) -> (F32, Bool) {
  street = city.network.streets[id]
  unhindered = (now - F32(city.morning.progress[car].since)) / F32(street.ticks)
  back_of_queue = 1 - F32(position) / F32(street.room)
  (min(unhindered, back_of_queue), (unhindered - back_of_queue) * F32(street.ticks) > 1.5)
}

fn radius(grain: F32) -> F32 { max(grain * 1.1, 0.05) }

pub fn Streak.quad(self, grain: F32) -> Quad { Quad.stroke(@start, @end, radius(grain)) }

// A car gives the same light however far it's smeared, so a road's brightness shows how many cars
// are on it, at any speed and any zoom. A few lamps are far brighter than the rest.
pub fn Streak.light_at(self, pixel: Fragment, grain: F32) -> Rgb {
  size = radius(grain)
  area = size * (size + (@end - @start).length())
  power = 0.25 + @seed.powi(8) * 2 + @seed.powi(200) * 90
  lamp = halogen.mix(xenon, smoothstep(0.3, 0.05, line_of(@seed)))
  nearness = smoothstep(size, 0, distance_to_segment(pixel.position_2d(), @start, @end))
  lamp.mix(brake_light, @braking) * (nearness * power * mix(0.065, 0.06, @braking) / area)
}
