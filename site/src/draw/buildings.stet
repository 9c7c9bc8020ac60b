// Houses and offices. The houses go dark as their people leave, and the offices light up.
import graphics { Fragment }
import random { Rng }
import shading { Quad, Rgb, Rgba, Vec2, exp, floor, fract, mix, noise, rgb, smoothstep, vec2 }
import ../map/footprint { half_width }
import ../map/people { district_of_junction }
import ../map/streets { first_plan }
import ../rules/morning { Morning }
import ../rules/plan { Road }

const slate = rgb(0.009, 0.009, 0.012)
const lamplight = rgb(0.9, 0.55, 0.5)
const office_light = rgb(0.3, 0.4, 0.9)

// `facing` runs along the street, and `seed` from 0 to 1.
pub data Building { center: Vec2, facing: Vec2, half_size: Vec2, seed: F32, is_office: Bool }

pub fn along_the_streets() -> List<Building> {
  var rng = random.new(2), buildings = List<Building>()
  for road in first_plan.roads.filter(road => road.kind is :side_street | :avenue) {
    add_row(edit buildings, road, edit rng)
    add_row(edit buildings, Road { ..road, from: road.to, to: road.from }, edit rng)
  }

  buildings
}

// Builds along the road's right side, and leaves the far corner for the next street's row.
fn add_row(edit buildings: List<Building>, road: Road, edit rng: Rng) {
  (start, end) = first_plan.ends(road)
  facing = (end - start).normalize_or_zero()
  district = district_of_junction[road.from]
  var along: F32 = 0.5
  while along < (end - start).length() - 1.7 {
    is_office = rng.below(district.homes + district.jobs) < district.jobs
    (width, depth) = rng.float32_pair()
    half_size = (vec2(width, depth) + 1.4) * (if is_office { 0.24 } else { 0.15 })
    setback = facing.perpendicular() * (half_width(road.lanes) + 0.2 + half_size.y)
    center = start + facing * (along + half_size.x) + setback
    if rng.chance(0.85) {
      buildings.push(Building { center, facing, half_size, seed: F32(rng.float()), is_office })
    }

    along += half_size.x * 2 + 0.16
  }
}

// The shares of the houses and of the offices that have their lights on.
pub data Occupancy { houses: F32 = 0.7, offices: F32 = 0.1 }

pub fn Occupancy.ease(edit self, morning: Morning, seconds: F32) {
  (cars, kept) = (F32(morning.progress.size), exp(-seconds * 1.2))
  @houses = mix(F32(morning.at_home()) / cars, @houses, kept)
  @offices = mix(F32(morning.at_work) / cars, @offices, kept)
}

pub fn Building.quad(self, grain: F32) -> Quad {
  reach = @half_size + grain
  Quad { center: @center, across: @facing * reach.x, down: @facing.perpendicular() * reach.y }
}

// The roofs catch the neighborhood's `haze`, and the reddest turn orange as embers do.
pub fn Building.color_at(
  self,
  pixel: Fragment,
  grain: F32,
  occupancy: Occupancy,
  haze: Rgb,
) -> Rgba {
  at = (pixel.uv * 2 - 1) * (@half_size + grain)
  outside = max(at.x.abs() - @half_size.x, at.y.abs() - @half_size.y)
  pitch = if @is_office { 1 } else { 1 + 0.25 * smoothstep(-grain, grain, at.y) }
  ember = haze * (0.8 + fract(@seed * 37).powi(3) * 7)
  roof = (slate + ember + rgb(0, ember.r * ember.r * 0.35, 0)) * pitch
  (roof + @light_at(at, grain, occupancy)).with_alpha(smoothstep(grain / 2, -grain / 2, outside))
}

fn Building.light_at(self, at: Vec2, grain: F32, occupancy: Occupancy) -> Rgb {
  share = if @is_office { occupancy.offices } else { occupancy.houses }
  power = smoothstep(0, 0.05, share + 0.1 - @seed) * (0.1 + fract(@seed * 91).powi(3))
  if not @is_office {
    return lamplight * power * smoothstep(0.14 + grain / 2, 0.03, at.length())
  }

  // From far away, an office's panes blur together.
  panes = at / @half_size * 1.5 + 0.5
  pane = smoothstep(0.36, 0.26, (panes.map(fract) - 0.5).max_abs_component())
    * noise(panes.map(floor) + floor(@seed * 500))
  office_light * power * mix(pane, 0.2, smoothstep(0.06, 0.25, grain))
}
