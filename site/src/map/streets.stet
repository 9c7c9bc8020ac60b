// The plan that the city starts with: its main roads, and a grid of side streets for each
// neighborhood.
import shading { Vec2, direction, noise, vec2 }
import ../rules/plan { JunctionId, Plan, Refusal, Road, RoadId }
import ./districts { District, district_at }
import ./geometry { curve_through }
import ./main_roads { Crossing, MainRoad }
import ./river

const block: F32 = 4.2

// No side street can cross the river, since junctions on opposite banks are farther apart than
// this.
const longest_side_street: F32 = 7
const riverbank: F32 = 1.4

pub const first_plan: Plan = lay_out()

pub fn banks_of(crossing: Crossing) -> (JunctionId, JunctionId) {
  junctions = first_plan.junctions
  (junctions.find(crossing.west) else never, junctions.find(crossing.east) else never)
}

// The open road that spans a crossing.
pub fn road_at(crossing: Crossing, plan: Plan) -> RoadId? {
  (west, east) = banks_of(crossing)
  plan.roads.find_where(road => road.is_open() and road.joins(west, east))
}

pub fn build_shortcut(edit plan: Plan) fails Refusal {
  (west, east) = banks_of(:quays)
  plan.draw(west, east)
}

fn lay_out() -> Plan {
  var plan = Plan { junctions: [], roads: [] }
  for road in main_roads.all { add_main_road(edit plan, road) }
  for district in District.all { add_corners(edit plan, district) }
  add_side_streets(edit plan)
  plan
}

fn add_main_road(edit plan: Plan, road: MainRoad) {
  points = if road.kind is :old_bridge { road.anchors } else { curve_through(road.anchors, block) }
  for k in 1..points.size {
    from = junction_at(edit plan, points[k - 1])
    to = junction_at(edit plan, points[k])
    plan.roads.push(Road { from, to, kind: road.kind, lanes: road.lanes })
  }
}

fn junction_at(edit plan: Plan, point: Vec2) -> JunctionId {
  if plan.junctions.find(point) is some(id) { return id }
  plan.junctions.push(point)
  plan.junctions.size - 1
}

fn add_corners(edit plan: Plan, district: District) {
  for row in -5..=5 {
    for column in -5..=5 {
      offset = vec2(F32(column), F32(row)).rotate(direction(district.tilt)) * block
      point = bend(district.center + offset)
      if is_built_up(point, district) and junctions_near(point, block * 0.66, plan).is_empty() {
        plan.junctions.push(point)
      }
    }
  }
}

// Warps the grids gently, so that they look surveyed by hand.
fn bend(point: Vec2) -> Vec2 {
  point + (vec2(noise(point / 14), noise(point / 14 + 40)) - 0.5) * 2.6
}

fn is_built_up(point: Vec2, district: District) -> Bool {
  (point - district.center).length() < district.radius * (0.85 + noise(point / 7) * 0.35)
    and district_at(point) == district
    and river.distance_from(point) > riverbank
}

fn junctions_near(point: Vec2, reach: F32, plan: Plan) -> List<Vec2> {
  plan.junctions.filter(
    other => (other.x - point.x).abs() < reach and (other - point).length() < reach
  )
}

fn add_side_streets(edit plan: Plan) {
  for to, end in copy plan.junctions {
    nearby = junctions_near(end, longest_side_street, plan)
    for start in nearby.filter(start => are_neighbors(start, end, nearby)) {
      from = junction_at(edit plan, start)
      if from < to and not plan.roads.any(road => road.joins(from, to)) {
        plan.roads.push(Road { from, to, kind: :side_street, lanes: 1 })
      }
    }
  }
}

// Two junctions are neighbors if no third is in or near the circle that they span. That joins the
// sides of a block and leaves out its diagonals.
fn are_neighbors(start: Vec2, end: Vec2, nearby: [Vec2]) -> Bool {
  (middle, length) = (start.mix(end, 0.5), (end - start).length())
  nearby.count(point => (point - middle).length() < length * 0.62) == 2
}
