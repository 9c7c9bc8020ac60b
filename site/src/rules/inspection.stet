// Tells whether the tools could have made a plan, for one that comes from outside.
import ./plan { JunctionId, Plan, Road, RoadId, lanes_when_drawn }

pub fn could_be_made(plan: Plan, first: Plan) -> Bool {
  require plan.junctions.size == first.junctions.size > 0 and plan.roads.size >= first.roads.size

  var joined = Set<(JunctionId, JunctionId)>()
  for id, road in plan.roads {
    if not is_possible(road, id, first) { return false }
    if not road.is_open() { continue }
    ends = (min(road.from, road.to), max(road.from, road.to))
    if joined.has(ends) { return false }
    joined.add(ends)
  }

  not plan.reachable_from(0).has(false)
}

// No tool makes a road narrower than it began.
fn is_possible(road: Road, id: RoadId, first: Plan) -> Bool {
  new = first.roads.get(id) else Road { ..road, kind: :new_road, lanes: lanes_when_drawn }
  road.from != road.to
    and max(road.from, road.to) < first.junctions.size
    and road == Road { ..new, lanes: road.lanes }
    and (road.lanes == 0 or road.lanes >= new.lanes)
}
