// Tells whether the tools could have made a plan, for one that comes from outside.
import ./plan { JunctionId, Plan, Road, RoadId, lanes_when_drawn }

pub fn could_be_made(plan: Plan, first: Plan) -> Bool {
  require plan.junctions.size == first.junctions.size > 0 and plan.roads.size >= first.roads.size
  claim result == is_lawful(plan.roads, first)

  for id, road in plan.roads {
    if not is_possible(road, id, first) { return false }
  }

  are_all_different(plan.roads) and is_connected(plan)
}

fn are_all_different(roads: [Road]) -> Bool {
  claim result == has_no_doubles(roads)

  var joined = Set<(JunctionId, JunctionId)>()
  for id, road in roads {
    // The set has the ends of the open roads so far.
    invariant every ends: (JunctionId, JunctionId) {
      joined.has(ends)
        == any earlier in 0..id { roads[earlier].lanes > 0 and ends_of(roads[earlier]) == ends }
    }

    if not road.is_open() { continue }
    if joined.has(ends_of(road)) { return false }
    joined.add(ends_of(road))
  }

  true
}

fn ends_of(road: Road) -> (JunctionId, JunctionId) {
  (min(road.from, road.to), max(road.from, road.to))
}

fn is_connected(plan: Plan) -> Bool {
  require plan.junctions.size > 0
  claim result == is_in_one_piece(plan.roads, plan.junctions.size)

  is_reached = plan.reachable_from(0)
  is_reached.all(it => it)
}

// No tool makes a road narrower than it began.
fn is_possible(road: Road, id: RoadId, first: Plan) -> Bool {
  new = first.roads.get(id) else Road { ..road, kind: :new_road, lanes: lanes_when_drawn }
  road.from != road.to
    and max(road.from, road.to) < first.junctions.size
    and road == Road { ..new, lanes: road.lanes }
    and (road.lanes == 0 or road.lanes >= new.lanes)
}

pub spec fn is_lawful(roads: [Road], first: Plan) -> Bool {
  (every id, road in roads { is_a_real_road(road, id, first) })
    and has_no_doubles(roads)
    and is_in_one_piece(roads, first.junctions.size)
}

// It joins two junctions of the map. It's an original road, in its own place, or a drawn one. If
// it's open, it has at least the lanes that it began with, and no more than six.
spec fn is_a_real_road(road: Road, id: Int, first: Plan) -> Bool {
  road.from != road.to
    and road.from < first.junctions.size
    and road.to < first.junctions.size
    and if first.roads.get(id) is some(original) {
      (road.from, road.to, road.kind) == (original.from, original.to, original.kind)
        and (road.lanes == 0 or original.lanes <= road.lanes <= 6)
    } else {
      road.kind == :new_road and (road.lanes == 0 or 3 <= road.lanes <= 6)
    }
}

spec fn has_no_doubles(roads: [Road]) -> Bool {
  every id, road in roads {
    every earlier in 0..id {
      road.lanes == 0 or roads[earlier].lanes == 0 or not roads[earlier].joins(road.from, road.to)
    }
  }
}

// If no open road crosses a line, the whole city is on one side of it.
spec fn is_in_one_piece(roads: [Road], junction_count: Int) -> Bool {
  every sides: List<Bool> {
    if every road in roads {
      road.lanes == 0 or sides.get(road.from) == sides.get(road.to)
    } {
      every junction in 0..junction_count { sides.get(junction) == sides.get(0) }
    }
  }
}
