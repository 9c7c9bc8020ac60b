// Finds the junction or the road that a pointer is at.
import shading { Vec2 }
import ./map/footprint { covers, flyover_at }
import ./map/geometry { distance_to_segment, fraction_along }
import ./rules/plan { JunctionId, Plan, Road, RoadId }

// A place on the map, and how far from it a thing can be and still be picked. `id` says which
// mouse, finger or pen it is.
pub data Pointer { at: Vec2, reach: F32, id: Int = 0 }

pub fn Pointer.junction_in(self, plan: Plan) -> JunctionId? {
  nearest(plan.junctions, @reach * 2, junction => (junction - @at).length())
}

// The road that a click would take.
pub fn Pointer.road_in(self, plan: Plan) -> RoadId? { @road_showing(plan) else @road_nearby(plan) }

fn Pointer.road_showing(self, plan: Plan) -> RoadId? {
  // A drawn road hides what's under it, even a road whose middle is nearer.
  if flyover_at(@at, plan) is some(id) { return id }

  // Roads on the ground run into each other, so none is on top, and the nearest middle decides. A
  // wide road counts even if its middle is out of reach.
  @nearest_road(plan, F32.infinity(), road => covers(road, @at, plan))
}

// Most roads are too thin to hit, so a near miss counts. If the nearest road is hidden, the person
// must have been aiming at the one that hides it.
fn Pointer.road_nearby(self, plan: Plan) -> RoadId? {
  @top_road(try @nearest_road(plan, @reach, road => road.is_open()), plan)
}

// The drawn road that's over a road's middle where it passes the pointer, or else that road itself.
pub fn Pointer.top_road(self, id: RoadId, plan: Plan) -> RoadId {
  (start, end) = plan.ends(plan.roads[id])
  flyover_at(start.mix(end, fraction_along(@at, start, end).clamp(0, 1)), plan) else id
}

fn Pointer.nearest_road(self, plan: Plan, reach: F32, suits: fn(Road) -> Bool) -> RoadId? {
  nearest(plan.roads, reach, road => {
    (start, end) = plan.ends(road)
    if suits(road) { distance_to_segment(@at, start, end) } else { none }
  })
}

fn nearest<T>(items: [T], reach: F32, distance_to: fn(T) -> F32?) -> Size? {
  var found: Size? = none, least = reach
  for id, item in items {
    if distance_to(item) is some(distance) and distance < least { (found, least) = (id, distance) }
  }

  found
}
