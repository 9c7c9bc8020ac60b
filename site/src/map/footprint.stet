// The ground that each road covers, and which is on top. The picture and the tools both go by this.
import shading { Vec2 }
import ../rules/plan { Lanes, Plan, Road, RoadId }
import ./geometry { distance_to_segment }

pub fn half_width(lanes: Lanes) -> F32 { 0.02 + 0.25 * F32(lanes) }

pub fn half_width_with_curb(road: Road) -> F32 {
  parapet: F32 = if road.kind is :old_bridge | :new_road { 0.2 } else { 0.07 }
  half_width(road.lanes) + parapet
}

pub fn covers(road: Road, point: Vec2, plan: Plan) -> Bool {
  (start, end) = plan.ends(road)
  road.is_open() and distance_to_segment(point, start, end) <= half_width_with_curb(road)
}

// The open roads in layers. Drawn roads fly over the rest, and later ones over earlier ones.
pub fn bottom_to_top(plan: Plan) -> List<Road> {
  plan.roads.filter(road => road.is_open()).sorted_by(road => Int(road.kind))
}

// The drawn road that's on top at a point.
pub fn flyover_at(point: Vec2, plan: Plan) -> RoadId? {
  plan.roads.find_last_where(road => road.kind is :new_road and covers(road, point, plan))
}
