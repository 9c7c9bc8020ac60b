// The roads' surfaces.
import graphics { Fragment }
import shading { Quad, Rgb, Rgba, Vec2, rgb, smoothstep }
import ../map/geometry { distance_to_segment }
import ../rules/plan { Kind, Lanes, Plan, Road, RoadId }

// A line with round ends.
pub data Stroke { start: Vec2, end: Vec2, radius: F32, color: Rgb }

pub fn half_width(lanes: Lanes) -> F32 { 0.02 + 0.25 * F32(lanes) }

fn half_width_with_curb(road: Road) -> F32 {
  parapet: F32 = if road.kind is :old_bridge | :new_road { 0.2 } else { 0.07 }
  half_width(road.lanes) + parapet
}

pub fn covers(road: Road, point: Vec2, plan: Plan) -> Bool {
  (start, end) = plan.ends(road)
  road.is_open() and distance_to_segment(point, start, end) <= half_width_with_curb(road)
}

// The drawn road that's on top at a point. `surfaces` paints them last, in the plan's order.
pub fn flyover_at(point: Vec2, plan: Plan) -> RoadId? {
  plan.roads.find_last_where(road => road.kind is :new_road and covers(road, point, plan))
}

const asphalt = rgb(0.012, 0.013, 0.022)

table curb(kind: Kind) -> Rgb {
  :side_street        => rgb(0.022, 0.025, 0.042)
  :avenue or :parkway => rgb(0.06, 0.055, 0.07)
  :old_bridge         => rgb(0.4, 0.33, 0.25)
  :new_road           => rgb(0.3, 0.2, 0.65)
}

// All of the curbs come first, so that the asphalt of one road runs unbroken into the next.
pub fn surfaces(plan: Plan) -> List<Stroke> {
  var curbs = List<Stroke>(), lanes = List<Stroke>()
  for road in plan.roads.filter(road => road.is_open()).sorted_by(road => Int(road.kind)) {
    (start, end) = plan.ends(road)
    curbs.push(Stroke { start, end, radius: half_width_with_curb(road), color: curb(road.kind) })
    lanes.push(Stroke { start, end, radius: half_width(road.lanes), color: asphalt })
  }

  curbs + lanes
}

pub fn Stroke.quad(self, grain: F32) -> Quad { Quad.stroke(@start, @end, @radius + grain) }

pub fn Stroke.color_at(self, pixel: Fragment, grain: F32) -> Rgba {
  outside = distance_to_segment(pixel.position_2d(), @start, @end) - @radius
  @color.with_alpha(smoothstep(grain * 0.7, -grain * 0.7, outside))
}
