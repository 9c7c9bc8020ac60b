// Finds the roads that a drag runs along, and spares the ones that it only crosses.
import shading { Vec2 }
import ./map/footprint { covers }
import ./map/geometry { distance_to_segment, fraction_along }
import ./pointer { Pointer }
import ./rules/plan { Plan, Road, RoadId }

// A drag's heading is taken over the brush's length, and is looked at after each step.
const brush_length: F32 = 1.5
const brush_step: F32 = 0.5

// On a small map a finger reaches across several blocks, but it's only running along one street.
const widest_brush: F32 = 3

// A drag is going a road's way if it's within about 37°, the angle that has this cosine. That
// allows for an unsteady hand, and is under 45°, so a drag can't be going both ways at a
// crossroads.
const least_alignment: F32 = 0.8

// `tail` trails behind the pointer.
pub type Brush { tail: Vec2 }

pub fn Brush.new(at: Vec2) -> Brush { Brush { tail: at } }

// A part of a drag that's as long as the brush.
pub type Stretch { tail: Vec2, tip: Pointer }

// Gives the stretch that the brush was lying on, or none once it has caught up with the pointer.
pub fn Brush.step_towards(edit self, pointer: Pointer) -> Stretch? {
  is_behind = (pointer.at - @tail).length() >= brush_length
  if not is_behind { return none }

  heading = (pointer.at - @tail).normalize_or_zero()
  tip = Pointer { at: @tail + heading * brush_length, reach: min(pointer.reach, widest_brush) }
  stretch = Stretch { tail: @tail, tip }
  @tail += heading * brush_step
  stretch
}

// The road at the tip, unless that's only being crossed, or the drag is still keeping to one that
// it has touched.
pub fn Stretch.next_road(self, plan: Plan, touched: [RoadId]) -> RoadId? {
  for id in touched {
    if covers(plan.roads[id], @tip.at, plan) or @lies_along(plan.roads[id], plan) { return none }
  }

  id = try @road_at_tip(plan)
  if @lies_along(plan.roads[id], plan) { id } else { none }
}

// A click can take a road by an edge that shows beside a drawn one. A drag is too unsteady to mean
// that, so it takes whatever is over that road's middle.
fn Stretch.road_at_tip(self, plan: Plan) -> RoadId? { @tip.top_road(try @tip.road_in(plan), plan) }

// It's beside the road, isn't past either of its ends, and is going its way.
fn Stretch.lies_along(self, road: Road, plan: Plan) -> Bool {
  (start, end) = plan.ends(road)
  distance_to_segment(@tip.at, start, end) < @tip.reach
    and [@tail, @tip.at].all(point => 0 <= fraction_along(point, start, end) <= 1)
    and (end - start).normalize_or_zero().dot(@tip.at - @tail).abs()
      >= least_alignment * brush_length
}
