// Turns a pointer's presses and drags into changes to the plan. Each stroke is one step to undo.
import shading { Vec2 }
import extra/undo { History }
import ./map/footprint { covers, flyover_at }
import ./map/geometry { distance_to_segment, fraction_along }
import ./rules/plan { JunctionId, Plan, Refusal, Road, RoadId }

pub type Tool = draw | widen | erase | follow

// A place on the map, and how far from it a thing can be and still be picked. `id` says which
// mouse, finger or pen it is.
pub data Pointer { at: Vec2, reach: F32, id: Int = 0 }

// `tail` trails behind the pointer, and `touched` has the roads that this stroke has been over.
type Stroke {
  pointer_id: Int,
  before: Plan,
  start: JunctionId?,
  tail: Vec2,
  touched: List<RoadId> = [],
}

pub type Editor {
  pub readonly plan: Plan,
  pub readonly tool: Tool = :draw,
  stroke: Stroke? = none,
  history: History<Plan>,
}

pub fn Editor.new(take plan: Plan) -> Editor { Editor { plan, history: History<Plan>.new(100) } }

pub fn Editor.pick_up(edit self, tool: Tool) {
  @cancel()
  @tool = tool
}

pub fn Editor.is_busy(self) -> Bool { @stroke is not none }

// The plan without any stroke that's under way, since that may yet be canceled.
pub fn Editor.settled_plan(self) -> read Plan {
  if @stroke is some(stroke) { stroke.before } else { @plan }
}

// The junction that a road is being drawn from.
pub fn Editor.drawing_from(self) -> JunctionId? {
  if @tool is :draw { (try @stroke).start } else { none }
}

pub fn Editor.press(edit self, pointer: Pointer) fails Refusal {
  @cancel()  // The last stroke is still under way if its lift never came.
  if @tool is :follow { return }
  @stroke = Stroke {
    pointer_id: pointer.id,
    before: @plan,
    start: pointer.junction_in(@plan),
    tail: pointer.at,
  }

  if pointer.road_in(@plan) is some(road) { @touch(road) }
}

// A drag's heading is taken over the brush's length, and is looked at after each step.
const brush_length: F32 = 1.5
const brush_step: F32 = 0.5

// On a small map a finger reaches across several blocks, but it's only running along one street.
const widest_brush: F32 = 3

// A drag works on the roads that it runs along, and spares the ones that it only crosses. It takes
// no other while it keeps to one that it has touched, even if that has just been erased.
pub fn Editor.drag(edit self, pointer: Pointer) fails Refusal {
  if @stroke?.pointer_id != pointer.id { return }
  var refused: Refusal? = none
  while edit @stroke is some(stroke) and (pointer.at - stroke.tail).length() >= brush_length {
    heading = (pointer.at - stroke.tail).normalize_or_zero()
    tip = Pointer {
      at: stroke.tail + heading * brush_length,
      reach: min(pointer.reach, widest_brush),
    }

    brush = Brush { tail: stroke.tail, tip }
    stroke.tail += heading * brush_step
    if brush.next_road(stroke.before, stroke.touched) is some(road) {
      @touch(road) catch refusal { refused = refusal }
    }
  }

  if refused is some(refusal) { fail refusal }
}

fn Editor.touch(edit self, road: RoadId) fails Refusal {
  edit stroke = @stroke else return
  if stroke.touched.has(road) { return }
  stroke.touched.push(road)
  if @tool is :widen { @plan.widen(road) }
  if @tool is :erase { @plan.erase(road) }
}

// A tap ends where it began, even if it slipped.
pub fn Editor.lift(edit self, pointer: Pointer, is_tap: Bool = false) fails Refusal {
  if @stroke?.pointer_id != pointer.id { return }
  from = @drawing_from()
  stroke = @stroke.take() else never
  to = if is_tap { from } else { pointer.junction_in(@plan) }
  if from is some(start) and to is some(end) { @plan.draw(start, end) }
  @remember(stroke.before)
}

// Takes back a stroke that hasn't ended.
pub fn Editor.cancel(edit self) {
  if @stroke.take() is some(stroke) { @plan.restore(stroke.before) }
}

// Makes a change that doesn't come from the pointer.
pub fn Editor.change<E>(edit self, make_change: fn(edit Plan) fails E) fails E {
  @cancel()
  before = copy @plan
  make_change(edit @plan)
  @remember(before)
}

fn Editor.remember(edit self, take before: Plan) {
  if @plan != before { @history.record(before) }
}

pub fn Editor.can_undo(self) -> Bool { @history.can_undo() }

pub fn Editor.undo(edit self) {
  if @is_busy() {
    @cancel()
    return
  }

  var earlier = copy @plan
  @history.undo(edit earlier)
  @plan.restore(earlier)
}

pub fn Pointer.junction_in(self, plan: Plan) -> JunctionId? {
  nearest(plan.junctions, @reach * 2, junction => (junction - @at).length())
}

// The road that a click would take, which is the one that shows at the pointer, or nearest to it.
pub fn Pointer.road_in(self, plan: Plan) -> RoadId? {
  if flyover_at(@at, plan) is some(id) { return id }
  if @nearest_road(plan, F32.infinity(), road => covers(road, @at, plan)) is some(id) { return id }
  @top_road(try @nearest_road(plan, @reach, road => road.is_open()), plan)
}

fn Pointer.nearest_road(self, plan: Plan, reach: F32, suits: fn(Road) -> Bool) -> RoadId? {
  nearest(plan.roads, reach, road => {
    (start, end) = plan.ends(road)
    if suits(road) { distance_to_segment(@at, start, end) } else { none }
  })
}

// The drawn road that's over a road's middle where it passes the pointer, or else that road itself.
fn Pointer.top_road(self, id: RoadId, plan: Plan) -> RoadId {
  (start, end) = plan.ends(plan.roads[id])
  flyover_at(start.mix(end, fraction_along(@at, start, end).clamp(0, 1)), plan) else id
}

// The last stretch of a drag.
type Brush { tail: Vec2, tip: Pointer }

// The road at the tip, unless that's only being crossed, or the brush is still keeping to one that
// it has touched.
fn Brush.next_road(self, plan: Plan, touched: [RoadId]) -> RoadId? {
  for id in touched {
    if covers(plan.roads[id], @tip.at, plan) or @lies_along(plan.roads[id], plan) { return none }
  }

  top = @tip.top_road(try @tip.road_in(plan), plan)
  if @lies_along(plan.roads[top], plan) { top } else { none }
}

// The brush is beside the road, isn't past either of its ends, and is going its way.
fn Brush.lies_along(self, road: Road, plan: Plan) -> Bool {
  (start, end) = plan.ends(road)
  distance_to_segment(@tip.at, start, end) < @tip.reach
    and [@tail, @tip.at].all(point => 0 <= fraction_along(point, start, end) <= 1)
    and (end - start).normalize_or_zero().dot(@tip.at - @tail).abs() >= 0.8 * brush_length
}

fn nearest<T>(items: [T], reach: F32, distance_to: fn(T) -> F32?) -> Size? {
  var found: Size? = none, least = reach
  for id, item in items {
    if distance_to(item) is some(distance) and distance < least { (found, least) = (id, distance) }
  }

  found
}
