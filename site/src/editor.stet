// Turns a pointer's presses and drags into changes to the plan. Each stroke is one step to undo.
import shading { Vec2 }
import extra/undo { History }
import ./map/geometry { distance_to_segment }
import ./rules/plan { JunctionId, Plan, Refusal, RoadId }

pub type Tool = draw | widen | erase | follow

// A place on the map, and how far from it a thing can be and still be picked. `id` says which
// mouse, finger or pen it is.
pub data Pointer { at: Vec2, reach: F32, id: Int = 0 }

// `touched` has the roads that this stroke has already been over.
type Stroke {
  pointer_id: Int,
  before: Plan,
  start: JunctionId?,
  last_at: Vec2,
  touched: List<RoadId> = [],
}

pub type Editor {
  pub readonly plan: Plan,
  pub readonly tool: Tool = :draw,
  stroke: Stroke? = none,
  history: History<Plan>,
}

pub fn Editor.new(take plan: Plan) -> Editor { Editor { plan, history: History<Plan>.new(100) } }

pub fn Editor.pick_up(edit self, tool: Tool) {
  @cancel()
  @tool = tool
}

pub fn Editor.is_busy(self) -> Bool { @stroke is not none }

// The plan without any stroke that's under way, since that may yet be canceled.
pub fn Editor.settled_plan(self) -> read Plan {
  if @stroke is some(stroke) { stroke.before } else { @plan }
}

// The junction that a road is being drawn from.
pub fn Editor.drawing_from(self) -> JunctionId? {
  if @tool is :draw { (try @stroke).start } else { none }
}

pub fn Editor.press(edit self, pointer: Pointer) fails Refusal {
  @cancel()  // The last stroke is still under way if its lift never came.
  if @tool is :follow { return }
  @stroke = Stroke {
    pointer_id: pointer.id,
    before: @plan,
    start: pointer.junction_in(@plan),
    last_at: pointer.at,
  }

  if pointer.road_in(@plan) is some(road) { @touch(road) }
}

const brush_step: F32 = 1.5

// A drag works on the roads that it runs along, and spares the ones that it only crosses. It's
// still on a road that it has just erased, or it would go on to take that one's neighbors.
pub fn Editor.drag(edit self, pointer: Pointer) fails Refusal {
  if @stroke?.pointer_id != pointer.id { return }
  var refused: Refusal? = none
  while edit @stroke is some(stroke) and (pointer.at - stroke.last_at).length() >= brush_step {
    heading = (pointer.at - stroke.last_at).normalize_or_zero()
    stroke.last_at += heading * brush_step
    brush = Pointer { ..pointer, at: stroke.last_at }
    if brush.road_in(stroke.before, along: heading) is some(road) {
      @touch(road) catch refusal { refused = refusal }
    }
  }

  if refused is some(refusal) { fail refusal }
}

fn Editor.touch(edit self, road: RoadId) fails Refusal {
  edit stroke = @stroke else return
  if stroke.touched.has(road) { return }
  stroke.touched.push(road)
  if @tool is :widen { @plan.widen(road) }
  if @tool is :erase { @plan.erase(road) }
}

// A tap ends where it began, even if it slipped.
pub fn Editor.lift(edit self, pointer: Pointer, is_tap: Bool = false) fails Refusal {
  if @stroke?.pointer_id != pointer.id { return }
  from = @drawing_from()
  stroke = @stroke.take() else never
  to = if is_tap { from } else { pointer.junction_in(@plan) }
  if from is some(start) and to is some(end) { @plan.draw(start, end) }
  @remember(stroke.before)
}

// Takes back a stroke that hasn't ended.
pub fn Editor.cancel(edit self) {
  if @stroke.take() is some(stroke) { @plan.restore(stroke.before) }
}

// Makes a change that doesn't come from the pointer.
pub fn Editor.change<E>(edit self, make_change: fn(edit Plan) fails E) fails E {
  @cancel()
  before = copy @plan
  make_change(edit @plan)
  @remember(before)
}

fn Editor.remember(edit self, take before: Plan) {
  if @plan != before { @history.record(before) }
}

pub fn Editor.can_undo(self) -> Bool { @history.can_undo() }

pub fn Editor.undo(edit self) {
  if @is_busy() {
    @cancel()
    return
  }

  var earlier = copy @plan
  @history.undo(edit earlier)
  @plan.restore(earlier)
}

pub fn Pointer.junction_in(self, plan: Plan) -> JunctionId? {
  nearest(plan.junctions, @reach * 2, junction => (junction - @at).length())
}

pub fn Pointer.road_in(self, plan: Plan, along: Vec2? = none) -> RoadId? {
  nearest(plan.roads, @reach, road => {
    (start, end) = plan.ends(road)
    is_crossed =
      along is some(heading) and (end - start).normalize_or_zero().dot(heading).abs() < 0.8
    if road.is_open() and not is_crossed { distance_to_segment(@at, start, end) } else { none }
  })
}

fn nearest<T>(items: [T], reach: F32, distance_to: fn(T) -> F32?) -> Size? {
  var found: Size? = none, least = reach
  for id, item in items {
    if distance_to(item) is some(distance) and distance < least { (found, least) = (id, distance) }
  }

  found
}
