// Turns a pointer's presses and drags into changes to the plan. Each stroke is one step to undo.
import extra/undo { History }
import ./brush { Brush }
import ./pointer { Pointer }
import ./rules/plan { JunctionId, Plan, Refusal, RoadId }

pub type Tool = draw | widen | erase | follow

// `touched` has the roads that this stroke has been over.
type Stroke {
  pointer_id: Int,
  before: Plan,
  start: JunctionId?,
  brush: Brush,
  touched: List<RoadId> = [],
}

pub type Editor {
  pub readonly plan: Plan,
  pub readonly tool: Tool = :draw,
  stroke: Stroke? = none,
  history: History<Plan>,
}

pub fn Editor.new(take plan: Plan) -> Editor { Editor { plan, history: History<Plan>.new(100) } }

pub fn Editor.pick_up(edit self, tool: Tool) {
  @cancel()
  @tool = tool
}

pub fn Editor.is_busy(self) -> Bool { @stroke is not none }

// The plan without any stroke that's under way, since that may yet be canceled.
pub fn Editor.settled_plan(self) -> read Plan {
  if @stroke is some(stroke) { stroke.before } else { @plan }
}

// The junction that a road is being drawn from.
pub fn Editor.drawing_from(self) -> JunctionId? {
  if @tool is :draw { (try @stroke).start } else { none }
}

pub fn Editor.press(edit self, pointer: Pointer) fails Refusal {
  @cancel()  // The last stroke is still under way if its lift never came.
  if @tool is :follow { return }
  @stroke = Stroke {
    pointer_id: pointer.id,
    before: @plan,
    start: pointer.junction_in(@plan),
    brush: Brush(pointer.at),
  }

  if pointer.road_in(@plan) is some(road) { @touch(road) }
}

// The brush goes by the plan from before the stroke, so it keeps to a road that it has just erased.
pub fn Editor.drag(edit self, pointer: Pointer) fails Refusal {
  if @stroke?.pointer_id != pointer.id { return }
  var refused: Refusal? = none
  while edit @stroke is some(stroke) and stroke.brush.step_towards(pointer) is some(stretch) {
    if stretch.next_road(stroke.before, stroke.touched) is some(road) {
      @touch(road) catch refusal { refused = refusal }
    }
  }

  if refused is some(refusal) { fail refusal }
}

fn Editor.touch(edit self, road: RoadId) fails Refusal {
  edit stroke = @stroke else return
  if stroke.touched.has(road) { return }
  stroke.touched.push(road)
  if @tool is :widen { @plan.widen(road) }
  if @tool is :erase { @plan.erase(road) }
}

// A tap ends where it began, even if it slipped.
pub fn Editor.lift(edit self, pointer: Pointer, is_tap: Bool = false) fails Refusal {
  if @stroke?.pointer_id != pointer.id { return }
  from = @drawing_from()
  stroke = @stroke.take() else never
  to = if is_tap { from } else { pointer.junction_in(@plan) }
  if from is some(start) and to is some(end) { @plan.draw(start, end) }
  @remember(stroke.before)
}

// Takes back a stroke that hasn't ended.
pub fn Editor.cancel(edit self) {
  if @stroke.take() is some(stroke) { @plan.restore(stroke.before) }
}

// Makes a change that doesn't come from the pointer.
pub fn Editor.change<E>(edit self, make_change: fn(edit Plan) fails E) fails E {
  @cancel()
  before = copy @plan
  make_change(edit @plan)
  @remember(before)
}

fn Editor.remember(edit self, take before: Plan) {
  if @plan != before { @history.record(before) }
}

pub fn Editor.can_undo(self) -> Bool { @history.can_undo() }

pub fn Editor.undo(edit self) {
  if @is_busy() {
    @cancel()
    return
  }

  var earlier = copy @plan
  @history.undo(edit earlier)
  @plan.restore(earlier)
}
