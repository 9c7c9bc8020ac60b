// Passes the pointer's events to the editor, and tells the person when it refuses something.
import extra/gestures { Pointers }
import widgets/toasts
import ../editor { Editor, Tool }
import ../map/streets { first_plan }
import ../pointer { Pointer }
import ../rules/plan { Plan, Refusal }
import ./follower
import ./viewport

pub var desk = Editor(first_plan)
pub var pointer: Pointer? = none
var fingers = Pointers()

fn pointer_of(event: PointerEvent) -> Pointer {
  pixels: F32 = if event.touch { 18 } else { 12 }
  Pointer {
    at: viewport.point_under(event),
    reach: max(pixels * viewport.grain, 1.5),
    id: event.id,
  }
}

pub fn press(event: PointerEvent) {
  @fingers.press(event)
  @pointer = pointer_of(event)
  if event.button == 0 and @fingers.count() == 1 {
    @desk.press(pointer_of(event)) catch refusal { explain(refusal) }
  } else {
    @desk.cancel()
  }
}

// A drag that isn't changing the roads moves the map, as with two fingers or another mouse button.
pub fn move(event: PointerEvent) {
  // There's no motion while a press may still be a tap.
  if @fingers.move(event) is some(motion) {
    if not @desk.is_busy() { viewport.follow(motion) }
    @desk.drag(pointer_of(event)) catch refusal { explain(refusal) }
  }

  @pointer = pointer_of(event)
}

pub fn lift(event: PointerEvent) {
  is_tap = @fingers.lift(event)
  if is_tap and @desk.tool is :follow { follower.pick(pointer_of(event).junction_in(@desk.plan)) }
  @desk.lift(pointer_of(event), is_tap) catch refusal { explain(refusal) }
}

pub fn lose(event: PointerEvent) {
  @fingers.cancel(event)
  @desk.cancel()
}

pub fn leave() { @pointer = none }

pub fn cancel() { @desk.cancel() }

pub fn pick_up(tool: Tool) { @desk.pick_up(tool) }

pub fn undo() { @desk.undo() }

// Drops any unbuilt changes, and all that there was to undo.
pub fn start_over(plan: Plan) {
  tool = copy @desk.tool
  @desk = Editor(plan)
  @desk.pick_up(tool)
}

pub fn restore_first_plan() { @desk.change((edit plan) => plan.restore(first_plan)) }

pub fn build_shortcut() {
  @desk.change((edit plan) => streets.build_shortcut(edit plan)) catch refusal { explain(refusal) }
}

pub fn erase_shortcut() {
  road = streets.road_at(:quays, @desk.plan) else return
  @desk.change((edit plan) => plan.erase(road)) catch refusal { explain(refusal) }
}

// One drag can be refused at street after street, and saying so once is enough.
action explain(refusal: Refusal) {
  skip if running for refusal

  toasts.show(refusal.reason, duration: 4s)
  await sleep(4s)
}
