import random { Rng }
import shading { Vec2, direction, vec2 }
import ./draw/roads { surfaces }
import ./map/footprint { half_width }
import ./map/geometry { distance_to_segment }
import ./map/streets { first_plan, road_at }
import ./rules/plan { Road, ring }

fn at(x: F32, y: F32) -> Pointer { Pointer { at: vec2(x, y), reach: 1 } }

// A mouse in a window of 1366 by 768, where a unit of the map is 6.375 pixels.
pub fn at_pixel(x: F32, y: F32) -> Pointer {
  Pointer { at: vec2(80, 50) + vec2(x - 838, y - 384) / 6.375, reach: 12 / 6.375 }
}

fn stroke(edit editor: Editor, tool: Tool, path: [Pointer]) {
  editor.pick_up(tool)
  editor.press(path[0])
  for pointer in path { editor.drag(pointer) }
  editor.lift(path[path.size - 1])
}

fn lanes(editor: Editor) -> List<Int> { editor.plan.roads.map(road => Int(road.lanes)) }

test "a drawn road snaps to the junctions near its ends" {
  var editor = Editor(ring())
  stroke(edit editor, :draw, [at(1, -1), at(9, 11)])
  expect editor.plan.roads.size == 6 and editor.plan.roads[5].joins(0, 2)
}

test "a road that ends in a field isn't built, and leaves nothing to undo" {
  var editor = Editor(ring())
  stroke(edit editor, :draw, [at(0, 0), at(5, 5)])
  expect editor.plan == ring() and not editor.can_undo()
}

test "a drag widens each road that it runs along once, and none that it crosses" {
  var editor = Editor(ring())
  stroke(edit editor, :widen, [at(2.5, 9.5), at(18, 9.5), at(2.5, 9.5)])
  expect lanes(editor) == [2, 1, 1, 2, 2]
}

test "undo takes back one whole stroke at a time" {
  var editor = Editor(ring())
  stroke(edit editor, :erase, [at(5, 0)])
  stroke(edit editor, :widen, [at(2, 10), at(18, 10)])
  editor.undo()
  expect lanes(editor) == [0, 1, 1, 1, 1]
  editor.undo()
  expect editor.plan == ring() and not editor.can_undo()
}

test "undo in the middle of a stroke takes back that stroke, and keeps the one before" {
  var editor = Editor(ring())
  stroke(edit editor, :draw, [at(0, 0), at(10, 10)])
  editor.pick_up(:erase)
  editor.press(at(5, 0))
  editor.undo()
  expect lanes(editor) == [2, 1, 1, 1, 1, 3]
}

test "a canceled stroke changes nothing" {
  var editor = Editor(ring())
  editor.pick_up(:erase)
  editor.press(at(5, 0))
  expect lanes(editor)[0] == 0 and editor.settled_plan() == ring()
  editor.cancel()
  editor.lift(at(5, 0))
  expect editor.plan == ring() and not editor.can_undo()
}

test "a stroke that was never lifted is taken back by the next press" {
  var editor = Editor(ring())
  editor.pick_up(:erase)
  editor.press(at(5, 0))
  editor.press(at(5, 5))
  editor.lift(at(5, 5))
  expect editor.plan == ring() and not editor.can_undo()
}

test "erasing along a road spares the next one, which the pointer never got to" {
  var plan = ring()
  plan.draw(1, 4)
  var editor = Editor(plan)
  stroke(edit editor, :erase, [at(2, 10), at(9.6, 10)])
  expect lanes(editor) == [2, 1, 1, 0, 1, 3]
}

test "a drag that stays on one road changes that road and no other, at any zoom" (id: u16) {
  set_time_limit(2m)
  (tool, reach) = (each(Tool.widen, Tool.erase), each(F32(1.5), 8))
  road = Int(id) % first_plan.roads.size
  var expected = copy first_plan, editor = Editor(first_plan)
  {
    if tool is :widen { expected.widen(road) } else { expected.erase(road) }
  } catch Refusal(_) {}

  (start, end) = first_plan.ends(first_plan.roads[road])
  path = [F32(0.1), 0.9, 0.1].map(along => Pointer { at: start.mix(end, along), reach })
  stroke(edit editor, tool, path) catch Refusal(_) {}
  expect editor.plan.changes_since(first_plan) == expected.changes_since(first_plan)
}

test "a quick drag carries on past a road that can't be widened" {
  var plan = ring()
  plan.roads[3].lanes = 6
  var editor = Editor(plan)
  editor.pick_up(:widen)
  editor.press(at(-2, 10))
  expect editor.drag(at(18, 10)) fails Refusal.widest
  editor.lift(at(18, 10))
  expect lanes(editor) == [2, 1, 1, 6, 2]
}

// A block that has no detour is the only way on, so it can't be erased.
type Block { is_widest: Bool, has_detour: Bool }

test "a drag works on every road that it can, whichever others are refused" (blocks: [Block; 5]) {
  var plan = Plan { junctions: List.filled_by(6, k => vec2(10 * F32(k), 0)), roads: [] }
  for k, block in blocks {
    plan.roads.push(Road {
      from: k,
      to: k + 1,
      kind: :avenue,
      lanes: if block.is_widest { 6 } else { 5 },
    })
  }

  for k, block in blocks {
    if not block.has_detour { continue }
    plan.junctions.push(vec2(10 * F32(k) + 5, 20))
    for end in [k, k + 1] { plan.draw(end, plan.junctions.size - 1) }
  }

  tool = each(Tool.widen, Tool.erase)
  var editor = Editor(plan)
  editor.pick_up(tool)
  editor.press(at(-2, 0))
  editor.drag(at(49, 0)) catch Refusal(_) {}
  editor.lift(at(49, 0))
  for k, block in blocks {
    expect lanes(editor)[k]
      == if tool is :widen { 6 } else if block.has_detour { 0 } else { plan.roads[k].lanes }
  }
}

type Stray { x: u8, y: u8, lifts: Bool }

test "a stroke ends the same, whatever another pointer does without pressing" (
  strays: List<Stray>,
) {
  tool = each(Tool.draw, Tool.widen, Tool.erase)
  var alone = Editor(ring()), disturbed = Editor(ring())
  stroke(edit alone, tool, [at(1, 0), at(10, 10)])

  disturbed.pick_up(tool)
  disturbed.press(at(1, 0))
  for stray in strays {
    other = Pointer { ..at(F32(stray.x % 21), F32(stray.y % 11)), id: 1 }
    if stray.lifts { disturbed.lift(other) } else { disturbed.drag(other) }
  }

  disturbed.drag(at(10, 10))
  disturbed.lift(at(10, 10))
  expect disturbed.plan == alone.plan and alone.plan != ring()
}

pub fn after(plan: Plan, tool: Tool, path: [Pointer]) -> Plan {
  var editor = Editor(plan)
  stroke(edit editor, tool, path)
  editor.plan
}

// The drawn road runs from West Bridge's west end to the foot of the Highmoor parkway.
fn with_bridge_on_top() -> Plan {
  after(first_plan, :draw, [at_pixel(653, 384), at_pixel(762, 384)])
}

pub fn with_long_road() -> Plan {
  after(first_plan, :draw, [at_pixel(528, 555), at_pixel(1136, 561)])
}

test "a click or a drag on a drawn road changes it, and nothing that it flies over" {
  (plan, path) = each(
    (with_bridge_on_top(), [at_pixel(685, 384), at_pixel(685, 384)]),
    (with_bridge_on_top(), [at_pixel(656, 384), at_pixel(759, 384)]),
    (with_long_road(), [at_pixel(560, 557), at_pixel(1100, 563)]),
  )
  (tool, lanes_left) = each((Tool.erase, 0), (Tool.widen, 4))
  var expected = copy plan
  expected.roads[first_plan.roads.size].lanes = lanes_left
  expect after(plan, tool, path).changes_since(plan) == expected.changes_since(plan)
}

test "a click takes a road by an edge that shows beside a drawn one, and a drag takes the drawn one" {
  plan = Plan {
    junctions: [vec2(0, 0), vec2(20, 0), vec2(30, 0)],
    roads: [
      Road { from: 0, to: 1, kind: :avenue, lanes: 5 },
      Road { from: 0, to: 2, kind: :new_road, lanes: 3 },
    ],
  }

  (path, expected) =
    each(([at(10, 1.2), at(10, 1.2)], [6, 3]), ([at(-5, 1.2), at(10, 1.2)], [5, 4]))
  var editor = Editor(plan)
  stroke(edit editor, :widen, path.map(pointer => Pointer { ..pointer, reach: 2 }))
  expect lanes(editor) == expected
}

test "with nothing drawn, a drag over West Bridge widens it and the avenue beyond" {
  plan = after(first_plan, :widen, [at_pixel(660, 384), at_pixel(755, 384)])
  expect plan.changes_since(first_plan).map(change => plan.ends(change.road).1.x.round())
    == [61, 64, 68]
  expect road_at(:west_bridge, plan).map(id => plan.roads[id].lanes) == 3
}

// The reach of a mouse when zoomed in, of one when zoomed out, and of a finger on a phone.
fn any_reach(edit rng: Rng) -> F32 { [F32(1.5), 1.9, 8][rng.below(3)] }

fn between(edit rng: Rng, low: F32, high: F32) -> F32 { low + (high - low) * F32(rng.float()) }

// Roads of any width are drawn across the city, and one over West Bridge.
fn with_flyovers(edit rng: Rng) -> Plan {
  var plan = with_bridge_on_top()
  for _ in 0..4 {
    plan.draw(rng.below(plan.junctions.size), rng.below(plan.junctions.size)) catch _ { continue }
    plan.roads[plan.roads.size - 1].lanes = 3 + rng.below(3)
  }

  plan
}

fn somewhere_on(edit rng: Rng, road: Road, plan: Plan) -> Vec2 {
  (start, end) = plan.ends(road)
  start.mix(end, between(edit rng, 0, 1))
    + direction(between(edit rng, 0, 6.3)) * between(edit rng, 0, half_width(road.lanes))
}

test "a click on a drawn road takes the one that the picture has on top there" (seed: u16) {
  set_time_limit(2m)
  var rng = random.new(seed)
  plan = with_flyovers(edit rng)
  stripes = surfaces(plan)
  curbs = stripes[..stripes.size / 2]
  for road in plan.roads[first_plan.roads.size..] {
    for _ in 0..10 {
      pointer = Pointer { at: somewhere_on(edit rng, road, plan), reach: any_reach(edit rng) }
      top = curbs.last_where(it => distance_to_segment(pointer.at, it.start, it.end) <= it.radius)
      expect pointer.road_in(plan).map(id => plan.ends(plan.roads[id]))
        == top.map(it => (it.start, it.end))
    }
  }
}

test "a drag that wanders about on the road that it pressed changes that road alone" (seed: u16) {
  set_time_limit(2m)
  var rng = random.new(seed)
  plan = with_flyovers(edit rng)
  for road in plan.roads[first_plan.roads.size..] + [plan.roads[rng.below(plan.roads.size)]] {
    reach = any_reach(edit rng)
    press = Pointer { at: somewhere_on(edit rng, road, plan), reach }
    pressed = plan.roads[press.road_in(plan) else panic("it's on a road")]
    path = List.filled_by(3, _ => Pointer { at: somewhere_on(edit rng, pressed, plan), reach })
    expect after(plan, :widen, [press] + path).changes_since(plan).map(it => plan.ends(it.road))
      == [plan.ends(pressed)]
  }
}

test "no stroke changes a road that's hidden, or one that it neither pressed nor came near" (
  seed: u16,
) {
  set_time_limit(2m)
  var rng = random.new(seed)
  plan = with_bridge_on_top()
  for _ in 0..10 {
    reach = any_reach(edit rng)
    [from, to] = List.filled_by(2, _ => {
      Pointer { at: vec2(between(edit rng, 40, 72), between(edit rng, 44, 56)), reach }
    }) else never

    widened = after(plan, :widen, [from, to])
    expect widened.roads[0] == plan.roads[0]  // That's West Bridge.

    for id, road in plan.roads {
      if widened.roads[id] == road or from.road_in(plan) == id { continue }
      (start, end) = plan.ends(road)
      points = List.filled_by(101, k => from.at.mix(to.at, F32(k) / 100))

      // Any farther, and the pointer is nearer to the next street of a grid than to this one.
      expect points.any(point => distance_to_segment(point, start, end) < 3.2)
    }
  }
}

test "a drag from one road onto the next changes both, and no other at their junction" (id: u16) {
  set_time_limit(2m)
  (first, reach) = (first_plan.roads[Int(id) % first_plan.roads.size], each(F32(1.5), 8))
  for second in first_plan.roads.filter(
    road => road != first and [road.from, road.to].has(first.to)
  ) {
    (start, corner) = first_plan.ends(first)
    end = first_plan.junctions[if second.from == first.to { second.to } else { second.from }]
    points = List.filled_by(10, k => start.mix(corner, 0.5 + F32(k) / 20))
      + List.filled_by(10, k => corner.mix(end, F32(k) / 10))
    widened = after(first_plan, :widen, points.map(point => Pointer { at: point, reach }))
    changed =
      widened.changes_since(first_plan).map(it => Road { ..it.road, lanes: it.lanes_before })
    expect changed == [first, second] or changed == [second, first]
  }
}
