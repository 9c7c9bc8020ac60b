// The city's road plan, and the three things that a person can do to it. Distances are in units of
// a hundred meters.
import shading { Vec2 }

pub type JunctionId = Size
pub type RoadId = Size

pub const most_lanes = 6
const lanes_when_drawn = 3

// The lanes in each direction. An erased road has none.
pub type Lanes = Int where 0 <= it <= most_lanes

// `pace` is the ticks that a unit takes to drive, `flow` is the cars that can leave a lane in one
// tick, and `density` is the cars that fit in a unit of one lane.
pub table Kind | pace: F32 | flow: Size | density: F32 {
  side_street  | 3.6       | 4          | 30
  avenue       | 2.0       | 7          | 34
  parkway      | 1.7       | 7          | 34
  old_bridge   | 2.0       | 8          | 34
  new_road     | 1.3       | 7          | 34
}

pub data Road { from: JunctionId, to: JunctionId, kind: Kind, lanes: Lanes }

pub fn Road.is_open(self) -> Bool { @lanes > 0 }

pub fn Road.joins(self, a: JunctionId, b: JunctionId) -> Bool {
  (@from == a and @to == b) or (@from == b and @to == a)
}

pub table Refusal | reason: Str {
  same_junction   | "Drag from one junction to another to draw a road."
  already_joined  | "A road already joins those two junctions."
  widest          | "That road is as wide as a road can be."
  only_way        | "That road has to stay: it's the only way to part of the city."
}

// Drivers remember roads by their positions here, so an erased road keeps its position.
pub data Plan { junctions: List<Vec2>, roads: List<Road> }

pub fn Plan.ends(self, road: Road) -> (Vec2, Vec2) { (@junctions[road.from], @junctions[road.to]) }

pub fn Plan.draw(edit self, from: JunctionId, to: JunctionId) fails Refusal {
  if from == to { fail Refusal.same_junction }
  if @roads.any(road => road.is_open() and road.joins(from, to)) { fail Refusal.already_joined }
  @roads.push(Road { from, to, kind: :new_road, lanes: lanes_when_drawn })
}

pub fn Plan.widen(edit self, id: RoadId) fails Refusal {
  if @roads[id].lanes == most_lanes { fail Refusal.widest }
  @roads[id].lanes += 1
}

// Nobody may be cut off from work, or erasing every bridge would look like a cure for traffic.
pub fn Plan.erase(edit self, id: RoadId) fails Refusal {
  road = copy @roads[id]
  @roads[id].lanes = 0
  if not @reachable_from(road.from)[road.to] {
    @roads[id] = road
    fail Refusal.only_way
  }
}

// Goes back to an earlier plan. Roads that were drawn since stay in the list, erased.
pub fn Plan.restore(edit self, earlier: Plan) {
  for id, edit road in @roads { road.lanes = earlier.roads.get(id)?.lanes else 0 }
}

// Says for each junction whether open roads lead to it.
pub fn Plan.reachable_from(self, start: JunctionId) -> List<Bool> {
  var is_reached = List.filled_by(@junctions.size, id => id == start), is_spreading = true
  while is_spreading {
    is_spreading = false
    for road in @roads {
      if road.is_open() and is_reached[road.from] != is_reached[road.to] {
        (is_reached[road.from], is_reached[road.to], is_spreading) = (true, true, true)
      }
    }
  }

  is_reached
}

pub type Work = drawn | widened | narrowed | erased
pub data Change { road: Road, lanes_before: Lanes }

pub fn Change.work(self) -> Work {
  if @lanes_before == 0 { return :drawn }
  if @road.lanes == 0 { return :erased }
  if @road.lanes > @lanes_before { :widened } else { :narrowed }
}

pub fn Plan.changes_since(self, earlier: Plan) -> List<Change> {
  var changes = List<Change>()
  for id, road in @roads {
    lanes_before = earlier.roads.get(id)?.lanes else 0
    if road.lanes != lanes_before { changes.push(Change { road, lanes_before }) }
  }

  changes
}
