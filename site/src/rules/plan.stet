// The city's road plan, and the three things that a person can do to it. Distances are in units of
// a hundred meters.
import shading { Vec2 }

pub type JunctionId = Size
pub type RoadId = Size

pub const most_lanes = 6
pub const lanes_when_drawn = 3

// The lanes in each direction. An erased road has none.
pub type Lanes = Int where 0 <= it <= most_lanes

// `pace` is the ticks that a unit takes to drive, `flow` is the cars that can leave a lane in one
// tick, and `density` is the cars that fit in a unit of one lane.
pub table Kind | pace: F32 | flow: Size | density: F32 {
  side_street  | 3.6       | 4          | 30
  avenue       | 2.0       | 7          | 34
  parkway      | 1.7       | 7          | 34
  old_bridge   | 2.0       | 8          | 34
  new_road     | 1.3       | 7          | 34
}

pub data Road { from: JunctionId, to: JunctionId, kind: Kind, lanes: Lanes }

pub fn Road.is_open(self) -> Bool { @lanes > 0 }

pub fn Road.joins(self, a: JunctionId, b: JunctionId) -> Bool {
  (@from == a and @to == b) or (@from == b and @to == a)
}

pub table Refusal | reason: Str {
  same_junction   | "Drag from one junction to another to draw a road."
  already_joined  | "A road already joins those two junctions."
  widest          | "That road is as wide as a road can be."
  only_way        | "That road has to stay: it's the only way to part of the city."
}

// Drivers remember roads by their positions here, so an erased road keeps its position.
pub data Plan { junctions: List<Vec2>, roads: List<Road> }

pub fn Plan.ends(self, road: Road) -> (Vec2, Vec2) { (@junctions[road.from], @junctions[road.to]) }

// A road that's drawn for a second time is the same road, so its drivers can keep to it.
pub fn Plan.draw(edit self, from: JunctionId, to: JunctionId) fails Refusal {
  spec drawn = Road { from, to, kind: :new_road, lanes: 3 }
  spec earlier = old @roads.find_where(road => road.kind is :new_road and road.joins(from, to))
  claim fails == (from == to or old @roads.any(road => road.lanes > 0 and road.joins(from, to)))
  claim if fails {
    @roads == old @roads
  } else if earlier is some(id) {
    only_sets_lanes(id, 3, old self, self)
  } else {
    @roads == old @roads + [drawn]
  }

  claim keeps_positions(old self, self) and cuts_nothing_off(old self, self)

  if from == to { fail Refusal.same_junction }
  if @roads.any(road => road.is_open() and road.joins(from, to)) { fail Refusal.already_joined }
  if @roads.find_where(road => road.kind is :new_road and road.joins(from, to)) is some(erased) {
    @roads[erased].lanes = lanes_when_drawn
  } else {
    @roads.push(Road { from, to, kind: :new_road, lanes: lanes_when_drawn })
  }
}

pub fn Plan.widen(edit self, id: RoadId) fails Refusal {
  require id < @roads.size
  claim fails == (old @roads[id].lanes == 6)
  claim only_sets_lanes(id, min(old @roads[id].lanes + 1, 6), old self, self)
  claim cuts_nothing_off(old self, self)

  if @roads[id].lanes == most_lanes { fail Refusal.widest }
  @roads[id].lanes += 1
}

// Nobody may be cut off from work, or erasing every bridge would look like a cure for traffic.
pub fn Plan.erase(edit self, id: RoadId) fails Refusal {
  require id < @roads.size
  claim fails == old @is_only_way(id)
  claim only_sets_lanes(id, if fails { old @roads[id].lanes } else { 0 }, old self, self)
  claim cuts_nothing_off(old self, self)

  road = copy @roads[id]
  @roads[id].lanes = 0
  if not @reachable_from(road.from)[road.to] {
    @roads[id] = road
    fail Refusal.only_way
  }
}

// Goes back to an earlier plan. Roads that were drawn since stay in the list, erased.
pub fn Plan.restore(edit self, earlier: Plan) {
  claim keeps_positions(old self, self)
  claim if keeps_positions(earlier, old self) {
    @roads.starts_with(earlier.roads)
      and cuts_nothing_off(earlier, self)
      and every id in earlier.roads.size..@roads.size { @roads[id].lanes == 0 }
  }

  for id, edit road in @roads { road.lanes = earlier.roads.get(id)?.lanes else 0 }
}

// Says for each junction whether open roads lead to it.
pub fn Plan.reachable_from(self, start: JunctionId) -> List<Bool> {
  require start < @junctions.size
  claim result.size == @junctions.size
  claim result.get(start) == true and @is_split_by(result) and @are_joined_to(start, result)

  var is_reached = List.filled_by(@junctions.size, id => id == start), is_spreading = true
  while is_spreading {
    is_spreading = false
    for id, road in @roads {
      // If a pass reaches nothing new, no open road leads out of what has been reached.
      invariant is_spreading
        or every seen in @roads[..id] { seen.lanes == 0 or not seen.crosses(is_reached) }

      if road.is_open() and is_reached[road.from] != is_reached[road.to] {
        (is_reached[road.from], is_reached[road.to], is_spreading) = (true, true, true)
      }
    }
  }

  is_reached
}

pub type Work = drawn | widened | narrowed | erased
pub data Change { road: Road, lanes_before: Lanes }

pub fn Change.work(self) -> Work {
  if @lanes_before == 0 { return :drawn }
  if @road.lanes == 0 { return :erased }
  if @road.lanes > @lanes_before { :widened } else { :narrowed }
}

pub fn Plan.changes_since(self, earlier: Plan) -> List<Change> {
  var changes = List<Change>()
  for id, road in @roads {
    lanes_before = earlier.roads.get(id)?.lanes else 0
    if road.lanes != lanes_before { changes.push(Change { road, lanes_before }) }
  }

  changes
}

// `sides` puts each junction on one side of a line or the other.
spec fn Road.crosses(self, sides: [Bool]) -> Bool { sides.get(@from) != sides.get(@to) }

spec fn Plan.is_split_by(self, sides: [Bool]) -> Bool {
  every road in @roads { road.lanes == 0 or not road.crosses(sides) }
}

// Wherever a line is drawn through the city, if an open road crossed it before, one still does.
spec fn cuts_nothing_off(before: Plan, after: Plan) -> Bool {
  every sides: List<Bool> { before.is_split_by(sides) or not after.is_split_by(sides) }
}

// There's a line that this road crosses, and no other open road does.
spec fn Plan.is_only_way(self, id: RoadId) -> Bool {
  any sides: List<Bool> {
    every other, road in @roads {
      if other == id { road.crosses(sides) } else { road.lanes == 0 or not road.crosses(sides) }
    }
  }
}

// No split in the city parts any of the reached junctions from the start.
spec fn Plan.are_joined_to(self, start: JunctionId, is_reached: [Bool]) -> Bool {
  every sides: List<Bool> {
    if @is_split_by(sides) {
      every id in 0..is_reached.size { not is_reached[id] or sides.get(id) == sides.get(start) }
    }
  }
}

// Every road that there was is still in its position, and at most its lanes have changed.
spec fn keeps_positions(before: Plan, after: Plan) -> Bool {
  identical(after.junctions, before.junctions)
    and before.roads.size <= after.roads.size
    and every id, road in before.roads {
      after.roads[id] == Road { ..road, lanes: after.roads[id].lanes }
    }
}

spec fn only_sets_lanes(id: RoadId, lanes: Int, before: Plan, after: Plan) -> Bool {
  keeps_positions(before, after)
    and after.roads.size == before.roads.size
    and every other, road in before.roads {
      after.roads[other].lanes == (if other == id { lanes } else { road.lanes })
    }
}
