// All that it takes to live a city's days over again, since everything else follows from its roads.
import ./rules/plan { Plan, Road }

// The roads that changed in the night after a day, as they were left. They're known by their
// junctions and not their positions, and are the same whichever way they were drawn.
pub data Works { day: Size, roads: List<Road> }

pub fn Works.between(day: Size, before: Plan, after: Plan) -> Works {
  roads = after.changes_since(before).map(change => {
    road = change.road
    Road { ..road, from: min(road.from, road.to), to: max(road.from, road.to) }
  })

  Works { day, roads: roads.sorted_by(road => (road.from, road.to, Int(road.kind))) }
}

pub fn Works.build(self, edit plan: Plan) {
  claim plan.roads == with_roads(old plan.roads, @roads)

  for road in @roads {
    if plan.roads.find_where(it => it.kind == road.kind and it.joins(road.from, road.to))
        is some(id) {
      plan.roads[id].lanes = road.lanes
    } else {
      plan.roads.push(road)
    }
  }
}

// The roadworks that lead to the morning of `day`, oldest first.
pub data Story { works: List<Works> = [], day: Size = 1 }

pub fn Story.until(self, day: Size) -> Story {
  Story { works: @works.filter(works => works.day < day), day }
}

// The roads that there are after these nights.
pub spec fn roads_after(nights: [Works], first: [Road]) -> [Road] {
  last = nights.last() else return first
  with_roads(roads_after(nights[..nights.size - 1], first), last.roads)
}

spec fn with_roads(roads: [Road], changed: [Road]) -> [Road] {
  road = changed.last() else return roads
  before = with_roads(roads, changed[..changed.size - 1])
  if before.find_where(it => it.kind == road.kind and it.joins(road.from, road.to)) is some(id) {
    before.with_item_at(id, Road { ..before[id], lanes: road.lanes })
  } else {
    before + [road]
  }
}
