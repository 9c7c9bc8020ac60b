// All that it takes to live a city's days over again, since everything else follows from its roads
// and from who reconsiders.
import ./rules/night { Who }
import ./rules/plan { Plan, Road }

// The roads that changed in the night after a day, as they were left. They're known by their
// junctions and not their positions, and are the same whichever way they were drawn.
pub data Works { day: Size, roads: List<Road> }

pub fn Works.between(day: Size, before: Plan, after: Plan) -> Works {
  roads = after.changes_since(before).map(change => {
    road = change.road
    Road { ..road, from: min(road.from, road.to), to: max(road.from, road.to) }
  })

  Works { day, roads: roads.sorted_by(road => (road.from, road.to, Int(road.kind))) }
}

pub fn Works.build(self, edit plan: Plan) {
  claim plan.roads == with_roads(old plan.roads, @roads)

  for road in @roads {
    if plan.roads.find_where(it => it.kind == road.kind and it.joins(road.from, road.to))
        is some(id) {
      plan.roads[id].lanes = road.lanes
    } else {
      plan.roads.push(road)
    }
  }
}

// Who reconsiders in a new city.
pub const who_at_first = Who.one_in_ten

// Who reconsiders from the night after a day, in place of those who did the night before.
pub data Choice { day: Size, who: Who }

// The roadworks and choices of the nights before the morning of `day`, oldest first.
pub data Story { works: List<Works> = [], choices: List<Choice> = [], day: Size = 1 }

pub fn Story.until(self, day: Size) -> Story {
  Story {
    works: @works.filter(works => works.day < day),
    choices: @choices.filter(choice => choice.day < day),
    day,
  }
}

// Who reconsidered in the night after a day.
pub fn Story.who_on(self, day: Size) -> Who {
  @choices.last_where(choice => choice.day <= day)?.who else who_at_first
}

// Who reconsiders in its last night.
pub fn Story.latest_who(self) -> Who { @choices.last()?.who else who_at_first }

// Goes on to the next morning, by a night in which these drivers reconsider.
pub fn Story.add_night(edit self, who: Who) {
  claim @latest_who() == who and @day == old @day + 1
  claim identical(@works, old @works) and @choices.starts_with(old @choices)

  if who != @latest_who() { @choices.push(Choice { day: @day, who }) }
  @day += 1
}

// A place to take a city up again. `chosen` is the choice that stands there, which no night has had
// yet.
pub data Bookmark { story: Story = Story {}, chosen: Who = who_at_first }

// Going back to a day also puts the choice back to that of the night before.
pub fn Story.back_to(self, day: Size) -> Bookmark {
  story = @until(day)
  Bookmark { chosen: story.latest_who(), story }
}

// The roads that there are after these nights.
pub spec fn roads_after(nights: [Works], first: [Road]) -> [Road] {
  last = nights.last() else return first
  with_roads(roads_after(nights[..nights.size - 1], first), last.roads)
}

spec fn with_roads(roads: [Road], changed: [Road]) -> [Road] {
  road = changed.last() else return roads
  before = with_roads(roads, changed[..changed.size - 1])
  if before.find_where(it => it.kind == road.kind and it.joins(road.from, road.to)) is some(id) {
    before.with_item_at(id, Road { ..before[id], lanes: road.lanes })
  } else {
    before + [road]
  }
}
