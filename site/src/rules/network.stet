// A plan as drivers see it: one-way streets, measured in whole ticks and whole cars.
import ./clock { Ticks }
import ./plan { JunctionId, Plan, Road, RoadId }
import ./traffic { StreetId }

// `ticks` is how long the street takes when it's empty, `flow` is how many cars can leave it in a
// tick, and `room` is how many fit on it.
pub data Street { from: JunctionId, to: JunctionId, ticks: Ticks, flow: Size, room: Size }
  where ticks >= 1

pub fn Street.is_open(self) -> Bool { @room > 0 }

// `exits` has the open streets that leave each junction, and `drawn` those that a person added.
pub data Network {
  streets: List<Street>,
  exits: List<List<StreetId>>,
  drawn: Set<StreetId> = Set(),
}

pub fn Network.of(plan: Plan) -> Network {
  claim result.is_built_from(plan)

  var streets = List<Street>(), exits = List.filled(plan.junctions.size, List<StreetId>())
  for road in plan.roads {
    outward = street_along(road, plan)
    streets.extend([outward, Street { ..outward, from: road.to, to: road.from }])
  }

  var network = Network { streets, exits: [] }
  for id, street in streets {
    if street.is_open() { exits[street.from].push(id) }
    if plan.roads[road_of(id)].kind is :new_road { network.drawn.add(id) }
  }

  for edit ways_out in exits { ways_out.sort_by(id => network.precedence(id)) }
  network.exits = exits
  network
}

// Settles ties between streets, and the least goes first. A drawn street's position depends on all
// that was ever drawn or undone, which a link doesn't hold, so it goes by its junctions instead.
pub fn Network.precedence(self, id: StreetId) -> (Bool, Size, Size) {
  if @drawn.has(id) { (true, @streets[id].from, @streets[id].to) } else { (false, id, 0) }
}

// Each road is one street each way, and there are no other streets.
pub spec fn Network.is_built_from(self, plan: Plan) -> Bool {
  @streets.size == 2 * plan.roads.size and every id, road in plan.roads {
    runs_along(@streets[2 * id], road, plan)
      and @streets[2 * id + 1] == Street { ..@streets[2 * id], from: road.to, to: road.from }
  }
}

// Every lane adds as much flow and room as the first, and only an erased road has no room.
spec fn runs_along(street: Street, road: Road, plan: Plan) -> Bool {
  start = plan.junctions.get(road.from) else return false
  end = plan.junctions.get(road.to) else return false
  length = (end - start).length()
  (street.from, street.to) == (road.from, road.to)
    and street.ticks == at_least_one(length * road.kind.pace)
    and street.flow == road.lanes * road.kind.flow
    and street.room == road.lanes * at_least_one(length * road.kind.density)
    and (street.room > 0) == (road.lanes > 0)
}

fn street_along(road: Road, plan: Plan) -> Street {
  (start, end) = plan.ends(road)
  length = (end - start).length()
  Street {
    from: road.from,
    to: road.to,
    ticks: at_least_one(length * road.kind.pace),
    flow: road.kind.flow * road.lanes,
    room: at_least_one(length * road.kind.density) * road.lanes,
  }
}

fn at_least_one(amount: F32) -> Size { max(amount.round().to_int_clamped(), 1) }

// Each road is two streets, and the first runs from the road's `from` to its `to`.
pub fn road_of(street: StreetId) -> RoadId { street / 2 }
