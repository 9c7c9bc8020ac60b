// Someone uses the tools on the real map, in any order, while the days go by.
import shading { Vec2, vec2 }
import ./editor { Editor, Tool }
import ./map/main_roads { Crossing }
import ./map/streets { build_shortcut, first_plan }
import ./pointer { Pointer }
import ./rules/city { City }
import ./rules/driver { Driver }
import ./rules/network { Network }
import ./rules/plan { Plan, Refusal, Road }
import ./rules/router { Router }
import ./rules/travel_times { TravelTimes, Trip }
import ./world { World, world_of }

// Most spots are at the river's crossings, since that's where the city can be cut in two.
type Spot = west_of(Crossing) | middle_of(Crossing) | east_of(Crossing) | junction(u16) | field

type Step =
  | stroke(Tool, Spot, Spot)
  | across(Tool, Crossing)
  | pick_up(Tool)
  | press(Spot)
  | drag(Spot)
  | lift(Spot)
  | cancel
  | undo
  | put_back
  | draw_it_for_me
  | wait_a_moment
  | wait_for_night

fn Spot.pointer(self) -> Pointer {
  at = match self {
    :west_of(crossing) => crossing.west
    :middle_of(crossing) => crossing.west.mix(crossing.east, 0.5)
    :east_of(crossing) => crossing.east
    :junction(id) => first_plan.junctions[Int(id) % first_plan.junctions.size]
    :field => vec2(-10, -10)
  }

  Pointer { at, reach: 1.5 }
}

// `settled` models the undo history. It has the open roads after each change that still stands.
type Session { editor: Editor, world: World, settled: List<List<Road>> }

// Forty drivers cross the city from all over it.
fn Session.new() -> Session {
  times = TravelTimes.of_empty_streets(Network.of(first_plan))
  var router = Router(times)
  count = first_plan.junctions.size
  drivers = List.filled_by(40, car => {
    home = car * count / 40
    trip = Trip { home, job: (home + count / 2) % count, leaves: car }
    Driver(trip, router.propose(trip) else panic("the first plan is connected"))
  })

  world = world_of(City(first_plan, drivers))
  Session { editor: Editor(first_plan), world, settled: [open_roads(first_plan)] }
}

fn open_roads(plan: Plan) -> List<Road> { plan.roads.filter(road => road.lanes > 0) }

fn Session.perform(edit self, step: Step) {
  was_in_a_stroke = @editor.is_busy()
  match step {
    :stroke(tool, from, to) => {
      for part in [Step.pick_up(tool), :press(from), :drag(to), :lift(to)] { @perform(part) }
    }
    :across(tool, crossing) => @perform(:stroke(tool, :west_of(crossing), :east_of(crossing)))
    :pick_up(tool) => @editor.pick_up(tool)
    :press(spot) => @editor.press(spot.pointer()) catch Refusal(_) {}
    :drag(spot) => @editor.drag(spot.pointer()) catch Refusal(_) {}
    :lift(spot) => @editor.lift(spot.pointer()) catch Refusal(_) {}
    :cancel => @editor.cancel()
    :undo => @editor.undo()
    :put_back => @editor.change((edit plan) => plan.restore(first_plan))
    :draw_it_for_me => @editor.change((edit plan) => build_shortcut(edit plan)) catch Refusal(_) {}
    :wait_a_moment => @wait()
    :wait_for_night => {
      while @world.city.night is not none { @wait() }
      while @world.city.night is none { @wait() }
    }
  }

  drawn = open_roads(@editor.plan)
  if step is :undo and not was_in_a_stroke and @settled.size > 1 { _ = @settled.pop() }
  if step is :lift(_) | :put_back | :draw_it_for_me and @settled.last() != drawn {
    @settled.push(drawn)
  }

  expect @settled.last() == open_roads(@editor.settled_plan())
  expect @editor.can_undo() == (@settled.size > 1)
  expect step is not :put_back or drawn == @settled[0]
  expect is_in_one_piece(@editor.plan)
}

// This is about a third of a night or of a morning, so that steps fall in the middle of both.
fn Session.wait(edit self) {
  (was_day, roads_before) = (@world.city.night is none, open_roads(@world.city.plan))
  shown_before = open_roads(@world.open_roads())
  @world.advance(0.1, :fast, @editor.settled_plan(), :one_in_ten)

  city = @world.city
  night_fell = was_day and city.night is not none
  expect open_roads(city.plan)
    == if night_fell { @settled[@settled.size - 1] } else { roads_before }
  if city.night is none {
    expect open_roads(@world.open_roads()) == open_roads(city.plan)
    expect city.drivers.all(driver => has_a_way_to_work(driver, city.plan))
  } else {
    expect open_roads(@world.open_roads()) == shown_before
    expect @world.survey.latest?.stranded == 0
  }
}

fn is_in_one_piece(plan: Plan) -> Bool {
  var neighbors = List.filled(plan.junctions.size, List<Size>())
  for road in open_roads(plan) {
    neighbors[road.from].push(road.to)
    neighbors[road.to].push(road.from)
  }

  var is_seen = List.filled(plan.junctions.size, false), waiting: List<Size> = [0]
  while waiting.pop() is some(junction) {
    if not replace(edit is_seen[junction], true) { waiting.extend(neighbors[junction]) }
  }

  not is_seen.has(false)
}

// Walks the route on the plan itself, so as not to rely on the network that's made from it.
fn has_a_way_to_work(driver: Driver, plan: Plan) -> Bool {
  var at = driver.trip.home
  for street in driver.route {
    road = plan.roads[street / 2]
    (start, end) = if street % 2 == 0 { (road.from, road.to) } else { (road.to, road.from) }
    if road.lanes == 0 or start != at { return false }
    at = end
  }

  at == driver.trip.job
}

// Takes the steps, and then has everyone drive to work on whatever they've left.
fn play(steps: [Step]) -> Session {
  var session = Session()
  for step in steps { session.perform(step) }
  for _ in 0..2 { session.perform(:wait_for_night) }
  session
}

test "no strokes, cancels, undos and nights leave anyone without a way to work" (
  steps: [Step; 24],
) {
  set_time_limit(5m)
  expect play(steps).world.survey.latest?.stranded == 0
}

test "a bridge that everyone has come to depend on is undone while the night is under way" {
  session = play([
    :stroke(:draw, :west_of(:west_bridge), :east_of(:east_bridge)),
    :stroke(:erase, :middle_of(:west_bridge), :middle_of(:west_bridge)),
    :stroke(:erase, :middle_of(:east_bridge), :middle_of(:east_bridge)),
    :wait_for_night,
    :wait_a_moment,
    :undo,
    :undo,
    :undo,
    :draw_it_for_me,
  ])
  census = session.world.survey.latest else panic("two mornings have ended")
  expect census.plan.roads[first_plan.roads.size..].map(road => Int(road.lanes)) == [0, 3]
}

test "a stroke that's held overnight and then canceled is never built" {
  session = play([:pick_up(:erase), :press(:middle_of(:west_bridge)), :wait_for_night, :cancel])
  expect session.world.survey.days.all(day => not day.has_new_roads)
}
