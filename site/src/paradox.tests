// The lesson that the page teaches has to be true of the whole city, with all of its drivers.
import ./map/people
import ./map/streets { build_shortcut, first_plan }
import ./rules/city { City, finish_day, finish_morning }
import ./rules/plan { Plan }
import ./survey { Census, Comparison, Survey }

// Opens the plan's roads, and compares each of the next mornings with the one before that.
fn try_out(edit city: City, plan: Plan, mornings: Size) -> List<Comparison> {
  var survey = Survey()
  finish_morning(edit city)
  survey.add(Census.of(city))
  List.filled_by(mornings, _ => {
    finish_day(edit city, plan)
    finish_morning(edit city)
    expect city.morning.at_work == 50_000
    survey.add(Census.of(city))
    survey.comparison() else panic("the plan has to differ from the city's")
  })
}

test "the bridge between the quays helps at first, then makes most people later till it's erased" {
  set_time_limit(10m)
  var city = City(first_plan, people.commuters()), plan = copy first_plan
  build_shortcut(edit plan)
  built = try_out(edit city, plan, 12)
  expect built[1].minutes < -0.3
  expect built[11].minutes > 4 and built[11].later > 25_000

  plan.erase(plan.roads.size - 1)
  erased = try_out(edit city, plan, 10)
  expect erased[9].minutes < -3
}

test "with both old bridges widened, the same shortcut does help" {
  set_time_limit(10m)
  var city = City(first_plan, people.commuters()), plan = copy first_plan
  build_shortcut(edit plan)
  for bridge in [0, 0, 1, 1] { plan.widen(bridge) }
  expect try_out(edit city, plan, 12)[11].minutes < -1
}
