// The lesson that the page teaches has to be true of the whole city, with all of its drivers.
import ./map/people
import ./map/streets { build_shortcut, first_plan }
import ./rules/city { City, finish_day, finish_morning }
import ./rules/plan { Plan }
import ./rules/router { Router }
import ./survey { Census, Comparison }
import ./words { trend_of }
import ./world { World, live_a_day }

// Opens the plan's roads after the next morning, and gives the comparison for each one after that.
fn try_out(edit world: World, plan: Plan, mornings: Size) -> List<Comparison> {
  live_a_day(edit world, plan)
  List.filled_by(mornings, _ => {
    live_a_day(edit world, plan)
    expect world.survey.latest?.stranded == 0
    world.survey.comparison else panic("the plan has to differ from the city's")
  })
}

test "the bridge between the quays helps at first, then makes most people later till it's erased" {
  set_time_limit(10m)
  var world = World(), plan = copy first_plan
  build_shortcut(edit plan)
  built = try_out(edit world, plan, 12)
  expect built[0].minutes < 0 and built[1].minutes < -0.3
  expect built[11].minutes > 4 and built[11].later > 30_000

  plan.erase(plan.roads.size - 1)
  erased = try_out(edit world, plan, 10)
  expect erased[9].minutes < -3
}

test "with both old bridges widened, the same shortcut does help" {
  set_time_limit(10m)
  var world = World(), plan = copy first_plan
  build_shortcut(edit plan)
  for bridge in [0, 0, 1, 1] { plan.widen(bridge) }
  expect try_out(edit world, plan, 12)[11].minutes < -1
}

// Otherwise the lesson would blame a change to the roads for what would have happened anyway.
test "left alone, everyone keeps exactly the same commute" {
  set_time_limit(10m)
  var city = City(first_plan, people.commuters())
  finish_morning(edit city)
  first = Census.of(city)
  for _ in 0..12 {
    finish_day(edit city, first_plan)
    finish_morning(edit city)
    expect city.switched_last_night == 0 and Census.of(city) == Census { ..first, day: city.day }
  }

  // That lasts for ever, whomever chance picks, because not one of them would switch.
  city.begin_night(first_plan)
  night = city.night else panic("night has begun")
  var drivers = copy city.drivers, router = Router(night.times())
  for edit driver in drivers {
    route = router.propose(driver.trip) else panic("the first plan is connected")
    expect not driver.consider(route, night.times())
  }
}

test "the shortcut's figures are README.md's, whether it's built at once or after a week" {
  set_time_limit(10m)
  var world = World(), plan = copy first_plan
  days_before = each(0, 7)
  for _ in 0..days_before { live_a_day(edit world, first_plan) }

  build_shortcut(edit plan)
  live_a_day(edit world, plan)
  lessons = List.filled_by(12, _ => {
    live_a_day(edit world, plan)
    world.lesson()
  })

  // The average starts at 19 minutes, is shorter for three or four mornings, and is 24 on the
  // twelfth.
  minutes = world.survey.days[days_before..].map(day => day.minutes)
  trends = minutes[1..].map(today => trend_of(today - minutes[0]))
  expect minutes[0].round() == 19 and minutes[12].round() == 24
  expect trends[..4]
    == [:shorter, :shorter, :shorter, if days_before == 0 { :shorter } else { :same }]
  expect trends[4..].all(trend => trend is :longer)
  expect lessons[..4].all(lesson => lesson is :early_gains)
  expect lessons[4..11].all(lesson => lesson is :filling_up) and lessons[11] is :paradox

  // About two thirds are later, and about a tenth are earlier.
  verdict = world.survey.comparison else panic("the roads have changed")
  expect (F64(verdict.later) / 50_000 - 2.0 / 3).abs() < 0.04
  expect (F64(verdict.earlier) / 50_000 - 0.1).abs() < 0.02
}
