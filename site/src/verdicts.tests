// What a class would try, on the whole city. A change "on day 13" is built after that morning.
import shading { vec2 }
import ./editor { Pointer }
import ./lesson { Lesson }
import ./map/streets { build_shortcut, first_plan, road_at }
import ./rules/plan { Plan }
import ./words { change_in_minutes }
import ./world { World, live_a_day }

type Class { world: World, plan: Plan }

fn Class.with_shortcut() -> Class {
  var plan = copy first_plan
  build_shortcut(edit plan)
  var world = World()
  live_a_day(edit world, plan)
  Class { world, plan }
}

// Whatever has been done to the plan is built in the night after this day's morning.
fn Class.go_to(edit self, day: Size) {
  while @world.survey.latest?.day != day { live_a_day(edit @world, @plan) }
}

fn Class.widen_side_street(edit self) {
  @plan.widen(
    Pointer { at: vec2(150, 38), reach: 5 }.road_in(@plan) else panic("Eastcliff has roads")
  )
}

test "a side street isn't blamed for what the shortcut goes on doing" {
  set_time_limit(10m)
  var class = Class.with_shortcut()
  class.go_to(12)
  class.widen_side_street()
  class.go_to(25)
  expect class.world.survey.comparison.map(it => change_in_minutes(it.minutes)) == "no change"
  expect Lesson.of(class.world.survey) is :no_difference
}

test "a bridge that's erased and put back the next night gets no verdict" {
  set_time_limit(10m)
  var class = Class { world: World(), plan: first_plan }
  class.plan.erase(road_at(:west_bridge, class.plan) else panic("it's in the first plan"))
  class.go_to(1)
  class.plan.restore(first_plan)
  for day in 3..=14 {
    class.go_to(day)
    expect Lesson.of(class.world.survey).headline == "Back as it was"
  }
}
