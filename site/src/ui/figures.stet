// The figures that the page shows. The world is too large to keep in a var, so they're copied here.
import ../caption { Caption }
import ../lesson { Lesson }
import ../map/streets { first_plan }
import ../notebook { Line }
import ../rules/clock
import ../story { Story }
import ../survey { Comparison, Day, Survey }
import ../world { World }

pub data Instant { day: Size, time: Text, at_home: Int, driving: Int, at_work: Int, switched: Size }

pub var now = Instant { day: 1, time: "", at_home: 0, driving: 0, at_work: 0, switched: 0 }
pub var days: List<Day> = []
pub var first_minutes = 0.0
pub var comparison: Comparison? = none
pub var caption: Caption? = none
pub var lesson = Lesson.invitation
pub var surveyed_plan = first_plan
pub var built_plan = first_plan
pub var cars_by_road: List<Size> = []
pub var lines: List<Line> = []
pub var story = Story {}

// For when another world takes the place of the one that these came from.
pub fn start_over(world: World) {
  copy_survey(world)
  copy_from(world)
}

pub fn copy_from(world: World) {
  city = world.city
  morning = city.morning
  @now = Instant {
    day: city.day,
    time: if city.night is none { clock.time_of_day(morning.now) } else { "Night" },
    at_home: morning.at_home(),
    driving: morning.on_the_road(),
    at_work: morning.at_work,
    switched: city.switched_last_night,
  }

  if world.survey.latest?.day != @days.last()?.number { copy_survey(world) }
}

fn copy_survey(world: World) {
  survey = world.survey
  @first_minutes = survey.first_minutes
  @days = survey.days
  @comparison = survey.comparison
  @caption = Caption.of(survey)
  @lesson = world.lesson()
  @surveyed_plan = survey.latest?.plan else first_plan
  @built_plan = world.city.plan
  @cars_by_road = survey.latest?.cars_by_road else []
  @lines = world.notebook.lines
  @story = world.story
}
