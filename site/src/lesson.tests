import ./map/streets { build_shortcut }
import ./story { Choice, Works }
import ./survey { Census, census_of }

fn first_census(plan: Plan) -> Census { Census { ..census_of(1, [], 20, []), plan } }

// The commute would have stayed at 20 minutes on the plan that came before.
fn lesson_after(
  before: Plan,
  after: Plan,
  mornings: Size,
  minutes: F64,
  stranded: Size = 0,
) -> Lesson {
  var survey = Survey()
  first = first_census(before)
  survey.add(first, none)
  for day in 2..=1 + mornings {
    without: Census? = if after == before { none } else { Census { ..first, day } }
    survey.add(Census { ..first, day, plan: after, minutes, stranded }, without)
  }

  Lesson.of(survey, Story { works: [Works.between(1, before, after)], day: 1 + mornings })
}

fn with_shortcut() -> Plan {
  var plan = copy first_plan
  build_shortcut(edit plan)
  plan
}

fn put_back(take plan: Plan) -> Plan {
  plan.restore(first_plan)
  plan
}

test "the shortcut's story follows its figures" {
  expect lesson_after(first_plan, first_plan, 1, 20) is :invitation
  expect lesson_after(first_plan, with_shortcut(), 2, 19.5) is :early_gains
  expect lesson_after(first_plan, with_shortcut(), 11, 24) is :filling_up
  expect lesson_after(first_plan, with_shortcut(), 12, 25) is :paradox
  expect lesson_after(with_shortcut(), put_back(with_shortcut()), 12, 16) is :less_is_more
}

test "any other change is judged once drivers have settled" {
  var wider = with_shortcut()
  wider.widen(0)
  expect lesson_after(first_plan, wider, 11, 25) is :adjusting
  expect lesson_after(first_plan, wider, 12, 25) is :backfired
  expect lesson_after(first_plan, wider, 12, 18) is :helped
  expect lesson_after(first_plan, wider, 12, 20.1) is :no_difference
  expect lesson_after(wider, put_back(wider), 12, 25) is :hurt
  expect lesson_after(first_plan, wider, 1, 90, stranded: 1) is :gridlock
}

test "gridlock comes before all else, but only if it's in the city on screen" {
  var survey = Survey()
  (clear, jammed) = (first_census(first_plan), Census { ..first_census(first_plan), stranded: 1 })
  survey.add(jammed, clear)
  expect Lesson.of(survey, Story {}) is :gridlock
  survey.add(clear, jammed)
  expect Lesson.of(survey, Story {}) is :back_as_it_was
}

test "new road isn't blamed for a delay if other road was erased" {
  var swapped = with_shortcut()
  swapped.erase(0)
  expect lesson_after(first_plan, swapped, 12, 40) is :hurt
}

// Another road is widened on each night that's true.
fn lesson_after_nights(nights: [Bool]) -> Lesson {
  var survey = Survey(), story = Story {}, census = first_census(first_plan)
  survey.add(census, none)
  for road, is_widened in nights {
    if is_widened {
      census.plan.widen(road)
      story.works.push(Works { day: census.day, roads: [census.plan.roads[road]] })
    }

    story.add_night(:one_in_ten)
    census.day += 1
    survey.add(census, Census { ..census, plan: first_plan })
  }

  Lesson.of(survey, story)
}

test "the last of twelve changes in a row doesn't get a verdict on its first morning" {
  expect lesson_after_nights([true; 12]) is :adjusting
}

test "the verdict comes on the twelfth morning after the last change, and stays" (
  earlier: [Bool; 14],
) {
  set_time_limit(2m)
  mornings = each(1, 11, 12, 50)
  nights = List.filled_by(earlier.size + mornings, k => earlier.get(k) else (k == earlier.size))
  expect lesson_after_nights(nights) == if mornings < 12 { :adjusting } else { :no_difference }
}

test "gridlock and roads that are back as they were come before the wait for a new choice" {
  (stranded, plan, card) = each(
    (0, with_shortcut(), Lesson.early_gains),
    (1, with_shortcut(), Lesson.gridlock),
    (0, first_plan, Lesson.back_as_it_was),
  )
  var survey = Survey()
  without = Census { ..first_census(first_plan), day: 15 }
  survey.add(Census { ..without, plan, stranded }, without)
  works = Works.between(1, first_plan, with_shortcut())
  story = Story { works: [works], choices: [Choice { day: 14, who: :everyone }], day: 15 }
  expect Lesson.of(survey, story) == card
}

test "the card never speaks of drivers who reconsider in a way that wasn't chosen" {
  for lesson in Lesson.all {
    for who in Who.all {
      words = explanation(lesson, who).lower_ascii()
      expect who is :one_in_ten or not (words.contains("in ten") or words.contains("will hear"))
      expect who is :everyone or not words.contains("everyone reconsiders")
      expect who is :nobody or not words.contains("nobody")
      expect who is not :nobody or not words.contains("need time")
    }
  }
}
