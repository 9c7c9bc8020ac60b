// Checks the world against a plain model, which lives a small town's days over again from the
// first, with the latest change and without it.
import shading { vec2 }
import ./caption { Caption }
import ./net_change
import ./notebook { Figures, Line }
import ./rules/city { City, Roadworks, as_seen, carry_out, finish_day, finish_morning }
import ./rules/driver { Driver }
import ./rules/night { Who }
import ./rules/plan { Plan, ring }
import ./rules/travel_times { Trip, across_the_ring, by_avenues }
import ./survey { Census }
import ./words { Trend }
import ./world { Speed, World, live_a_day, world_of }

// No generated roadworks reach the ring's extra junction.
const nowhere = 5

fn town_plan() -> Plan {
  Plan { ..ring(), junctions: ring().junctions + [vec2(-10, 0)] }
}

// The avenues are jammed, so these drivers go on changing their routes for many nights.
fn busy_town() -> City {
  City(
    town_plan(),
    List.filled_by(400, k => Driver(Trip { ..across_the_ring, leaves: k / 40 }, by_avenues)),
  )
}

// The plan that's built on each night.
fn plans_of(nights: [Roadworks?]) -> List<Plan> {
  var plan = town_plan()
  nights.map(night => {
    if night is some(works) {
      carry_out(edit plan, works) catch _ {}
    }

    plan
  })
}

// The town at the end of the morning after these nights.
fn replay(plans: [Plan], choices: [Who]) -> City {
  var city = busy_town()
  for night, plan in plans { finish_day(edit city, plan, who: choices[night]) }
  finish_morning(edit city)
  city
}

// The same nights, had the latest run of changes never been made.
fn without_latest_change(plans: [Plan]) -> List<Plan>? {
  all = [town_plan()] + plans
  is_change = List.filled_by(plans.size, k => not all[k + 1].changes_since(all[k]).is_empty())
  var first = try is_change.find_last_where(it => it)
  while first > 0 and is_change[first - 1] { first -= 1 }
  List.filled_by(plans.size, night => all[min(night + 1, first)])
}

// The class may change its mind about who reconsiders just before any frame.
type Frame { speed: Speed, milliseconds: u8, choice: Who? = none }

// Goes round the frames until this day's morning has been surveyed, which leaves `chosen` as it was
// when that night fell.
fn watch(edit world: World, day: Size, frames: [Frame], plan: Plan, edit chosen: Who) {
  loop {
    for frame in frames + [Frame { speed: :fast, milliseconds: 10 }] {
      if frame.choice is some(who) { chosen = who }
      world.advance(F64(frame.milliseconds) / 1000, frame.speed, plan, chosen)
      if world.survey.latest?.day == day { return }
    }
  }
}

test "each morning is compared with what it would have been without the latest change" (
  nights: [Roadworks?; 8],
  frames: [Frame; 3],
) {
  set_time_limit(5m)
  var world = world_of(busy_town()), chosen = Who.one_in_ten, choices = List<Who>()
  plans = plans_of(nights)
  for past, plan in plans {
    watch(edit world, past + 1, frames, plan, edit chosen)
    choices.push(chosen)
    real = Census.of(replay(plans[..past], choices))
    some(other_plans) = without_latest_change(plans[..past]) else {
      expect world.survey.comparison is none
      continue
    }

    other = Census.of(replay(other_plans, choices))
    found = world.survey.comparison else panic("the roads have changed")
    expect found.minutes == real.minutes - other.minutes
    expect world.survey.days.last()?.minutes_without == other.minutes
    for k, minutes in found.minutes_by_district {
      expect minutes == real.minutes_by_district[k] - other.minutes_by_district[k]
    }

    delays = List.filled_by(400, car => real.commutes[car] - other.commutes[car])
    expect found.later == delays.count(ticks => ticks >= 15)
    expect found.earlier == delays.count(ticks => ticks <= -15)
  }
}

test "each day keeps the trend of its own comparison, whatever is changed later" (
  nights: [Roadworks?; 10],
) {
  set_time_limit(5m)
  var world = world_of(busy_town()), trends = List<Trend>()
  for plan in plans_of(nights) {
    live_a_day(edit world, plan)
    trends.push(Caption.of(world.survey)?.trend else :same)
    expect world.survey.days.map(day => day.trend) == trends
  }
}

test "comparing never affects the city on screen" (nights: [Roadworks?; 8], frames: [Frame; 3]) {
  set_time_limit(5m)
  var world = world_of(busy_town()), alone = busy_town(), chosen = Who.one_in_ten
  for past, plan in plans_of(nights) {
    watch(edit world, past + 1, frames, plan, edit chosen)
    finish_morning(edit alone)
    expect world.survey.latest == Census.of(alone) and world.city.drivers == alone.drivers
    finish_day(edit alone, plan, who: chosen)
  }
}

test "a road that nobody can use is never credited or blamed, whatever came before it" (
  nights: [Roadworks?; 5],
) {
  set_time_limit(5m)
  var world = world_of(busy_town())
  for earlier in plans_of(nights + [none]) { live_a_day(edit world, earlier) }

  // After that quiet night, this is a change of its own.
  var plan = copy world.city.plan
  plan.draw(0, nowhere)
  live_a_day(edit world, plan)
  for _ in 0..12 {
    live_a_day(edit world, plan)
    found = world.survey.comparison else panic("the roads have changed")
    expect (found.minutes, found.later, found.earlier) == (0, 0, 0)
    expect found.minutes_by_district.all(minutes => minutes == 0)
  }

  expect world.lesson() is :no_difference
}

test "the card says that it's back as it was just when the latest change came to nothing" (
  nights: [Roadworks?; 5],
) {
  set_time_limit(5m)
  var world = world_of(busy_town())

  // The quiet nights go on past the morning when a verdict would be due.
  plans = plans_of(nights + List.filled(14, none))
  for past, plan in plans {
    live_a_day(edit world, plan)
    other_plans = without_latest_change(plans[..past]) else continue
    is_back = as_seen(plans[past - 1]) == as_seen(other_plans[past - 1])
    expect (world.lesson().headline == "Back as it was") == is_back
  }
}

// Each of these nights is followed by none, one, eleven or twelve quiet ones.
type Spell { works: Roadworks, quiet: u8 }

fn nights_of(spells: [Spell]) -> List<Roadworks?> {
  spells.flat_map(spell => [some(spell.works)] + List.filled([0, 1, 11, 12][spell.quiet % 4], none))
}

// What the card and the caption gave for a morning.
type Reading { headline: Text, figures: Figures? }

fn read_panel(world: World) -> Reading {
  headline: Text = world.lesson().headline
  (some(day), some(change)) = (world.survey.days.last(), world.survey.comparison)
    else return Reading { headline, figures: none }
  without = day.minutes_without else panic("there's a comparison")
  (minutes, later, earlier) = (day.minutes, change.later, change.earlier)
  Reading { headline, figures: Figures { day: day.number, minutes, without, later, earlier } }
}

// Works the whole notebook out afresh, from each night's plan and each morning's panel.
fn lines_from(plans: [Plan], readings: [Reading]) -> List<Line> {
  all = [town_plan()] + plans
  days =
    List.filled_by(plans.size, k => k + 1).filter(day => as_seen(all[day]) != as_seen(all[day - 1]))
  days.filter(day => not days.has(day - 1)).map(first_day => {
    last_day = days.first_where(day => day >= first_day and not days.has(day + 1)) else never
    next = days.first_where(day => day > last_day)
    day = min(next else plans.size, last_day + 12)
    Line {
      first_day,
      last_day,
      net_change: net_change.describe(all[last_day].changes_since(all[first_day - 1])),
      standing: if day == last_day + 12 {
        :judged(readings[day - 1].headline)
      } else if next is none {
        :under_way
      } else {
        :cut_short
      },
      mornings: day - last_day,
      figures: if day == first_day { none } else { readings[day - 1].figures },
    }
  })
}

test "the notebook has a line for each run of changes, with what the panel gave for its morning" (
  spells: [Spell; 4],
  choices: [Who; 7],
) {
  set_time_limit(5m)
  var world = world_of(busy_town()), readings = List<Reading>()
  plans = plans_of(nights_of(spells))
  for past, plan in plans {
    live_a_day(edit world, plan, choices[past % choices.size])
    readings.push(read_panel(world))
    expect world.notebook.lines == lines_from(plans[..past + 1], readings)
  }
}

// A night on which the roads may change, or who reconsiders, or both, and then some quiet ones.
type Turn { works: Roadworks?, who: Who, quiet: u8 }

test "the card gives a verdict just when drivers have had twelve mornings to settle" (
  turns: [Turn; 4],
) {
  set_time_limit(5m)
  var nights: List<Roadworks?> = [some(:draw(0, 2))], choices: List<Who> = [:nobody]
  for turn in turns {
    quiet = [0, 9, 10, 11, 12][turn.quiet % 5]
    nights.extend(List.filled(quiet, none) + [turn.works])
    choices.extend(List.filled(quiet, choices[choices.size - 1]) + [turn.who])
  }

  plans = plans_of(nights + List.filled(13, none))
  var world = world_of(busy_town()), built_on = 0, unsettled_on = 0, who_before = Who.one_in_ten
  for past, plan in plans {
    (day, who) = (past + 1, choices.get(past) else who_before)
    is_change = as_seen(plan) != as_seen(world.city.plan)
    live_a_day(edit world, plan, who)
    card = world.lesson()
    if card is not :invitation | :back_as_it_was {
      expect (card.suggestion == :skip_ahead) == (day < unsettled_on + 12)
    }

    if is_change { (built_on, unsettled_on) = (day, day) }
    if who != who_before and who != :nobody and day >= built_on + 12 { unsettled_on = day }
    who_before = who
  }
}
