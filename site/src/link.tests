import ./map/streets { build_shortcut, first_plan }
import ./rules/city { City, Roadworks, carry_out }
import ./rules/driver { Driver }
import ./rules/plan { ring }
import ./rules/travel_times { TravelTimes, across_the_ring, by_avenues }
import ./replay { relive }
import ./world { world_of }

// The story of a city that has each plan from the night after its day.
fn story_of(first: Plan, plans: [(Size, Plan)], day: Size) -> Story {
  var before = copy first
  works = plans.map(((night, plan)) => Works.between(night, replace(edit before, plan), plan))
  Story { works: works.filter(it => not it.roads.is_empty()), day }
}

// The same of the real map, where nothing is ever chosen.
pub fn bookmark_of(plans: [(Size, Plan)], day: Size) -> Bookmark {
  Bookmark { story: story_of(first_plan, plans, day) }
}

// The first plan with the shortcut, and so many lanes on each old bridge.
pub fn with_bridges(lanes: Lanes) -> Plan {
  var plan = copy first_plan
  build_shortcut(edit plan)
  (plan.roads[0].lanes, plan.roads[1].lanes) = (lanes, lanes)
  plan
}

pub fn widened_on_day_14(day: Size) -> Bookmark {
  bookmark_of([(1, with_bridges(2)), (14, with_bridges(3))], day)
}

test "a link opens on its own day, but no later than the day after its twelfth morning" {
  (copied, opens) = each((15, 15), (26, 26), (27, 27), (28, 27), (30, 27), (5000, 27))
  expect bookmark_in(code_for(widened_on_day_14(copied)), first_plan) == widened_on_day_14(opens)
  expect not is_past_the_limit(widened_on_day_14(copied).story)
}

test "with nothing built, a link is the plain address" {
  expect code_for(bookmark_of([], 9)) == ""
  expect bookmark_in("", first_plan) == Bookmark { story: Story { day: 1 }, chosen: :one_in_ten }
  expect not is_past_the_limit(Story { day: 5000 })
}

test "a link that has been handed out goes on opening the same city" {
  expect bookmark_in("AgAbAAEAAQA8AD1DAA4AAgAAAAEzAAIAAzMc9befa74", first_plan)
    == widened_on_day_14(27)
}

// The same roadworks, from when drivers chose their routes in another way.
pub const outdated_code = "AQAbAAEAAQA8AD1DAA4AAgAAAAEzAAIAAzM3be9178c"

test "a link from an earlier version is refused as that, unless it's damaged too" {
  code = each(outdated_code, "AQAFAAEAAQA8AD1DAAEAAAIAAgAAAQAFAAAAc08bbe0f")
  expect bookmark_in(code, first_plan) fails BadLink.outdated
  expect bookmark_in(code[..code.size - 3], first_plan) fails BadLink.damaged
}

test "a link isn't called outdated if no earlier version could have written it" {
  var bytes = bytes_of(widened_on_day_14(27))
  bytes[0] = each(0, version + 1)
  expect bookmark_in(seal(bytes), first_plan) fails BadLink.damaged
}

// The shortcut is built on day 1, and each choice counts from the night after its day. Unless
// another is `chosen`, the last of them still stands.
pub fn shortcut_with(choices: [(Size, Who)], day: Size, chosen: Who? = none) -> Bookmark {
  story = Story {
    ..bookmark_of([(1, with_bridges(2))], day).story,
    choices: choices.map(((night, who)) => Choice { day: night, who }),
  }

  Bookmark { chosen: chosen else story.latest_who(), story }
}

test "this version's links keep their spelling, with choices or without" {
  expect code_for(widened_on_day_14(27)) == "AgAbAAEAAQA8AD1DAA4AAgAAAAEzAAIAAzMc9befa74"
  expect bookmark_in("AgAFAAEAAQA8AD1DAAEAAAIAAgAAAQAFAAAA731f93cc", first_plan)
    == shortcut_with([(1, :everyone), (2, :one_in_ten)], 5, chosen: :nobody)
}

test "a link that stops at an earlier day has the choices until then, and the one that stands" {
  earlier: List<(Size, Who)> = [(3, :nobody)]
  day = each(20, 30, 5000)
  copied = shortcut_with(earlier, day, chosen: :everyone)
  expect bookmark_in(code_for(copied), first_plan) == shortcut_with(earlier, 16, chosen: :everyone)
  expect not is_past_the_limit(copied.story)

  changed_back = earlier + [(14, :everyone), (16, :nobody)]
  expect bookmark_in(code_for(shortcut_with(changed_back, 30)), first_plan)
    == shortcut_with(changed_back, 29)
  expect code_for(Bookmark { story: Story { day: 9 }, chosen: :everyone }) == ""
}

test "a link has the twelve mornings after a choice, once a night has had it" {
  choices: List<(Size, Who)> = [(1, :nobody), (14, :everyone)]
  (copied, opens) = each((15, 15), (18, 18), (27, 27), (28, 27), (31, 27))
  expect bookmark_in(code_for(shortcut_with(choices, copied)), first_plan)
    == shortcut_with(choices, opens)

  before_its_night = shortcut_with(choices[..1], 14, chosen: :everyone)
  expect bookmark_in(code_for(before_its_night), first_plan) == before_its_night
  expect bookmark_in(code_for(shortcut_with([], 30)), first_plan) == shortcut_with([], 14)
  expect bookmark_in(code_for(shortcut_with([], 30, chosen: :everyone)), first_plan)
    == shortcut_with([], 14, chosen: :everyone)
}

test "a link is refused if its choices are out of order, change nothing or aren't on offer" {
  var unknown = bytes_of(shortcut_with([(1, :everyone)], 5))
  unknown[unknown.size - 1] += 1
  bytes = each(
    unknown,
    bytes_of(shortcut_with([(0, :nobody)], 5)),
    bytes_of(shortcut_with([(6, :nobody)], 5)),
    bytes_of(shortcut_with([(3, :nobody), (2, :everyone)], 5)),
    bytes_of(shortcut_with([(2, :nobody), (2, :everyone)], 5)),
    bytes_of(shortcut_with([(2, :nobody), (3, :nobody)], 5)),
    bytes_of(shortcut_with([(2, :one_in_ten)], 5)),
    bytes_of(Bookmark { story: Story { day: 1 }, chosen: :everyone }),
  )
  expect bookmark_in(seal(bytes), first_plan) fails BadLink.damaged
}

test "a link is refused if it's cut short anywhere, added to, or has any one character wrong" {
  code = code_for(widened_on_day_14(30))
  for at in 0..code.size {
    other = if code[at] == 'A' { "B" } else { "A" }
    for damaged in [code[..at] + other + code[at + 1..], code[..max(at, 1)] + "", code + other] {
      expect bookmark_in(damaged, first_plan) fails BadLink.damaged
    }
  }
}

// These have a good checksum, as if someone had made them by hand.
pub fn impossible_codes() -> List<Text> {
  var no_bridges = copy first_plan, far_away = with_bridges(2)
  (no_bridges.roads[0].lanes, no_bridges.roads[1].lanes) = (0, 0)
  far_away.roads[first_plan.roads.size].to = first_plan.junctions.size

  var seven_lanes = bytes_of(bookmark_of([(1, with_bridges(2))], 2))
  seven_lanes[seven_lanes.size - 1] += 4
  [
    code_for(bookmark_of([(1, no_bridges)], 2)),
    seal(seven_lanes),
    code_for(bookmark_of([(1, far_away)], 2)),
    code_for(bookmark_of([(1, no_bridges), (2, first_plan)], 3)),
    code_for(bookmark_of([(1, with_bridges(1))], 2)),
  ]
}

test "a link is refused if the tools couldn't have made its roads, even for just one night" {
  for code in impossible_codes() {
    expect bookmark_in(code, first_plan) fails BadLink.impossible
  }
}

test "a link is refused if its days are out of order, or go further than a link's can" {
  good = widened_on_day_14(27).story
  (first, second) = (good.works[0], good.works[1])
  story = each(
    Story { ..good, day: 28 },
    Story { ..good, day: 14 },
    Story { works: [], day: 1 },
    Story { works: [second, first], day: 14 },
    Story { works: [Works { ..first, day: 0 }], day: 2 },
    Story { works: [first, Works { ..second, day: 1 }], day: 2 },
    Story { works: [first, Works { ..second, roads: [] }], day: 27 },
    Story { works: [Works { ..first, day: 1000 }], day: 1001 },
  )
  expect bookmark_in(seal(bytes_of(Bookmark { story })), first_plan) fails BadLink.damaged
}

// Two roads are drawn or erased on every night before this day, and any `extra` on the first.
pub fn busy_story(day: Size, extra: Size = 0) -> Story {
  unjoined = List
    .filled_by(2400, k => Road { from: k / 200, to: 200 + k % 200, kind: :new_road, lanes: 3 })
    .filter(road => not first_plan.roads.any(it => it.joins(road.from, road.to)))
  works = List.filled_by(day - 1, k => {
    roads = unjoined[..if k == 0 { 2 + extra } else { 2 }]
    Works {
      day: k + 1,
      roads: roads.map(road => Road { ..road, lanes: if k % 2 == 0 { 3 } else { 0 } }),
    }
  })

  Story { works, day }
}

test "a link reaches day 1,000 and 2,000 changed roads, and then stops at the last day that fitted" {
  set_time_limit(2m)
  (day, extra, opens) = each((1000, 2, 1000), (1001, 0, 1000), (1000, 3, 999), (5, 1998, 2))
  story = busy_story(day, extra)
  expect bookmark_in(code_for(Bookmark { story }), first_plan)
    == Bookmark { story: story.until(opens) }
  expect is_past_the_limit(story) == (opens < day)
}

test "choices use up none of a link's reach" {
  set_time_limit(2m)

  // The choice changes on every night, and once more after the last.
  choices = List.filled_by(999, k => Choice { day: k + 1, who: Who.all[k % 3] })
  story = Story { ..busy_story(1000, extra: 2), choices }
  longest = Bookmark { story, chosen: :nobody }
  expect bookmark_in(code_for(longest), first_plan) == longest and not is_past_the_limit(story)
}

test "a choice doesn't take a link past day 1,000" {
  (night, opens) = each((995, 1000), (1000, 14))
  copied = shortcut_with([(night, :everyone)], 1005)
  expect bookmark_in(code_for(copied), first_plan)
    == Bookmark { story: copied.story.until(opens), chosen: :everyone }
  expect is_past_the_limit(copied.story)
}

test "if not even the first night fits, the link is the plain address" {
  story = each(busy_story(2, extra: 1999), bookmark_of([(1000, with_bridges(2))], 1001).story)
  expect code_for(Bookmark { story }) == "" and is_past_the_limit(story)
}

// One work is carried out on each night, unless it's one that the pointer couldn't have picked.
// There's a choice for each of the first nights, and the last one stands.
fn ring_after(nights: [Roadworks], choices: [Who]) -> Bookmark {
  var plan = ring(), plans = List<(Size, Plan)>()
  for k, works in nights {
    if works is :widen(road) and not plan.roads[Int(road) % plan.roads.size].is_open() { continue }
    carry_out(edit plan, works) catch _ {}
    plans.push((k + 1, plan))
  }

  chosen = choices[choices.size - 1]
  var story = story_of(ring(), plans, 1)
  for k in 0..nights.size { story.add_night(choices.get(k) else chosen) }
  Bookmark { story, chosen }
}

test "whatever has been built and chosen comes back from its link" (
  nights: [Roadworks; 12],
  choices: [Who; 13],
) {
  copied = ring_after(nights, choices)
  expect bookmark_in(code_for(copied), ring())
    == if copied.story.works.is_empty() { Bookmark {} } else { copied }
}

// So many days on, a night may change the roads, or who reconsiders, or both.
type Event { days: u8, widens: Bool, who: Who }

test "a link has every morning up to the twelfth since a night last changed anything" (
  events: [Event; 4],
  days_after: u8,
  chosen: Who,
) {
  var story = Story {}, plan = ring(), last_change = 0
  for event in events {
    story = Story { ..story, day: story.day + event.days % 20 }
    if event.widens or event.who != story.latest_who() { last_change = story.day }
    if event.widens {
      before = copy plan
      plan.widen(0)
      story.works.push(Works.between(story.day, before, plan))
    }

    story.add_night(event.who)
  }

  story = Story { ..story, day: story.day + days_after % 20 }
  opened = bookmark_in(code_for(Bookmark { story, chosen }), ring())
  if story.works.is_empty() {
    expect opened == Bookmark {}
  } else {
    expect opened.story.day == min(story.day, last_change + 13) and opened.chosen == chosen
    expect opened.story == story.until(opened.story.day)
  }
}

test "a link that's tampered with is refused, or opens just what it says, with a way to work for all" (
  nights: [Roadworks; 6],
  choices: [Who; 4],
  at: u8,
) {
  set_time_limit(5m)
  var bytes = bytes_of(ring_after(nights, choices))
  for value in [u8(0), 1, 2, 3, 4, 5, 0x11, 0x17, 0x40, 0x43, 0xff] {
    bytes[Int(at) % bytes.size] = value
    opened = bookmark_in(seal(bytes), ring()) catch _ { continue }
    world = relive(world_of(City(ring(), [Driver(across_the_ring, by_avenues)])), opened.story)
    expect world.story == opened.story and not world.city.plan.reachable_from(0).has(false)
    driver = world.city.drivers[0]
    streets = TravelTimes.of_empty_streets(world.city.network)
    expect streets.arrival(driver.trip, driver.route) is not none
  }
}
