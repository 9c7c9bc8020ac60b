import ./class { Class }
import ./map/main_roads { Crossing }
import ./map/streets { first_plan }
import ./notebook { read, shortcut_judged, shortcut_under_way }
import ./rules/city { Roadworks, as_seen, carry_out, crowded_town, journeys }
import ./rules/night { Who }
import ./rules/plan { Road, ring }
import ./world { live_a_day, world_of }

pub fn relive(take start: World, story: Story) -> World {
  var replay = Replay(start, story)
  while not replay.is_over() { replay.step() }
  replay.into_world()
}

// Some roadworks are undone before night comes, and the rest are built.
type Evening { undone: [Roadworks; 2], built: [Roadworks?; 2], is_quiet: Bool, choice: Who? }

fn Evening.use_tools(self, edit plan: Plan) {
  before = copy plan
  for works in @undone {
    carry_out(edit plan, works) catch _ {}
  }

  plan.restore(before)
  if not @is_quiet {
    for works in @built { make_change(edit plan, works) }
  }
}

fn make_change(edit plan: Plan, works: Roadworks?) {
  carry_out(edit plan, works else return) catch _ {}
}

// Makes the same changes as someone else has, without any of their second thoughts.
fn copy_changes(edit plan: Plan, before: Plan, after: Plan) {
  for change in after.changes_since(before).reversed() {
    road = change.road
    if plan.roads.find_where(it => it.kind == road.kind and it.joins(road.from, road.to))
        is some(id) {
      plan.roads[id].lanes = road.lanes
    } else {
      plan.roads.push(Road { ..road, from: road.to, to: road.from })
    }
  }
}

fn expect_alike(world: World, other: World) {
  expect (world.city.day, world.city.morning.now) == (other.city.day, other.city.morning.now)
  expect as_seen(world.city.plan) == as_seen(other.city.plan)
  expect journeys(world.city) == journeys(other.city)
  expect world.city.drivers.map(it => it.hoped_to_save)
    == other.city.drivers.map(it => it.hoped_to_save)
  expect world.city.switched_last_night == other.city.switched_last_night
  expect world.survey.days == other.survey.days
    and world.survey.comparison == other.survey.comparison
  expect world.survey.latest?.commutes == other.survey.latest?.commutes
  expect world.survey.without_change?.commutes == other.survey.without_change?.commutes
  expect world.lesson() == other.lesson()
  expect world.notebook == other.notebook and world.story == other.story
}

test "a day that's gone back to is the one that was lived, and so are the days after it" (
  evenings: [Evening; 8],
  picked_day: u8,
) {
  set_time_limit(5m)
  var world = world_of(crowded_town()), plan = ring(), mornings = List<World>()
  var chosen = Who.one_in_ten, chosen_by_morning = List<Who>()
  for evening in evenings {
    while world.city.night is not none { world.advance(0.1, :fast, plan, chosen) }
    while world.is_too_early() { world.tick() }
    mornings.push(world)
    chosen_by_morning.push(chosen)
    evening.use_tools(edit plan)
    if evening.choice is some(who) { chosen = who }
    live_a_day(edit world, plan, chosen)
  }

  day = Int(picked_day) % evenings.size + 1
  bookmark = world.story.back_to(day)
  expect bookmark.chosen == chosen_by_morning[day - 1]

  var again = relive(world_of(crowded_town()), bookmark.story)
  var plan_again = copy again.city.plan, chosen_again = bookmark.chosen
  for k in day..mornings.size {
    expect_alike(again, mornings[k - 1])
    copy_changes(edit plan_again, mornings[k - 1].city.plan, mornings[k].city.plan)
    if evenings[k - 1].choice is some(who) { chosen_again = who }
    live_a_day(edit again, plan_again, chosen_again)
    while again.city.night is not none { again.advance(0.3, :normal, plan_again, chosen_again) }
    while again.is_too_early() { again.tick() }
  }

  expect_alike(again, mornings[mornings.size - 1])
}

test "going back to before a line was cut short lets it go on to its verdict" {
  set_time_limit(15m)
  var class = Class()
  class.draw_shortcut()
  class.erase_shortcut(3)
  class.go_to(5)
  class = class.gone_back_to(3)
  expect class.world.city.day == 3 and class.world.survey.days.size == 2
  expect read(class.world.notebook.lines) == [shortcut_under_way]
  class.go_to(13)
  expect read(class.world.notebook.lines) == [shortcut_judged]
}

test "going back lives each night with the choice that it had, and drops later choices" {
  set_time_limit(15m)
  var class = Class()
  class.draw_shortcut()
  class.choose_on(1, :everyone)
  class.choose_on(2, :one_in_ten)
  class.choose_on(4, :nobody)
  class.go_to(4)
  again = class.gone_back_to(4)
  expect again.world.survey.days.map(day => day.minutes.to_fixed(1)) == ["18.9", "32.5", "30.9"]
  expect again.chosen is :one_in_ten
}

test "a run of changes can be carried on after its link is opened" {
  set_time_limit(15m)
  var class = Class()
  class.plan.erase(class.road(:west_bridge))
  class.go_to(1)
  while class.world.city.morning.now < 900 { class.wait_a_moment() }
  class = class.reopened_by_link()
  class.plan.restore(first_plan)
  class.go_to(14)
  expect read(class.world.notebook.lines) == [
    "Days 1 to 2: No net change. Back as it was, 12 mornings, figures for day 14: 19.8 min against 18.9 min, +0.9 min, 7,540 later and 0 earlier",
  ]
}

test "a link opens if its old bridges could only be erased once the shortcut was drawn" {
  set_time_limit(15m)
  var class = Class()
  class.draw_shortcut()
  for bridge in [Crossing.west_bridge, :east_bridge] { class.plan.erase(class.road(bridge)) }
  class.go_to(13)
  opened = class.reopened_by_link().world
  expect opened.city.day == 14 and opened.notebook == class.world.notebook
  expect read(opened.notebook.lines) == [
    "Day 1: 1 road drawn (the shortcut), 2 roads erased (West Bridge, East Bridge). That made things worse, 12 mornings, figures for day 13: 37.5 min against 18.9 min, +18.6 min, 41,183 later and 207 earlier",
  ]
}
