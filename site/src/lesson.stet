// What the teacher would say about the latest change to the roads.
import ./map/streets { first_plan, road_at }
import ./rules/night { Who }
import ./rules/plan { Plan }
import ./settling { twelfth_for_card }
import ./story { Story }
import ./survey { Survey }
import ./words { Trend, trend_of }

pub type Suggestion = build_shortcut | skip_ahead | erase_shortcut

pub table Lesson | suggestion: Suggestion? | headline: Str {
  invitation     | :build_shortcut         | "The missing bridge"
  roadworks      | :skip_ahead             | "Roadworks"
  early_gains    | :skip_ahead             | "The shortcut is open"
  filling_up     | :skip_ahead             | "The old bridges are filling up"
  paradox        | :erase_shortcut         | "One road too many"
  adjusting      | :skip_ahead             | "Drivers are adjusting"
  backfired      | none                    | "More road, more delay"
  less_is_more   | none                    | "Less road, less delay"
  helped         | none                    | "That helped"
  hurt           | none                    | "That made things worse"
  no_difference  | none                    | "Hardly any difference"
  back_as_it_was | none                    | "Back as it was"
  gridlock       | none                    | "Gridlock"
}

pub table explanation(lesson: Lesson, who: Who) -> Str {
  :invitation     | _           => "Both ways across town loop far around the river. Draw a bridge between the two dead ends in the middle. Will people get to work sooner?"
  :roadworks      | _           => "Changes are built overnight. The first figures come in once everyone has driven to work on the new roads."
  :early_gains    | :nobody     => "But nobody is looking for a quicker route. It gets no new drivers unless their own street is erased."
  :early_gains    | :everyone   => "Everyone looks for a quicker route each night, so all who stand to gain will rush to it at once."
  :early_gains    | :one_in_ten => "The first drivers to find it save several minutes. Each night, more of them will hear about it."
  :filling_up     | _           => "Watch the brake lights. Drivers who take the shortcut cross both old bridges, where they used to need only one."
  :paradox        | _           => "Drivers only ever switched to routes that looked quicker. Yet together they're slower than they'd be without the shortcut, because it lures them over both old bridges. This is Braess's paradox."
  :adjusting      | :nobody     => "Nobody reconsiders, so drivers only change route if their street is erased. The verdict still comes on the twelfth morning."
  :adjusting      | :everyone   => "Everyone reconsiders each night, so the jams may swing from one route to another. The verdict comes on the twelfth morning."
  :adjusting      | :one_in_ten => "One driver in ten reconsiders each night, so it takes about twelve mornings to see what a change really does."
  :backfired      | _           => "You added road, and the average commute is longer than it would be with no change. Look for the bottleneck that the road leads drivers into."
  :less_is_more   | _           => "You took road away, and the average commute is shorter than it would be with no change. Can you find a shortcut that does help?"
  :helped         | _           => "The average commute is shorter than it would be with no change. How low can you get it? Is any neighborhood paying for the others?"
  :hurt           | _           => "The average commute is longer than it would be with no change. The brake lights show which streets can't cope."
  :no_difference  | :nobody     => "The average commute is about what it would be with no change. Nobody is looking for a quicker route. What if some drivers did?"
  :no_difference  | _           => "The average commute is about what it would be with no change. Try changing where the river can be crossed."
  :back_as_it_was | :nobody     => "The roads are as they were before these changes, so there's nothing to judge. While nobody reconsiders, drivers won't return to their old routes."
  :back_as_it_was | _           => "The roads are as they were before these changes, so there's nothing to judge. Drivers may need time to return to their routes."
  :gridlock       | _           => "Some people still weren't at work by noon, and their commutes only count up to then."
}

// `shortcut` is the bridge between the quays, added to the first plan and with nothing else.
type KindOfChange = nothing | shortcut | more_road | less_road | some_of_each

fn kind_of_change(before: Plan, after: Plan) -> KindOfChange {
  changes = after.changes_since(before)
  if changes.is_empty() { return :nothing }

  was_untouched = before.changes_since(first_plan).is_empty()
  if was_untouched and changes.size == 1 and road_at(:quays, after) is not none { return :shortcut }

  additions = changes.count(change => change.work() is :drawn | :widened)
  match (additions, changes.size - additions) {
    (1.., 0) => :more_road
    (0, 1..) => :less_road
    else => :some_of_each
  }
}

table conclusion(change: KindOfChange, has_settled: Bool, trend: Trend) -> Lesson {
  :nothing   | _     | _        => :back_as_it_was
  :shortcut  | false | :longer  => :filling_up
  :shortcut  | false | _        => :early_gains
  :shortcut  | true  | :longer  => :paradox
  _          | false | _        => :adjusting
  :more_road | true  | :longer  => :backfired
  :less_road | true  | :shorter => :less_is_more
  _          | true  | :shorter => :helped
  _          | true  | :longer  => :hurt
  _          | true  | :same    => :no_difference
}

pub fn Lesson.of(survey: Survey, story: Story) -> Lesson {
  without = survey.without_change else return :invitation
  latest = survey.latest else return :invitation
  if latest.stranded > 0 { return :gridlock }

  // The card speaks of the latest morning, so the night after that doesn't count yet.
  has_settled = latest.day >= twelfth_for_card(story.until(latest.day))
  trend = trend_of(latest.minutes - without.minutes)
  conclusion(kind_of_change(without.plan, latest.plan), has_settled, trend)
}
