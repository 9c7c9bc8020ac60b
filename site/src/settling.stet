// Drivers get twelve mornings to settle. The notebook, the card and a link all count those afresh
// from a night that changes the roads. They differ, on purpose, over a night that changes who
// reconsiders.
import ./story { Story }

// At one in ten, most drivers have had a night to reconsider by now. Other choices wait as long.
const mornings_to_settle = 12

// The notebook judges the roads, so no choice starts its count again. `built_on` is the day of an
// experiment's last change.
pub fn twelfth_for_notebook(built_on: Size) -> Int { built_on + mornings_to_settle }

// The card gives its first verdict when the notebook does. After that, a choice starts its count
// again, unless it's Nobody, which unsettles no one.
pub fn twelfth_for_card(story: Story) -> Int {
  first_verdict = twelfth_for_notebook(last_built_on(story))
  choice = story.choices.last_where(it => it.day >= first_verdict and it.who is not :nobody)
    else return first_verdict
  choice.day + mornings_to_settle
}

// A link has to show what came of every choice, so any at all starts its count again.
pub fn twelfth_for_link(story: Story) -> Int {
  max(last_built_on(story), story.choices.last()?.day else 0) + mornings_to_settle
}

fn last_built_on(story: Story) -> Size { story.works.last()?.day else 0 }
