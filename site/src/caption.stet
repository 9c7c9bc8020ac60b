// The words under the chart, on what the latest change did to the latest morning.
import ./survey { Survey }
import ./words { Trend, change_in_minutes, trend_of }

pub data Caption { trend: Trend, effect: Text, details: List<Text> }

// There's none until the roads have changed.
pub fn Caption.of(survey: Survey) -> Caption? {
  (latest, without, change) = (try survey.latest, try survey.without_change, try survey.comparison)
  var details: List<Text> = [
    "{latest.minutes.to_fixed(1)} min against {without.minutes.to_fixed(1)} without the latest change",
    "{change.later.with_noun("person is", "people are")} later for it, {change.earlier.with_commas()} earlier",
  ]

  if without.stranded > 0 {
    people = without.stranded.with_noun("person", "people")
    details.push("Without it, {people} would still have been out at noon")
  }

  drift = latest.minutes - survey.first_minutes
  details.push(
    "{change_in_minutes(drift)} {if trend_of(drift) is :same { "as" } else { "since" }} day 1"
  )

  trend = trend_of(change.minutes)
  effect = if trend is :same {
    "No change from what would have happened anyway"
  } else {
    "{change_in_minutes(change.minutes)}, compared with no change"
  }

  Caption { trend, effect, details }
}
