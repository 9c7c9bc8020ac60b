// How figures are put into words.

pub type Trend = shorter | same | longer

// Less than this many minutes is no more than the day-to-day wobble.
const noticeable = 0.15

pub fn trend_of(minutes: F64) -> Trend {
  if minutes.abs() < noticeable { :same } else if minutes > 0 { :longer } else { :shorter }
}

pub fn change_in_minutes(minutes: F64) -> Text {
  match trend_of(minutes) {
    :shorter => "−{minutes.abs().to_fixed(1)} min"
    :same => "About the same"
    :longer => "+{minutes.to_fixed(1)} min"
  }
}

expect [-2.26, -0.1, 0.1, 0.2].map(change_in_minutes)
  == ["−2.3 min", "About the same", "About the same", "+0.2 min"]
