// The average commute: the latest figure, and a bar for each day.
import ../survey { Day }
import ./figures

const width = 270.0
const height = 76.0
const fewest_slots = 16

// The room that each line's label takes, after the last bar.
const label_width = 80.0
const label_height = 12.0

pub view Commute() {
  <section class="commute">
    <h2>
      <span>
        "Average commute"
        if figures.days.last() is some(day) { <small>" on day {day.number}"</small> }
      </span>
      <strong>
        if figures.days.last() is some(day) { "{day.minutes.to_fixed(1)} min" } else { "…" }
      </strong>
    </h2>
    <Chart days={figures.days}/>
    if figures.caption is some(caption) {
      <p class="{caption.trend.name}">{caption.effect}</p>
      for k, detail in caption.details key k { <p class="muted">{detail}</p> }
    }
  </section>
}

// The bars start from zero. The dashed line carries on the level of the first morning's, and the
// solid one shows where they'd have reached without the latest change.
view Chart(days: [Day]) {
  first = figures.first_minutes
  longest = days.map(day => max(day.minutes, day.minutes_without else 0)).max() else 1
  scale = (height - 8) / max(longest, first * 1.4)
  slot = (width - label_width) / F64(max(days.size, fewest_slots))
  end = slot * F64(days.size)

  <svg viewBox="0 0 {width} {height}" role="img" aria-label="The average commute on each day">
    for k, day in days {
      <rect
        class="{day.trend.name}"
        x={slot * F64(k)}
        y={height - day.minutes * scale}
        width={slot * 0.76}
        height={day.minutes * scale}
        rx="1.5"
      >
        <title>"Day {day.number}: {day.minutes.to_fixed(1)} min"</title>
      </rect>
      if day.has_new_roads {
        <circle cx={slot * (F64(k) + 0.38)} cy={height - day.minutes * scale - 5} r="2.5">
          <title>"Roads changed"</title>
        </circle>
      }
    }
    if days.is_empty() {
      <text x={width / 2} y={height / 2 + 4}>"Timing the first morning"</text>
    } else {
      level = height - first * scale
      <line x1="0" x2={end} y1={level} y2={level}/>
      if days.last()?.minutes_without is some(minutes) {
        (first_y, without_y) = spread_apart(level, height - minutes * scale)
        <polyline points={steps_without_change(days, slot, scale)}/>
        <text class="label" x={end + 3} y={first_y}>"Day 1"</text>
        <text class="label without" x={end + 3} y={without_y}>"With no change"</text>
      } else {
        <text class="label" x={end + 3} y={level}>"Day 1"</text>
      }
    }
  </svg>
}

// The line is level across each bar, so that it shows from its first morning.
fn steps_without_change(days: [Day], slot: F64, scale: F64) -> Text {
  var points = List<Text>()
  for k, day in days {
    y = height - (day.minutes_without else continue) * scale
    points.push("{slot * F64(k)},{y} {slot * (F64(k) + 0.76)},{y}")
  }

  points.join(" ")
}

// Gives the heights for two lines' labels, which keep clear of each other.
fn spread_apart(a: F64, b: F64) -> (F64, F64) {
  push = max(label_height - (a - b).abs(), 0) / 2
  if a < b { (a - push, b + push) } else { (a + push, b - push) }
}

expect spread_apart(10, 40) == (10, 40) and spread_apart(30, 30) == (36, 24)
expect spread_apart(28, 30) == (23, 35)
