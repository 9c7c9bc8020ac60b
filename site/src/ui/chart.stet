// The average commute: the latest figure, and a bar for each day.
import ../survey { Day }
import ./figures

const width = 270.0
const height = 76.0
const fewest_slots = 16

pub view Commute() {
  <section class="commute">
    <h2>
      <span>"Average commute"</span>
      <strong>
        if figures.days.last() is some(day) { "{day.minutes.to_fixed(1)} min" } else { "…" }
      </strong>
    </h2>
    <Chart days={figures.days}/>
    if figures.caption is some(caption) {
      <p class="{caption.trend.name}">{caption.effect}</p>
      for k, detail in caption.details key k { <p class="muted">{detail}</p> }
    }
  </section>
}

// The bars start from zero, and the dashed line carries on the level of the first morning's.
view Chart(days: [Day]) {
  first = figures.first_minutes
  longest = days.max_by(day => day.minutes)?.minutes else 1
  scale = (height - 8) / max(longest, first * 1.4)
  slot = width / F64(max(days.size, fewest_slots))

  <svg viewBox="0 0 {width} {height}" role="img" aria-label="The average commute on each day">
    for k, day in days {
      <rect
        class="{day.trend.name}"
        x={slot * F64(k)}
        y={height - day.minutes * scale}
        width={slot * 0.76}
        height={day.minutes * scale}
        rx="1.5"
      >
        <title>"Day {day.number}: {day.minutes.to_fixed(1)} min"</title>
      </rect>
      if day.has_new_roads {
        <circle cx={slot * (F64(k) + 0.38)} cy={height - day.minutes * scale - 5} r="2.5">
          <title>"Roads changed"</title>
        </circle>
      }
    }
    if days.is_empty() {
      <text x={width / 2} y={height / 2 + 4}>"Timing the first morning"</text>
    } else {
      <line x1="0" x2={width} y1={height - first * scale} y2={height - first * scale}/>
    }
  </svg>
}
