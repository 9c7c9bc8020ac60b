// The lesson's card, with a button for the next thing to try.
import ../lesson { Suggestion, explanation, mornings_to_settle }
import ../map/streets { road_at }
import ./figures
import ./playback
import ./tools

live shortcut = road_at(:quays, tools.desk.plan)

// Whether the map should point out where the shortcut would go.
pub live is_inviting = figures.lesson is :invitation and @shortcut is none

pub view Teacher() {
  <section class="lesson" aria-live="polite">
    <h2>{figures.lesson.headline}</h2>
    <p>{explanation(figures.lesson)}</p>
    if figures.lesson.suggestion is some(suggestion) { <NextStep suggestion={suggestion}/> }
  </section>
}

view NextStep(suggestion: Suggestion) {
  match suggestion {
    :build_shortcut => <button disabled={@shortcut is not none} on.click={tools.build_shortcut()}>
      "Draw it for me"
    </button>
    :erase_shortcut => <button disabled={@shortcut is none} on.click={tools.erase_shortcut()}>
      "Erase the shortcut"
    </button>
    :skip_ahead => if figures.comparison is some(change) {
      day = change.since + mornings_to_settle + 1
      <button disabled={playback.hurrying_to == day} on.click={playback.hurry_to(day)}>
        "Hurry on to day {day}"
      </button>
    }
  }
}
