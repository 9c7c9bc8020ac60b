// The lesson's card, with a button for the next thing to try.
import ../lesson { Lesson, Suggestion, explanation }
import ./choice
import ./figures
import ./playback
import ./tools

live is_surveyed = tools.desk.plan.changes_since(figures.surveyed_plan).is_empty()
live current = if @is_surveyed { figures.lesson } else { Lesson.roadworks }

// Whether the map should point out where the shortcut would go.
pub live is_inviting = @current is :invitation

task slow_down_for_the_verdict {
  run while @current.suggestion != :skip_ahead

  playback.stop_hurrying()
}

pub view Teacher() {
  <section class="lesson" aria-live="polite">
    <h2>{@current.headline}</h2>
    <p>{explanation(@current, choice.who)}</p>
    if @current.suggestion is some(suggestion) { <NextStep suggestion={suggestion}/> }
  </section>
}

view NextStep(suggestion: Suggestion) {
  match suggestion {
    :build_shortcut => <button on.click={tools.build_shortcut()}>"Draw it for me"</button>
    :erase_shortcut => <button on.click={tools.erase_shortcut()}>"Erase the shortcut"</button>
    :skip_ahead => <button disabled={playback.is_hurrying} on.click={playback.hurry()}>
      "Hurry on to the verdict"
    </button>
  }
}
