// Lives the days over again, out of sight. The city on screen waits, in case that's canceled.
import widgets/dialog { AlertDialog }
import ../notebook { Line }
import ../replay { Replay, seconds_per_step }
import ../story { Bookmark }
import ../world { Speed, World }
import ./address
import ./tools

// A computer that can keep up goes this many times as quickly as Fast. One that can't still gives
// it more of each frame than Fast gets, and has nothing to draw.
const pace = 20
const time_per_frame = 30ms

// The city to reach, and the set-aside lines and the speed that the page is to have there.
pub data Goal { bookmark: Bookmark, set_aside: List<Line>, speed: Speed }

var goal: Goal? = none
var has_begun = false
var day: Size = 1

pub live is_under_way = @goal is not none

pub fn head_for(take next: Goal) {
  tools.cancel()
  (@goal, @has_begun, @day) = (next, false, 1)
}

fn cancel() {
  @goal = none
  address.show_kept_link()
}

// Does a frame's share of the work, and gives the world and its goal once it has got there.
pub fn go_on(edit replay: Replay?, start: World, seconds: F64) -> (World, Goal)? {
  if not @is_under_way {
    replay = none
    return none
  }

  deadline = Clock.monotonic() + time_per_frame
  if not replace(edit @has_begun, true) { replay = Replay(start, try @goal?.bookmark.story) }
  edit current = replay else panic("it has begun")
  for _ in 0..(seconds * pace / seconds_per_step).ceil().to_int_clamped() {
    if current.is_over() { break }
    current.step()
    if Clock.monotonic() > deadline { break }
  }

  @day = current.world.city.day
  if not current.is_over() { return none }
  ((try replay.take()).into_world(), try @goal.take())
}

// It's modal, so the page takes no edits meanwhile.
pub view Progress() {
  last_day = @goal?.bookmark.story.day else return

  <AlertDialog class="catching-up" aria-label="Catching up" on.close={cancel()}>
    <p role="status">"Catching up: day {@day} of {last_day}"</p>
    <progress aria-hidden="true" value={@day} max={last_day}></progress>
    <button on.click={cancel()}>"Cancel"</button>
  </AlertDialog>
}
