// The three ways to open a city: by a link, by a reload and by going back. Each sets a goal, and
// nothing is replaced until catching up has reached that.
import router
import widgets/toasts
import ../link
import ../map/streets { first_plan }
import ../notebook
import ../story { Bookmark }
import ../world { World }
import ./address
import ./catching_up { Goal }
import ./choice
import ./figures
import ./follower
import ./kept
import ./notes
import ./playback
import ./tools

task open_addresses {
  kept.load()
  open_first_address(router.fragment())

  // Unlike a change of address, this also comes when the city's own link is pasted.
  loop {
    await Window.wait_for(["popstate"])
    if read_or_refuse(router.fragment()) is some(bookmark) { open_link(bookmark) }
  }
}

// The page has just loaded, with a new city.
fn open_first_address(code: Str) {
  if code == kept.code {
    reopen_own_city()
  } else if code.is_empty() {
    kept.set("", [])
  } else if read_or_refuse(code) is some(bookmark) {
    open_link(bookmark)
  } else {
    reopen_own_city()  // A bad link doesn't cost the tab its own city.
  }
}

// A link replaces the whole notebook. Only the plain address opens on day 1, and that plays, as a
// new page does.
fn open_link(take bookmark: Bookmark) {
  is_plain_address = bookmark.story.day == 1
  catching_up.head_for(Goal {
    bookmark,
    set_aside: [],
    speed: if is_plain_address { :normal } else { :paused },
  })
}

// Brings back the tab's own city, if anything was built there.
fn reopen_own_city() {
  if kept.code.is_empty() { return }
  if read_or_refuse(kept.code) is some(bookmark) {
    catching_up.head_for(Goal { bookmark, set_aside: kept.set_aside, speed: :paused })
  } else {
    kept.set_code("")  // The page has a new version, so the city is a new one.
  }
}

pub fn go_back_to(day: Size) {
  var set_aside = kept.set_aside
  notebook.set_aside(edit set_aside, figures.lines, day)
  catching_up.head_for(Goal { bookmark: figures.story.back_to(day), set_aside, speed: :paused })
}

// If the link is refused, this says why, and takes it out of the address bar.
fn read_or_refuse(code: Str) -> Bookmark? {
  link.bookmark_in(code, first_plan) catch refusal {
    toasts.show(refusal.reason, kind: :error, duration: 15s)
    address.show_kept_link()
    return none
  }
}

// Nothing is left over from the city that this one replaces, apart from the goal's set-aside lines.
pub fn arrive_in(world: World, goal: Goal) {
  kept.set(link.code_for(goal.bookmark), goal.set_aside)
  notes.close()
  figures.start_over(world)
  tools.start_over(world.city.plan)
  choice.choose(goal.bookmark.chosen)
  follower.pick(none)
  playback.choose(goal.speed)
}
