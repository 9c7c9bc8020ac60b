// The address bar has the city's link, so a reload opens that. The tab keeps the set-aside lines.
import json { Json }
import router
import storage
import widgets/toasts
import ../link
import ../map/streets { first_plan }
import ../notebook { Line }
import ../story { Bookmark }
import ./catching_up
import ./choice
import ./figures

// `code` is what the address had, which tells a reload from another link.
data Kept { code: Text = "", set_aside: List<Line> = [] }
Kept is Json

live stored = storage.slot("notebook", Kept {}, area: :session, shows_notice: false)

// This works even in a browser that won't store it.
var kept = Kept {}

pub live set_aside = @kept.set_aside
pub live is_storage_refused = @stored.has_failed

// The link to the city as it stands.
pub live city_code = link.code_for(Bookmark { story: figures.story, chosen: choice.who })

fn keep(take now: Kept) {
  @kept = now
  @stored.set(@kept)
  put_back()
}

// For when a link that was put in the address bar isn't opened after all.
pub fn put_back() {
  router.replace(if @kept.code.is_empty() { "/" } else { "/#{@kept.code}" })
}

pub fn clear_set_aside() { keep(Kept { ..@kept, set_aside: [] }) }

// Call this while the figures are still those of the city that's being left.
pub fn move_to(bookmark: Bookmark, is_for_a_link: Bool) {
  var aside = @kept.set_aside
  notebook.set_aside(edit aside, figures.lines, bookmark.story.day)
  keep(Kept { code: link.code_for(bookmark), set_aside: if is_for_a_link { [] } else { aside } })
}

// Until something's built, the address is left alone. So a reload that's canceled can be tried
// again.
task follow_the_city {
  run while not figures.story.works.is_empty()
  restart on @city_code

  keep(Kept { ..@kept, code: @city_code })
}

task open_links {
  @kept = @stored.value
  code = router.fragment()
  if code != @kept.code and code.is_empty() { keep(Kept {}) }
  is_other_link = code != @kept.code and open(code, is_for_a_link: true)
  if not is_other_link and not @kept.code.is_empty() {
    // The tab's own link is refused if the page has a new version, and then the city is a new one.
    if not open(@kept.code, is_for_a_link: false) { keep(Kept { ..@kept, code: "" }) }
  }

  // Unlike a change of address, this also comes when the city's own link is pasted.
  loop {
    await Window.wait_for(["popstate"])
    _ = open(router.fragment(), is_for_a_link: true)
  }
}

// Returns false if the link is refused.
fn open(code: Str, is_for_a_link: Bool) -> Bool {
  bookmark = link.bookmark_in(code, first_plan) catch refusal {
    toasts.show(refusal.reason, kind: :error, duration: 15s)
    put_back()
    return false
  }

  catching_up.head_for(bookmark, is_for_a_link)
  true
}
