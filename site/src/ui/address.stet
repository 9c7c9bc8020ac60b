// The address bar has the city's link, so a reload opens that.
import browser
import router
import ../link
import ../story { Bookmark }
import ./choice
import ./figures
import ./kept

// The link to the city as it stands.
live city_code = link.code_for(Bookmark { story: figures.story, chosen: choice.who })

fn path_to(code: Str) -> Href {
  if code.is_empty() { "/" } else { "/#{code}" }
}

pub fn to_share() -> Text { "{window.origin}{path_to(@city_code)}" }

// This adds no step to Back. It also takes away a link that was pasted, but isn't opened after all.
pub fn show_kept_link() { router.replace(path_to(kept.code)) }

// Until something's built, the address is left alone. So a reload that's canceled can be tried
// again.
task follow_the_city {
  run while not figures.story.works.is_empty()
  restart on @city_code

  kept.set_code(@city_code)
}
