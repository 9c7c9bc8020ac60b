// Copies the city's link, and says what it leaves out.
import icons { Icon }
import widgets/toasts
import ../link
import ../story { who_at_first }
import ./address
import ./choice
import ./figures
import ./tools

live shared = link.shared_part(figures.story)
live is_past_the_limit = link.is_past_the_limit(figures.story)
live limit = "Links and reloads stop at day {@shared.day}, the last day that fitted."

action copy_link() {
  skip if running

  notice = reach()
  if await Clipboard.write(address.to_share()) {
    toasts.show("Link copied. {notice}", duration: 8s)
  } else {
    toasts.show(
      "This browser wouldn't copy the link, but it's in the address bar. {notice}",
      kind: :warning,
      duration: 0s,
    )
  }
}

fn reach() -> Text {
  var notice: Text = if @is_past_the_limit { @limit } else { "It opens on day {@shared.day}." }
  if not tools.desk.plan.changes_since(figures.built_plan).is_empty() {
    notice.add(" Changes that aren't built yet are left out.")
  }

  if @shared.works.is_empty() and choice.who != who_at_first {
    notice.add(" It's a new city, so {choice.label(who_at_first).lower_ascii()} will reconsider.")
  }

  notice
}

pub view CopyLink() {
  <button class="small" on.click={copy_link()}><Icon name={icons.link}/>"Copy link"</button>
}

pub view LinkLimit() {
  if @is_past_the_limit { <p class="limit warning" role="status">{@limit}</p> }
}
