import ./link { shortcut_with }
import ./rules/night { Who }

// The twelfth mornings of the notebook, the card and a link, once roads were built on day 1.
fn twelfths(choices: [(Size, Who)]) -> (Int, Int, Int) {
  story = shortcut_with(choices, 40).story
  (twelfth_for_notebook(1), twelfth_for_card(story), twelfth_for_link(story))
}

test twelfths {
  []                => (13, 13, 13)
  [(12, :everyone)] => (13, 13, 24)
  [(13, :everyone)] => (13, 25, 25)
  [(13, :nobody)]   => (13, 13, 25)
  [(1, :nobody), (14, :one_in_ten), (16, :nobody)] => (13, 26, 28)
}
