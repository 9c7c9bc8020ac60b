// Puts what an experiment did to the roads into words.
import ./map/main_roads { Crossing }
import ./map/streets { banks_of }
import ./rules/plan { Change, Work }

// A phrase for each kind of work, or one that says there was none.
pub fn describe(changes: [Change]) -> List<Text> {
  if changes.is_empty() { return ["No net change"] }
  Work.all.filter_map(work => phrase(work, changes.filter(change => change.work() == work)))
}

fn phrase(work: Work, changes: [Change]) -> Text? {
  if changes.is_empty() { return none }
  count = "{changes.size.with_noun("road", "roads")} {work.name}"
  names = Crossing.all.filter(crossing => is_among(crossing, changes)).map(name_of)
  if names.is_empty() { return count }
  "{count} ({if names.size < changes.size { "including " } else { "" }}{names.join(", ")})"
}

fn is_among(crossing: Crossing, changes: [Change]) -> Bool {
  (west, east) = banks_of(crossing)
  changes.any(change => change.road.joins(west, east))
}

fn name_of(crossing: Crossing) -> Text {
  if crossing is :quays { "the shortcut" } else { crossing.title }
}
