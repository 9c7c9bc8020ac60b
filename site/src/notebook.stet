// A line for each experiment, which is a run of changes on one night after another.
import fields
import json { Json }
import ./lesson { Lesson }
import ./settling { twelfth_for_notebook }
import ./survey { Survey }
import ./words { Trend, change_in_minutes, trend_of }

// One morning's average, the average with no change, and how many people were later and earlier.
pub data Figures { day: Size, minutes: F64, without: F64, later: Size, earlier: Size }
pub Figures is Json

fn Figures.of(survey: Survey) -> Figures? {
  (latest, without, change) = (try survey.latest, try survey.without_change, try survey.comparison)
  Figures {
    day: latest.day,
    minutes: latest.minutes,
    without: without.minutes,
    later: change.later,
    earlier: change.earlier,
  }
}

pub type Standing = under_way | cut_short | judged(headline: Text)
pub Standing is Json

// The changes were built in the nights after its days. `mornings` counts those since the last.
pub data Line {
  first_day: Size,
  last_day: Size,
  net_change: List<Text>,
  standing: Standing = :under_way,
  mornings: Size = 0,
  figures: Figures? = none,
}

pub Line is Json

pub type Notebook { pub readonly lines: List<Line> = [] }
  // Only the last line can be under way, and a line has a verdict just when it has twelve mornings.
  claim every k, line in @lines { line.standing != :under_way or k == @lines.size - 1 }
  claim every line in @lines {
    line.mornings <= 12 and (line.standing is :judged(_)) == (line.mornings == 12)
  }

// No line is lost, and one that's over never changes again.
spec fn keeps_finished_lines(before: [Line], after: [Line]) -> Bool {
  every k, line in before {
    k < after.size and (line.standing == :under_way or identical(after[k], line))
  }
}

pub fn Notebook.new() -> Notebook { Notebook {} }

// Call this once the survey has each new morning, with what the card says of it.
pub fn Notebook.note_morning(edit self, survey: Survey, card: Lesson) {
  claim keeps_finished_lines(old @lines, @lines)

  if @lines.last()?.standing != :under_way { return }
  edit line = @lines[@lines.size - 1]
  line.mornings += 1
  line.figures = Figures.of(survey)
  today = line.last_day + line.mornings
  if today == twelfth_for_notebook(line.last_day) { line.standing = :judged(card.headline) }
}

// Roads are changed in the night after this day. `net_change` is that of their whole experiment.
pub fn Notebook.note_roadworks(
  edit self,
  day: Size,
  take net_change: List<Text>,
  joins_a_run: Bool,
) {
  claim keeps_finished_lines(old @lines, @lines)

  if @lines.last()?.standing == :under_way {
    edit line = @lines[@lines.size - 1]
    if joins_a_run {
      (line.last_day, line.net_change, line.mornings) = (day, net_change, 0)
      return
    }

    line.standing = :cut_short
  }

  @lines.push(Line { first_day: day, last_day: day, net_change })
}

// Going back to a day sets aside the lines that began then or later. Tries that began on the same
// day end up side by side, with the older first.
pub fn set_aside(edit aside: List<Line>, lines: [Line], day: Size) {
  aside.extend(lines.filter(line => line.first_day >= day))
  aside.sort_by(line => line.first_day)
}

// A line as it's read. The figures are blank until it has some.
pub data Wording {
  days: Text,
  net_change: List<Text>,
  standing: Text,
  mornings: Text,
  average: Text = "",
  without: Text = "",
  difference: Text = "",
  trend: Trend = :same,
  later: Text = "",
  earlier: Text = "",
}

pub Wording is fields.Fields

pub fn Line.wording(self) -> Wording {
  days = if @first_day == @last_day {
    "Day {@first_day}"
  } else {
    "Days {@first_day} to {@last_day}"
  }

  standing: Text = match @standing {
    :under_way => "Under way"
    :cut_short => "Cut short"
    :judged(headline) => headline
  }

  mornings = @mornings.with_noun("morning", "mornings")
  figures = @figures else return Wording { days, net_change: @net_change, standing, mornings }
  Wording {
    days,
    net_change: @net_change,
    standing,
    mornings: "{mornings}, figures for day {figures.day}",
    average: "{figures.minutes.to_fixed(1)} min",
    without: "{figures.without.to_fixed(1)} min",
    difference: change_in_minutes(figures.minutes - figures.without),
    trend: trend_of(figures.minutes - figures.without),
    later: figures.later.with_commas(),
    earlier: figures.earlier.with_commas(),
  }
}
