// The steps that a class takes in the whole city, without a browser. A change "on day 13" is built
// in the night after that morning, which is also the first to have a choice on that day.
import shading { vec2 }
import ./caption { Caption }
import ./lesson { Lesson }
import ./link
import ./map/main_roads { Crossing }
import ./map/streets { build_shortcut, first_plan, road_at }
import ./notebook { read }
import ./pointer { Pointer }
import ./replay { relive }
import ./rules/night { Who }
import ./rules/plan { Plan, RoadId }
import ./story { Bookmark, who_at_first }
import ./world { World, live_a_day }

// `plan` and `chosen` are what the page's controls would hold.
pub data Class { world: World, plan: Plan, chosen: Who = who_at_first }

pub fn Class.new() -> Class { Class { world: World(), plan: first_plan } }

// Whatever has been done to the plan is built in the night after the next morning.
pub fn Class.go_to(edit self, day: Size) {
  while @world.survey.latest?.day != day { live_a_day(edit @world, @plan, @chosen) }
}

pub fn Class.wait_a_moment(edit self) { @world.advance(0.1, :fast, @plan, @chosen) }

pub fn Class.road(self, crossing: Crossing) -> RoadId {
  road_at(crossing, @plan) else panic("it has to be open")
}

pub fn Class.draw_shortcut(edit self) { build_shortcut(edit @plan) }

pub fn Class.erase_shortcut(edit self, on_day: Size) {
  @go_to(on_day - 1)
  @plan.erase(@road(:quays))
}

pub fn Class.widen_side_street(edit self, on_day: Size) {
  @go_to(on_day - 1)
  pointer = Pointer { at: vec2(150, 38), reach: 5 }
  @plan.widen(pointer.road_in(@plan) else panic("Eastcliff has roads"))
}

pub fn Class.choose_on(edit self, day: Size, who: Who) {
  if day > 1 { @go_to(day - 1) }
  while @world.city.day < day { @wait_a_moment() }
  @chosen = who
}

pub fn Class.gone_back_to(self, day: Size) -> Class { class_after(@world.story.back_to(day)) }

pub fn Class.day_of_link(self) -> Size { link.shared_part(@world.story).day }

pub fn Class.reopened_by_link(self) -> Class {
  code = link.code_for(Bookmark { story: @world.story, chosen: @chosen })
  class_after(link.bookmark_in(code, first_plan))
}

// The class carries on from the city that the bookmark leads to.
fn class_after(bookmark: Bookmark) -> Class {
  world = relive(World(), bookmark.story)
  Class { plan: world.city.plan, world, chosen: bookmark.chosen }
}

// The card's headline and the caption's lines, once that day's morning is over.
pub fn Class.read_on(edit self, day: Size) -> List<Text> {
  @go_to(day)
  caption = Caption.of(@world.survey) else panic("the roads have changed")
  [@world.lesson().headline, caption.effect] + caption.details
}

pub fn Class.card_on(edit self, day: Size) -> Lesson {
  @go_to(day)
  @world.lesson()
}

pub fn Class.average_on(edit self, day: Size) -> Text {
  @go_to(day)
  (@world.survey.latest?.minutes else panic("it's been surveyed")).to_fixed(1)
}

// The notebook has just the shortcut's line, and this is what follows its change.
pub fn Class.line_on(edit self, day: Size) -> Text {
  @go_to(day)
  [line] = read(@world.notebook.lines) else panic("there should be one line")
  line.strip_prefix("Day 1: 1 road drawn (the shortcut). ")
    else panic("it should be the shortcut's")
}
