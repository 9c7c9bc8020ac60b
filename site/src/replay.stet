// Lives a story's days over again, by the same steps as when they were played.
import ./rules/plan { Plan }
import ./story { Story }
import ./world { World }

// A step is as much as this many seconds of going fast, which is short enough not to hold up a
// page.
pub const seconds_per_step = 0.005

// `plan` has the first so many of the story's works, as the editor's would have.
pub type Replay { pub readonly world: World, story: Story, plan: Plan, planned: Size = 0 }

// `start` is the world on its first morning.
pub fn Replay.new(take start: World, take story: Story) -> Replay {
  Replay { plan: start.city.plan, world: start, story }
}

pub fn Replay.is_over(self) -> Bool { @world.city.day == @story.day and not @world.is_too_early() }

pub fn Replay.step(edit self) {
  require not @is_over()

  if @world.city.day == @story.day {
    @world.tick()
    return
  }

  if @story.works.get(@planned) is some(works) and works.day == @world.city.day {
    works.build(edit @plan)
    @planned += 1
  }

  @world.advance(seconds_per_step, :fast, @plan, @story.who_on(@world.city.day))
}

pub fn Replay.into_world(take self) -> World { take @world }
