// The commuter who's being followed, and their card.
import icons { Icon }
import ../diary { Diary, next_to_leave }
import ../rules/plan { JunctionId }
import ../rules/traffic { CarId }
import ../world { World }

pub var car: CarId? = none
var picked_home: JunctionId? = none
var shown: Diary? = none

pub fn pick(home: JunctionId?) {
  @picked_home = home
  if home is none { @car = none }
}

pub fn copy_from(world: World) {
  if @picked_home.take() is some(home) { @car = next_to_leave(home, world.city, @car) }
  @shown = @car.map(followed => Diary.of(followed, world))
}

// The panel may be too short for the card, so it scrolls to a new one, or one that has grown.
task bring_into_view {
  run while @shown is not none
  restart on @car, @shown?.entries.size

  await next_draw()
  Window.scroll_into_view("diary")
}

pub view Follower() {
  if @shown is some(shown) {
    <section id="diary" class="diary">
      <h2>{shown.title}</h2>
      <button class="ghost icon small" aria-label="Stop following" on.click={pick(none)}>
        <Icon name={icons.x}/>
      </button>
      for k, entry in shown.entries key k { <p>{entry}</p> }
    </section>
  }
}
