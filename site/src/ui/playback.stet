// How fast the days go by.
import ../world { Speed }

pub var speed = Speed.normal
pub var is_hurrying = false
var speed_before_pause = Speed.normal

pub fn choose(chosen: Speed) {
  (@speed, @is_hurrying) = (chosen, false)
  if chosen is not :paused { @speed_before_pause = chosen }
}

pub fn toggle_pause() {
  choose(if @speed is :paused { @speed_before_pause } else { :paused })
}

// Goes fast until `stop_hurrying`, unless the person chooses another speed first.
pub fn hurry() {
  choose(:fast)
  @is_hurrying = true
}

pub fn stop_hurrying() {
  if @is_hurrying { choose(:normal) }
}

// Someone who has just changed a road wants to see it open, so the rest of that morning is hurried.
pub fn pace(has_roadworks: Bool) -> Speed {
  if has_roadworks and @speed is :normal { :fast } else { @speed }
}
