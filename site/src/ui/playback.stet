// How fast the days go by.
import ../world { Speed }

pub var speed = Speed.normal
var speed_before_pause = Speed.normal

pub fn choose(chosen: Speed) {
  @speed = chosen
  if chosen is not :paused { @speed_before_pause = chosen }
}

pub fn toggle_pause() {
  choose(if @speed is :paused { @speed_before_pause } else { :paused })
}

// Someone who has just changed a road wants to see it open, so the rest of that morning is hurried.
pub fn pace(has_roadworks: Bool) -> Speed {
  if has_roadworks and @speed is :normal { :fast } else { @speed }
}
