// How fast the days go by.
import ../world { Speed }

pub var speed = Speed.normal
pub var hurrying_to: Size? = none
var speed_before_pause = Speed.normal

pub fn choose(chosen: Speed) {
  (@speed, @hurrying_to) = (chosen, none)
  if chosen is not :paused { @speed_before_pause = chosen }
}

pub fn toggle_pause() {
  choose(if @speed is :paused { @speed_before_pause } else { :paused })
}

pub fn hurry_to(day: Size) {
  choose(:fast)
  @hurrying_to = day
}

pub fn note_day(today: Size) {
  if @hurrying_to is some(day) and today >= day { choose(:normal) }
}

// Someone who has just changed a road wants to see it open, so the rest of that morning is hurried.
pub fn pace(has_roadworks: Bool) -> Speed {
  if has_roadworks and @speed is :normal { :fast } else { @speed }
}
