// The names on the map, with their figures.
import shading { Vec2, vec2 }
import ../map/districts { District }
import ../map/main_roads { Crossing }
import ../map/streets { road_at }
import ../words { change_in_minutes, trend_of }
import ./figures
import ./tools
import ./viewport

// These names are moved off the main roads.
table nudge(district: District) -> Vec2 {
  :old_town or :downtown              => vec2(-1, 9)
  :northgate or :southbank            => vec2(8, 0)
  :highmoor or :millfield             => vec2(-8, -2)
  :larkhill or :college or :eastcliff => vec2(5, -5)
  :tanneries                          => vec2(0, -4)
  else                                => vec2(0, 4)
}

pub view Labels() {
  <div class="labels" class.far={viewport.grain > 0.3}>
    for district in District.all {
      change = figures.comparison.map(it => it.minutes_by_district[Int(district)]) else 0
      <Label at={district.center + nudge(district)} class="district">
        <b>{district.title}</b>
        if trend_of(change) is not :same {
          <span class="{trend_of(change).name}">{change_in_minutes(change)}</span>
        }
      </Label>
    }
    for crossing in Crossing.all {
      road = road_at(crossing, tools.desk.plan) else continue
      <Label at={crossing.west.mix(crossing.east, 0.5) - vec2(0, 2)} class="bridge">
        <b>{crossing.title}</b>
        if figures.cars_by_road.get(road) is some(cars) { <span>"{cars.with_commas()} cars"</span> }
      </Label>
    }
  </div>
}

view Label(at: Vec2, children: view(), ...div) {
  pixel = ((at - viewport.camera.top_left) / viewport.grain).to_f64()
  <div style.left="{pixel.x}px" style.top="{pixel.y}px" ...>children()</div>
}
