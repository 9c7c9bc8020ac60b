// The names on the map, with their figures.
import shading { Vec2, vec2 }
import ../map/districts { District }
import ../map/lettering { Plate, arrange }
import ../map/main_roads { Crossing }
import ../map/streets { road_at }
import ../words { change_in_minutes, trend_of }
import ./figures
import ./tools
import ./viewport

// These names are moved off the main roads.
table nudge(district: District) -> Vec2 {
  :old_town or :downtown              => vec2(-1, 9)
  :northgate or :southbank            => vec2(8, 0)
  :highmoor or :millfield             => vec2(-8, -2)
  :larkhill or :college or :eastcliff => vec2(5, -5)
  :tanneries                          => vec2(0, -4)
  else                                => vec2(0, 4)
}

// From far away, a neighborhood has just its figure, and a bridge just its name.
live is_far = viewport.grain > 0.3

// The room that a label needs, with the longest of figures and the fonts in style.css. It doesn't
// depend on the day's figures, so labels don't hop about.
fn district_plate(district: District) -> Plate {
  size = if @is_far { vec2(62, 15) } else { vec2(max(F32(district.title.size) * 9, 84), 33) }
  Plate {
    center: (district.center + nudge(district)) / viewport.grain + vec2(0, size.y / 2 - 7),
    size,
  }
}

fn bridge_plate(crossing: Crossing) -> Plate {
  letters = F32(crossing.title.size)
  size = if @is_far { vec2(letters * 5.5, 15) } else { vec2(max(letters * 6.5, 66), 33) }
  middle = crossing.west.mix(crossing.east, 0.5)
  Plate { center: (middle - vec2(0, 2)) / viewport.grain - vec2(0, size.y / 2), size }
}

// The bridges have first pick, since the lesson speaks of them.
live plates =
  arrange(Crossing.all.map(it => bridge_plate(it)) + District.all.map(it => district_plate(it)))

pub view Labels() {
  <div class="labels" class.far={@is_far}>
    for district in District.all {
      plate = @plates[Crossing.all.size + Int(district)] else continue
      change = figures.comparison.map(it => it.minutes_by_district[Int(district)]) else 0
      <Label plate={plate} class="district">
        <b>{district.title}</b>
        if trend_of(change) is not :same {
          <span class="{trend_of(change).name}">{change_in_minutes(change)}</span>
        }
      </Label>
    }
    for crossing in Crossing.all {
      plate = @plates[Int(crossing)] else continue
      road = road_at(crossing, tools.desk.plan) else continue
      <Label plate={plate} class="bridge">
        <b>{crossing.title}</b>
        if figures.cars_by_road.get(road) is some(cars) { <span>"{cars.with_commas()} cars"</span> }
      </Label>
    }
  </div>
}

view Label(plate: Plate, children: view(), ...div) {
  pixel = (plate.center - viewport.camera.top_left / viewport.grain).to_f64()
  <div style.left="{pixel.x}px" style.top="{pixel.y}px" style.height="{F64(plate.size.y)}px" ...>
    children()
  </div>
}
