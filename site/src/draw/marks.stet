// What's penciled over the city: tonight's roadworks, a route, and what the pointer would act on.
import shading { Rgb, Vec2, black, rgb, white }
import ../editor { Editor, Tool }
import ../map/footprint { half_width }
import ../map/main_roads { Crossing }
import ../pointer { Pointer }
import ../rules/network { road_of }
import ../rules/plan { Plan, Work }
import ../rules/traffic { CarId }
import ../world { World }
import ./headlights { locate }
import ./roads { Stripe }

const violet = rgb(0.55, 0.38, 1)
const green = rgb(0.2, 0.95, 0.45)
const pink = rgb(1, 0.12, 0.4)

table color_of_work(work: Work) -> Rgb {
  :drawn               => violet
  :widened             => green
  :narrowed or :erased => pink
}

// `built` has the roads that the cars are driving today.
pub fn roadworks(plan: Plan, built: Plan) -> List<Stripe> {
  plan.changes_since(built).flat_map(change => {
    (start, end) = plan.ends(change.road)
    radius = half_width(max(change.road.lanes, change.lanes_before))
    [Stripe { start, end, radius: radius + 0.15, color: black }]
      + dashes(start, end, max(radius * 0.5, 0.2), color_of_work(change.work()))
  })
}

// A dotted line that pulses where the shortcut would go.
pub fn invitation(seconds: F32, grain: F32) -> List<Stripe> {
  (west, east) = (Crossing.quays.west, Crossing.quays.east)
  color = violet * (0.7 + 0.3 * (seconds * 3).cos())
  dashes(west, east, 0.2, color) + pin(west, color, grain) + pin(east, color, grain)
}

fn dashes(start: Vec2, end: Vec2, radius: F32, color: Rgb) -> List<Stripe> {
  count = ((end - start).length() / (0.8 + radius * 3)).to_int_clamped(1, 300)
  step = (end - start) / F32(count)
  List.filled_by(count, k => Stripe {
    start: start + step * (F32(k) + 0.3),
    end: start + step * (F32(k) + 0.7),
    radius,
    color,
  })
}

pub fn cursor(editor: Editor, pointer: Pointer, grain: F32) -> List<Stripe> {
  match editor.tool {
    :draw => pencil(editor, pointer, grain)
    :widen => highlight(editor.plan, pointer, green)
    :erase => highlight(editor.plan, pointer, pink)
    :follow => pointer.junction_in(editor.plan)
        .map(id => pin(editor.plan.junctions[id], green, grain))
      else []
  }
}

fn highlight(plan: Plan, pointer: Pointer, color: Rgb) -> List<Stripe> {
  id = pointer.road_in(plan) else return []
  (start, end) = plan.ends(plan.roads[id])
  [Stripe { start, end, radius: half_width(plan.roads[id].lanes) + 0.1, color }]
}

fn pencil(editor: Editor, pointer: Pointer, grain: F32) -> List<Stripe> {
  var stripes = List<Stripe>()
  target = pointer.junction_in(editor.plan).map(id => editor.plan.junctions[id])
  if editor.drawing_from() is some(from) {
    start = editor.plan.junctions[from]
    radius: F32 = if target is none { grain } else { 0.5 }
    stripes.push(Stripe { start, end: target else pointer.at, radius, color: violet })
    stripes.extend(pin(start, violet, grain))
  }

  if target is some(at) { stripes.extend(pin(at, violet, grain)) }
  stripes
}

// A commuter's route, with a pin for their car.
pub fn journey(car: CarId, world: World, grain: F32) -> List<Stripe> {
  city = world.city
  route = city.drivers[car].route.map(street => {
    (start, end) = city.plan.ends(city.plan.roads[road_of(street)])
    Stripe { start, end, radius: 1.3 * grain, color: green }
  })

  route + pin(locate(car, city, world.now()), green, grain)
}

// `grain` is the width of a pixel on the map, so a pin is the same size at any zoom.
fn pin(at: Vec2, color: Rgb, grain: F32) -> List<Stripe> {
  [
    Stripe { start: at, end: at, radius: 7 * grain, color },
    Stripe { start: at, end: at, radius: 3.5 * grain, color: white },
  ]
}
