// A line above the map, which says what the tool does, or describes the road that it's over.
import ../editor { Tool }
import ./figures
import ./tools

table instructions(tool: Tool) -> Str {
  :draw   => "Drag from one junction to another to draw a road or a bridge."
  :widen  => "Click a road, or drag along it, to add a lane."
  :erase  => "Click a road, or drag along it, to erase it."
  :follow => "Click a junction to follow someone who lives there. Scroll or pinch to zoom."
}

pub view Hint() {
  live road = tools.pointer?.road_in(tools.desk.plan)

  <p class="hint">
    if tools.desk.tool is :widen | :erase and @road is some(road) {
      "{Int(tools.desk.plan.roads[road].lanes).with_noun("lane", "lanes")} each way"
      if figures.cars_by_road.get(road) is some(cars) {
        ", {cars.with_noun("car", "cars")} last morning"
      }
    } else {
      {instructions(tools.desk.tool)}
    }
  </p>
}
