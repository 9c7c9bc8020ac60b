// The river doubles back on itself, so a straight line from the homes in the west to the jobs in
// the east would cross it three times. There are bridges at the first crossing and the last.
import shading { Vec2, vec2 }
import ./geometry { curve_through, distance_to_segment }

pub const half_width: F32 = 2.6

pub const course: List<Vec2> = curve_through(
  [
    vec2(-90, -110), vec2(-20, -62), vec2(4, -24), vec2(31, -6), vec2(48, 9), vec2(56, 28),
    vec2(56, 48), vec2(55.5, 63), vec2(60, 75), vec2(70, 79), vec2(78.5, 72), vec2(80.5, 59),
    vec2(80, 44), vec2(82, 30), vec2(91, 22), vec2(101, 27), vec2(104.5, 40), vec2(104, 56),
    vec2(106, 73), vec2(116, 90), vec2(136, 102), vec2(158, 126), vec2(176, 170), vec2(250, 220),
  ],
  2.5,
)

// How far a point is from the water. It's negative in the river.
pub fn distance_from(point: Vec2) -> F32 {
  var nearest: F32 = 1e9
  for k in 1..course.size {
    nearest = min(nearest, distance_to_segment(point, course[k - 1], course[k]))
  }

  nearest - half_width
}
