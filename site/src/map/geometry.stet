// Curves and distances on the map.
import shading { Vec2, saturate, vec2 }

// Points about `spacing` apart on a smooth curve that passes through every anchor.
pub fn curve_through(anchors: [Vec2], spacing: F32) -> List<Vec2> {
  var points: List<Vec2> = [anchors[0]]
  for k in 1..anchors.size {
    (before, after) = (anchors[max(k - 2, 0)], anchors[min(k + 1, anchors.size - 1)])
    (start, end) = (anchors[k - 1], anchors[k])
    steps = ((end - start).length() / spacing).round().to_int_clamped(1, 1000)
    for step in 1..steps {
      points.push(catmull_rom(before, start, end, after, F32(step) / F32(steps)))
    }

    points.push(end)
  }

  points
}

fn catmull_rom(before: Vec2, start: Vec2, end: Vec2, after: Vec2, t: F32) -> Vec2 {
  (leaving, arriving) = ((end - before) / 2, (after - start) / 2)
  start.mix(end, t * t * (3 - 2 * t)) + (leaving * (1 - t) - arriving * t) * (t * (1 - t))
}

pub fn distance_to_segment(point: Vec2, start: Vec2, end: Vec2) -> F32 {
  span = end - start
  along = saturate((point - start).dot(span) / max(span.length_squared(), 1e-9))
  (point - start - span * along).length()
}

// How far a point is along the line through a segment, which is 0 at its start and 1 at its end.
pub fn fraction_along(point: Vec2, start: Vec2, end: Vec2) -> F32 {
  (point - start).dot(end - start) / max((end - start).length_squared(), 1e-9)
}

expect fraction_along(vec2(3, 4), vec2(1, 0), vec2(2, 0)) == 2
expect distance_to_segment(vec2(1, 3), vec2(0, 0), vec2(2, 0)) == 3
expect distance_to_segment(vec2(5, 4), vec2(0, 0), vec2(2, 0)) == 5
expect distance_to_segment(vec2(3, 4), vec2(0, 0), vec2(0, 0)) == 5
expect curve_through([vec2(0, 0), vec2(8, 0)], 4) == [vec2(0, 0), vec2(4, 0), vec2(8, 0)]
