// The roads' surfaces.
import graphics { Fragment }
import shading { Quad, Rgb, Rgba, Vec2, rgb, smoothstep }
import ../map/footprint { bottom_to_top, half_width, half_width_with_curb }
import ../map/geometry { distance_to_segment }
import ../rules/plan { Kind, Plan }

// A line with round ends.
pub data Stripe { start: Vec2, end: Vec2, radius: F32, color: Rgb }

const asphalt = rgb(0.012, 0.013, 0.022)

table curb(kind: Kind) -> Rgb {
  :side_street        => rgb(0.022, 0.025, 0.042)
  :avenue or :parkway => rgb(0.06, 0.055, 0.07)
  :old_bridge         => rgb(0.4, 0.33, 0.25)
  :new_road           => rgb(0.3, 0.2, 0.65)
}

// All of the curbs come first, so that the asphalt of one road runs unbroken into the next.
pub fn surfaces(plan: Plan) -> List<Stripe> {
  var curbs = List<Stripe>(), lanes = List<Stripe>()
  for road in bottom_to_top(plan) {
    (start, end) = plan.ends(road)
    curbs.push(Stripe { start, end, radius: half_width_with_curb(road), color: curb(road.kind) })
    lanes.push(Stripe { start, end, radius: half_width(road.lanes), color: asphalt })
  }

  curbs + lanes
}

pub fn Stripe.quad(self, grain: F32) -> Quad { Quad.stroke(@start, @end, @radius + grain) }

pub fn Stripe.color_at(self, pixel: Fragment, grain: F32) -> Rgba {
  outside = distance_to_segment(pixel.position_2d(), @start, @end) - @radius
  @color.with_alpha(smoothstep(grain * 0.7, -grain * 0.7, outside))
}
