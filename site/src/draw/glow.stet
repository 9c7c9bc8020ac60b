// Each neighborhood glows warm if its commute is longer than it would be without the latest change,
// and cool if it's shorter.
import graphics { Fragment }
import shading { Quad, Rgb, Rgba, Vec2, exp, mix, rgb, smoothstep, tanh }
import ../map/districts { District }
import ../map/people { district_of_junction }
import ../map/streets { first_plan }
import ../survey { Comparison }

const unchanged = rgb(0.002, 0.0015, 0.007)
const warm = rgb(0.075, 0, 0.004)
const cool = rgb(0, 0.05, 0.075)

// A neighborhood's glow is a patch at each of its junctions, so it takes the shape of its streets.
pub data Patch { at: Vec2, color: Rgb }

// A neighborhood's heat runs from -1 to 1, and eases toward its goal.
pub type Glow { heats: List<F32>, goals: List<F32> }

pub fn Glow.new() -> Glow {
  none_yet: List<F32> = List.filled(District.all.size, 0)
  Glow { heats: none_yet, goals: none_yet }
}

pub fn Glow.show(edit self, comparison: Comparison) {
  @goals = comparison.minutes_by_district.map(minutes => heat_of(F32(minutes)))
}

// Half a minute is enough to see, and ten minutes is still plainly more than five.
fn heat_of(minutes: F32) -> F32 { 0.3 * tanh(minutes * 1.5) + 0.7 * tanh(minutes / 8) }

expect heat_of(0) == 0 and heat_of(-0.5) < -0.2 and heat_of(10) > heat_of(5) + 0.15

pub fn Glow.ease(edit self, seconds: F32) {
  for k, edit heat in @heats { heat = mix(@goals[k], heat, exp(-seconds * 1.5)) }
}

pub fn Glow.patches(self) -> List<Patch> {
  List.filled_by(first_plan.junctions.size, id => {
    (at, district) = (first_plan.junctions[id], district_of_junction[id])
    heat = @heats[Int(district)]
    color = unchanged.mix(if heat > 0 { warm } else { cool }, heat.abs())

    // The parkways run on through open country, which doesn't glow.
    Patch {
      at,
      color: color * smoothstep(1.3, 0.6, (at - district.center).length() / district.radius),
    }
  })
}

pub fn Patch.quad(self) -> Quad { Quad.square(@at, 7) }

pub fn Patch.color_at(self, pixel: Fragment) -> Rgba {
  @color.with_alpha(smoothstep(0.5, 0, (pixel.uv - 0.5).length()) * 0.36)
}
