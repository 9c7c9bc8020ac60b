// The neighborhoods. The map is 160 units by 100, with y running south.
import shading { Vec2, vec2 }

pub const map_size = vec2(160, 100)

// `tilt` is the angle of the street grid, in radians.
pub table District | title: Str | center: Vec2 | radius: F32 | tilt: F32 | homes: Size
    | jobs: Size {
  larkhill    | "Larkhill"    | vec2(15, 33)  | 14 | 0.55  | 7500 | 0
  northgate   | "Northgate"   | vec2(36, 23)  | 15 | -0.25 | 8000 | 0
  old_town    | "Old Town"    | vec2(39, 49)  | 17 | 0.05  | 9000 | 2000
  fernlea     | "Fernlea"     | vec2(14, 62)  | 14 | -0.2  | 7500 | 0
  millfield   | "Millfield"   | vec2(34, 78)  | 16 | 0.7   | 8000 | 0
  heron_point | "Heron Point" | vec2(68, 61)  | 14 | 0     | 2000 | 1000
  highmoor    | "Highmoor"    | vec2(69, 23)  | 13 | 0.35  | 2000 | 0
  tanneries   | "Tanneries"   | vec2(92, 39)  | 14 | 0     | 1500 | 2000
  southbank   | "Southbank"   | vec2(92, 78)  | 13 | 0.4   | 1500 | 0
  college     | "College"     | vec2(123, 22) | 15 | 0.8   | 600  | 11000
  downtown    | "Downtown"    | vec2(122, 51) | 18 | -0.05 | 600  | 17000
  docklands   | "Docklands"   | vec2(129, 78) | 15 | -0.45 | 600  | 10000
  eastcliff   | "Eastcliff"   | vec2(147, 47) | 14 | 0.3   | 1200 | 7000
}

pub fn district_at(point: Vec2) -> District {
  District.all.min_by(district => (district.center - point).length() / district.radius) else never
}

expect District.all.sum(district => district.homes) == 50_000
expect District.all.sum(district => district.jobs) == 50_000
expect District.all.all(district => district_at(district.center) == district)
