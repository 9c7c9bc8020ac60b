// The main roads, which are laid out as in Braess's paradox. There are two ways across the city,
// and each has one narrow bridge and one long parkway. Joining the two quays would make a third
// way that skips both parkways, and needs both bridges.
import shading { Vec2, vec2 }
import ../rules/plan { Kind, Lanes }

pub data MainRoad { kind: Kind, lanes: Lanes, anchors: List<Vec2> }

// The places where the river is crossed, or could be.
pub table Crossing | title: Str    | west: Vec2     | east: Vec2 {
  west_bridge      | "West Bridge" | vec2(51, 50)   | vec2(61, 50)
  quays            | "Shortcut"    | vec2(75.5, 50) | vec2(85, 50)
  east_bridge      | "East Bridge" | vec2(99.5, 50) | vec2(109, 50)
}

const west_bridge = Crossing.west_bridge
const quays = Crossing.quays
const east_bridge = Crossing.east_bridge

const west_circus = vec2(29, 52)
const mill_cross = vec2(37, 72)
const north_cross = vec2(35, 26)
const heron_cross = vec2(68, 50)
const tannery_cross = vec2(92, 50)
const college_cross = vec2(123, 28)
const dock_cross = vec2(126, 74)
const east_circus = vec2(131, 48)

pub const all: List<MainRoad> = [
  MainRoad { kind: :old_bridge, lanes: 2, anchors: [west_bridge.west, west_bridge.east] },
  MainRoad { kind: :old_bridge, lanes: 2, anchors: [east_bridge.west, east_bridge.east] },
  parkway([
    heron_cross,
    vec2(68, 36),
    vec2(72, 21),
    vec2(82, 10),
    vec2(97, 8),
    vec2(112, 15),
    college_cross,
  ]),
  parkway([
    mill_cross,
    vec2(48, 85),
    vec2(63, 92),
    vec2(78, 90),
    vec2(88, 79),
    vec2(92, 64),
    tannery_cross,
  ]),
  avenue(4, [west_circus, vec2(40, 50), west_bridge.west]),
  avenue(4, [west_bridge.east, heron_cross, quays.west]),
  avenue(4, [quays.east, tannery_cross, east_bridge.west]),
  avenue(4, [east_bridge.east, vec2(120, 50), east_circus]),
  avenue(3, [vec2(33, 12), north_cross, vec2(30, 39), west_circus, vec2(31, 63), mill_cross]),
  avenue(3, [college_cross, vec2(129, 37), east_circus, vec2(130, 61), dock_cross, vec2(131, 88)]),
  avenue(2, [north_cross, vec2(46, 36), west_bridge.west]),
  avenue(2, [east_bridge.east, vec2(114, 64), dock_cross]),
  avenue(2, [vec2(8, 26), vec2(17, 39), west_circus]),
  avenue(2, [vec2(4, 62), vec2(16, 58), west_circus]),
  avenue(2, [vec2(22, 85), mill_cross]),
  avenue(2, [east_circus, vec2(143, 49), vec2(156, 53)]),
]

fn parkway(anchors: [Vec2]) -> MainRoad { MainRoad { kind: :parkway, lanes: 4, anchors } }

fn avenue(lanes: Lanes, anchors: [Vec2]) -> MainRoad { MainRoad { kind: :avenue, lanes, anchors } }
