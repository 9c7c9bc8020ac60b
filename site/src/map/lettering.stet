// Finds room on the map for its labels. Distances are in the page's pixels.
import shading { Vec2, vec2 }

pub data Plate { center: Vec2, size: Vec2 }

fn Plate.is_clear_of(self, other: Plate) -> Bool {
  (@center.x - other.center.x).abs() >= (@size.x + other.size.x) / 2
    or (@center.y - other.center.y).abs() >= (@size.y + other.size.y) / 2
}

// The moves that a label may make, shortest first. Any farther, and it would name the wrong place.
const moves: List<Vec2> = List
  .filled_by(17 * 17, k => vec2(F32(k % 17 - 8), F32(k / 17 - 8)) * 4)
  .sorted_by(move => move.x * move.x + move.y * move.y)

// Puts each plate as near to where it's wanted as those before it allow. One that has no room is
// left out.
pub fn arrange(wanted: [Plate]) -> List<Plate?> {
  claim result.size == wanted.size
  claim every later in 0..result.size {
    every earlier in 0..later {
      if result[later] is some(a) and result[earlier] is some(b) { a.is_clear_of(b) }
    }
  }

  var placed = List<Plate?>()
  for plate in wanted { placed.push(find_room(plate, placed)) }
  placed
}

fn find_room(wanted: Plate, taken: [Plate?]) -> Plate? {
  for move in moves {
    plate = Plate { ..wanted, center: wanted.center + move }
    if taken.all(other => other is not some(it) or plate.is_clear_of(it)) { return plate }
  }

  none
}
