// Where several lines of cars feed a full street, whichever goes first gets the room. So they take
// turns.
import ./network { Network }
import ./plan { JunctionId }
import ./traffic { StreetId }

// A line of cars at a junction: those on a street that ends there, or those in the driveways of one
// that starts there.
pub type Approach = street(StreetId) | driveways(StreetId)

fn Approach.junction(self, network: Network) -> JunctionId {
  match self {
    :street(id) => network.streets[id].to
    :driveways(id) => network.streets[id].from
  }
}

fn Approach.slot(self) -> Size {
  match self {
    :street(id) => 2 * id
    :driveways(id) => 2 * id + 1
  }
}

// Turns are numbered as they're taken, and `latest` has the number of each approach's last one.
pub type Turns { latest: List<Size>, taken: Size = 0 }

pub fn Turns.new(street_count: Size) -> Turns { Turns { latest: List.filled(2 * street_count, 0) } }

// At each junction, the approach that has gone longest without a turn is first. The others follow
// straight after it, or they could take room that came free once it had been turned away.
pub fn Turns.sort(self, edit waiting: [Approach], network: Network) {
  waiting.sort_by(approach => (approach.junction(network), @latest[approach.slot()]))
}

// An approach has had its turn only once a car has left it.
pub fn Turns.send_to_back(edit self, approach: Approach) {
  @taken += 1
  @latest[approach.slot()] = @taken
}
