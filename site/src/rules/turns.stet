// Where several lines of cars feed a full street, whichever goes first gets the room. So they take
// turns.
import ./network { Network }
import ./plan { JunctionId }
import ./traffic { StreetId }

// A line of cars at a junction: those on a street that ends there, or those in the driveways of one
// that starts there.
pub type Approach = street(StreetId) | driveways(StreetId)

fn Approach.junction(self, network: Network) -> JunctionId {
  match self {
    :street(id) => network.streets[id].to
    :driveways(id) => network.streets[id].from
  }
}

fn Approach.street_id(self) -> StreetId {
  match self {
    :street(id) | :driveways(id) => id
  }
}

// `order` goes a junction at a time, and `starts` has where each one's part begins. The approach
// that has gone longest without a turn is first. The others follow straight after it, or they could
// take room that came free once it had been turned away.
pub type Turns { pub readonly order: List<Approach>, starts: List<Size> }
  claim every id: StreetId { @order.count(approach => approach == :street(id)) <= 1 }

pub fn Turns.new(network: Network) -> Turns {
  var order = List<Approach>()
  for id in 0..network.streets.size {
    invariant every other: StreetId {
      order.count(approach => approach == :street(other)) <= (if other < id { 1 } else { 0 })
    }

    order.push(:driveways(id))
    order.push(:street(id))
  }

  order.sort_by(approach => (approach.junction(network), network.precedence(approach.street_id())))
  starts: List<Size> = List.filled_by(
    network.exits.size + 1,
    junction => order.partition_point(approach => approach.junction(network) < junction),
  )
  Turns { order, starts }
}

// An approach has had its turn only once a car has left it.
pub fn Turns.send_to_back(edit self, approach: Approach, network: Network) {
  junction = approach.junction(network)
  last = @starts[junction + 1] - 1
  if @order[last] == approach { return }
  for at in @starts[junction]..last {
    if @order[at] == approach { @order.swap(at, at + 1) }
  }
}
