// Approvals and comments are pinned to revisions, and not to a proposal. So they apply in whichever
// proposals have those revisions, and there are no copies of them to go stale.
import json { Json }
import ./layouts { Layout }
import ./parts { Car }
import ./refusals { Refusal }

pub data Pin { position: Text, revision: Int }
pub Pin is Json { is_saved = true }

// The car has this very revision.
pub fn Pin.is_in(self, car: Car) -> Bool {
  car.get(@position) is some(part) and part.revision == @revision
}

// The car has this revision, or a later one of the same part.
pub fn Pin.leads_to(self, car: Car) -> Bool {
  car.get(@position) is some(part) and (part.revision == @revision or part.earlier.has(@revision))
}

// Returns the positions at which the car doesn't have the pinned revision.
pub fn changed_in(pinned: [Pin], car: Car) -> List<Text> {
  pinned.filter(pin => not pin.is_in(car)).map(pin => pin.position)
}

// Pins the car's parts at these positions. They're sorted, so the order they came in is lost.
pub fn at(car: Car, positions: [Text]) -> List<Pin> {
  claim if succeeds {
    every pin in result { pin.is_in(car) }
  }

  positions.sorted().map(position => {
    part = car.get(position) else fail Refusal { reason: :empty_position, names: [position] }
    Pin { position, revision: part.revision }
  })
}

// Pins what an approval or a comment is about: one part, or the two sides of a join.
pub fn subject(layout: Layout, car: Car, positions: [Text]) -> List<Pin> {
  require 1 <= positions.size <= 2

  layout.validate_positions(positions)
  if positions is [one, other] and not layout.joins.any(join => join.is_between(one, other)) {
    fail Refusal { reason: :not_neighbors, names: [one, other] }
  }

  at(car, positions)
}
