// Approvals and comments are pinned to revisions, and not to a proposal. So they apply in whichever
// proposals have those revisions, and there are no copies of them to go stale.
import json { Json }
import ./layouts { Join, Layout }
import ./parts { Car }
import ./refusals { Refusal }

pub data Pin { position: Text, revision: Int }
pub Pin is Json { is_saved = true }

// The car has this very revision.
pub fn Pin.is_in(self, car: Car) -> Bool {
  car.get(@position) is some(part) and part.revision == @revision
}

// Returns the positions at which the car doesn't have the pinned revision.
pub fn changed_in(pinned: [Pin], car: Car) -> List<Text> {
  claim every position: Text {
    result.has(position) == any pin in pinned {
      pin.position == position and car.get(position)?.revision != pin.revision
    }
  }

  claim result.is_empty() == every pin in pinned { car.get(pin.position)?.revision == pin.revision }

  pinned.filter(pin => not pin.is_in(car)).map(pin => pin.position)
}

// `pinned` has the car's revision at each of these positions, and nothing else.
pub spec fn is_exactly(pinned: [Pin], car: Car, positions: [Text]) -> Bool {
  pinned.size == positions.size
    and (every position in positions {
      any pin in pinned { pin.position == position }
    })
    and every pin in pinned {
      positions.has(pin.position) and car.get(pin.position)?.revision == pin.revision
    }
}

// Pins the car's parts at these positions. They're sorted, so the order they came in is lost.
pub fn at(car: Car, positions: [Text]) -> List<Pin> {
  claim succeeds == every position in positions { car.has(position) }
  claim if succeeds { is_exactly(result, car, positions) }

  // The database relies on this order to see that two approvals are of the same thing.
  claim if succeeds { result.map(pin => pin.position) == positions.sorted() }

  positions.sorted().map(position => {
    part = car.get(position) else fail Refusal { reason: :empty_position, names: [position] }
    Pin { position, revision: part.revision }
  })
}

// These positions are one part of the car, or two of its parts that meet at a join.
pub spec fn is_subject(layout: Layout, car: Car, positions: [Text]) -> Bool {
  layout.lists_once(positions)
    and (every position in positions { car.has(position) })
    and (positions.size == 1
      or (positions is [one, other]
        and (layout.joins.has(Join { first: one, second: other })
          or layout.joins.has(Join { first: other, second: one }))))
}

// Pins what an approval or a comment is about: one part, or the two sides of a join.
pub fn subject(layout: Layout, car: Car, positions: [Text]) -> List<Pin> {
  require 1 <= positions.size <= 2

  claim succeeds == is_subject(layout, car, positions)
  claim if succeeds { is_exactly(result, car, positions) }

  layout.validate_positions(positions)
  if positions is [one, other] and not layout.joins.any(join => join.is_between(one, other)) {
    fail Refusal { reason: :not_neighbors, names: [one, other] }
  }

  at(car, positions)
}
