// The approvals and open comments that a proposal's parts had where they came from, and have lost.
import json { Json }
import ./approvals { Approval }
import ./comments { Comment }
import ./parts { Car }
import ./pins { Pin }

// `changed` has the positions whose parts are the cause.
pub data Loss is Json { id: Int, about: List<Pin>, changed: List<Text> }

// Both of these take the cars that `car` draws on, by their proposals' ids.
pub fn of_approvals(all: [Approval], car: Car, sources: Map<Int, Car>) -> List<Loss> {
  lost = all.filter(approval => {
    not approval.stands_in(car)
      and came_from(approval.about, car, sources, source => approval.stands_in(source))
  })

  lost.map(approval => Loss {
    id: approval.id,
    about: approval.about,
    changed: pins.changed_in(approval.about + approval.depends_on, car),
  })
}

pub fn of_comments(all: [Comment], car: Car, sources: Map<Int, Car>) -> List<Loss> {
  lost = all.filter(comment => {
    not comment.applies_to(car)
      and came_from(comment.about, car, sources, source => comment.is_open_in(source))
  })

  lost.map(comment => Loss {
    id: comment.id,
    about: comment.about,
    changed: comment.about.filter(pin => not pin.leads_to(car)).map(pin => pin.position),
  })
}

// The car took one of these positions from a source that passes the test.
fn came_from(about: [Pin], car: Car, sources: Map<Int, Car>, passes: fn(Car) -> Bool) -> Bool {
  about.any(pin => car.get(pin.position)?.source_id is some(id) and passes(sources[id]))
}
