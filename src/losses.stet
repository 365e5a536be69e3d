// The approvals and open comments that a proposal's parts had where they came from, and have lost.
import json { Json }
import ./approvals { Approval }
import ./comments { Comment }
import ./lineages { Lineages }
import ./parts { Car }
import ./pins { Pin }

// `changed` has the positions whose parts are the cause.
pub data Loss is Json { id: Int, about: List<Pin>, changed: List<Text> }

// Each `sources` here has the cars that `car` draws on, by their proposals' ids. This is the one
// that its part in `position` came from.
spec fn source_of(position: Text, car: Car, sources: Map<Int, Car>) -> Car? {
  sources.get(try car.get(position)?.source_id)
}

// It stood where one of the parts that it's about came from, and doesn't stand here.
spec fn is_approval_lost(approval: Approval, car: Car, sources: Map<Int, Car>) -> Bool {
  not approvals.is_in_force(approval, car) and any pin in approval.about {
    source_of(pin.position, car, sources) is some(source)
      and approvals.is_in_force(approval, source)
  }
}

// `changed` has each position where the car lacks the revision that the engineer saw.
spec fn explains_approval(loss: Loss, approval: Approval, car: Car) -> Bool {
  loss.id == approval.id and loss.about == approval.about and every position: Text {
    loss.changed.has(position) == any pin in approval.about + approval.depends_on {
      pin.position == position and car.get(position)?.revision != pin.revision
    }
  }
}

pub fn of_approvals(all: [Approval], car: Car, sources: Map<Int, Car>) -> List<Loss> {
  spec expected = all.filter(approval => is_approval_lost(approval, car, sources))
  claim result.size == expected.size
    and every at, loss in result { explains_approval(loss, expected[at], car) }

  // The harm: an approval is reported lost with no cause, as if a withdrawal were a change.
  claim every loss in result { not loss.changed.is_empty() }

  // The harm: a part arrives without an approval that it had, and the director isn't told.
  claim every approval in all {
    every pin in approval.about {
      if source_of(pin.position, car, sources) is some(source) and approval.stands_in(source) {
        approval.stands_in(car) or any loss in result { loss.id == approval.id }
      }
    }
  }

  lost = all.filter(approval => {
    not approval.stands_in(car)
      and came_from(approval.about, car, sources, source => approval.stands_in(source))
  })

  prove lost == expected
  lost.map(approval => Loss {
    id: approval.id,
    about: approval.about,
    changed: pins.changed_in(approval.about + approval.depends_on, car),
  })
}

// It was open where one of the parts that it's about came from, and this car lacks one of them.
spec fn is_comment_lost(
  comment: Comment,
  car: Car,
  sources: Map<Int, Car>,
  lineages: Lineages,
) -> Bool {
  not comments.has_reached(car, lineages, comment.about, Set()) and any pin in comment.about {
    source_of(pin.position, car, sources) is some(source)
      and comments.is_open(comment, source, lineages)
  }
}

// `changed` has each position where the car has neither the comment's revision nor a later one.
spec fn explains_comment(loss: Loss, comment: Comment, car: Car, lineages: Lineages) -> Bool {
  loss.id == comment.id and loss.about == comment.about and every position: Text {
    loss.changed.has(position) == any pin in comment.about {
      pin.position == position and not comments.has_reached_pin(car, lineages, pin, Set())
    }
  }
}

pub fn of_comments(
  all: [Comment],
  car: Car,
  sources: Map<Int, Car>,
  lineages: Lineages,
) -> List<Loss> {
  spec expected = all.filter(comment => is_comment_lost(comment, car, sources, lineages))
  claim result.size == expected.size
    and every at, loss in result { explains_comment(loss, expected[at], car, lineages) }

  // The harm: a part arrives without a comment that nobody has resolved, and the director isn't
  // told.
  claim every comment in all {
    every pin in comment.about {
      if comment.resolutions.is_empty()
          and source_of(pin.position, car, sources) is some(source)
          and comments.is_open(comment, source, lineages) {
        comments.is_open(comment, car, lineages) or any loss in result { loss.id == comment.id }
      }
    }
  }

  lost = all.filter(comment => {
    not comment.applies_to(car, lineages)
      and came_from(comment.about, car, sources, source => comment.is_open_in(source, lineages))
  })

  prove lost == expected
  prove every comment in all {
    if comment.resolutions.is_empty()
        and comments.has_reached(car, lineages, comment.about, Set()) {
      comments.is_open(comment, car, lineages)
    }
  }

  listed = lost.map(comment => loss_of(comment, car, lineages))
  prove every comment in all {
    if is_comment_lost(comment, car, sources, lineages) {
      any loss in listed { loss.id == comment.id }
    }
  }

  listed
}

fn loss_of(comment: Comment, car: Car, lineages: Lineages) -> Loss {
  claim explains_comment(result, comment, car, lineages)

  changed =
    comment.about.filter(pin => not comments.leads_to(pin, car, lineages)).map(pin => pin.position)
  Loss { id: comment.id, about: comment.about, changed }
}

// The car took one of these positions from a source that passes the test.
fn came_from(about: [Pin], car: Car, sources: Map<Int, Car>, passes: fn(Car) -> Bool) -> Bool {
  about.any(pin => car.get(pin.position)?.source_id is some(id) and passes(sources[id]))
}
