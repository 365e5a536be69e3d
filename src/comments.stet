// Decides which comments are open in a proposal. An approval ends at the first change to its part,
// but a comment follows the part, since the change needn't have answered it.
import ./parts { Car }
import ./pins { Pin }

// `about` is a part, or the two sides of a join. Each resolution has the revisions at those
// positions for which the comment was settled. `proposal_id` is where it was made.
pub data Comment {
  id: Int,
  author_id: Int,
  proposal_id: Int,
  about: List<Pin>,
  text: Text,
  resolutions: List<List<Pin>>,
}

// The car has this revision, or a later one of the same part.
pub spec fn has_reached_pin(car: Car, pin: Pin) -> Bool {
  car.get(pin.position) is some(part)
    and (part.revision == pin.revision or part.earlier.has(pin.revision))
}

pub spec fn has_reached(car: Car, pinned: [Pin]) -> Bool {
  every pin in pinned { has_reached_pin(car, pin) }
}

pub spec fn is_open(comment: Comment, car: Car) -> Bool {
  has_reached(car, comment.about)
    and not any resolution in comment.resolutions { has_reached(car, resolution) }
}

pub fn Comment.applies_to(self, car: Car) -> Bool {
  claim result == has_reached(car, @about)

  @about.all(pin => pin.leads_to(car))
}

// A resolution doesn't reach back, so a proposal that still has the revision from before a fix
// still has the comment.
pub fn Comment.is_open_in(self, car: Car) -> Bool {
  claim result == is_open(self, car)

  @applies_to(car) and not @resolutions.any(resolution => resolution.all(pin => pin.leads_to(car)))
}

// The harm: a comment that nobody has resolved is shaken off by changing its part.
pub proof fn a_change_never_sheds_a_comment(comment: Comment, before: Car, after: Car) {
  require comment.resolutions.is_empty()
  require every pin in comment.about {
    before.get(pin.position) is some(was)
      and after.get(pin.position) is some(now)
      and ((now.revision == was.revision and now.earlier == was.earlier)
        or now.earlier == was.earlier + [was.revision])
  }

  claim if comment.is_open_in(before) { comment.is_open_in(after) }
}
