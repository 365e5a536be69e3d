// Decides which comments are open in a proposal. An approval ends at the first change to its part,
// but a comment follows the part, since the change needn't have answered it.
import ./parts { Car, Part }
import ./pins { Pin }

// `about` is a part, or the two sides of a join. Each resolution has the revisions at those
// positions for which the comment was settled. `proposal_id` is where it was made.
pub data Comment {
  id: Int,
  author_id: Int,
  proposal_id: Int,
  about: List<Pin>,
  text: Text,
  resolutions: List<List<Pin>>,
}

// The car has this revision, or a later one of the same part.
pub spec fn has_reached_pin(car: Car, pin: Pin) -> Bool {
  car.get(pin.position) is some(part)
    and (part.revision == pin.revision or part.earlier.has(pin.revision))
}

pub spec fn has_reached(car: Car, pinned: [Pin]) -> Bool {
  every pin in pinned { has_reached_pin(car, pin) }
}

// The part has had the revision `back`, and has neither had `left` since then nor has it now.
spec fn has_left_for(part: Part, left: Int, back: Int) -> Bool {
  part.revision != left
    and (part.revision == back or any at, revision in part.earlier {
      revision == back and every later in at..part.earlier.size { part.earlier[later] != left }
    })
}

// The car has reached the resolution, and no part has since gone to the revision that the comment
// is about, as a repeated repaint can.
spec fn is_settled_by(resolution: [Pin], about: [Pin], car: Car) -> Bool {
  has_reached(car, resolution) and every fixed in resolution {
    every seen in about {
      if seen.position == fixed.position and car.get(seen.position) is some(part) {
        not has_left_for(part, fixed.revision, seen.revision)
      }
    }
  }
}

pub spec fn is_open(comment: Comment, car: Car) -> Bool {
  has_reached(car, comment.about)
    and not any resolution in comment.resolutions { is_settled_by(resolution, comment.about, car) }
}

pub fn Comment.applies_to(self, car: Car) -> Bool {
  claim result == has_reached(car, @about)

  @about.all(pin => pin.leads_to(car))
}

// A resolution doesn't reach back, so a proposal that still has the revision from before a fix
// still has the comment.
pub fn Comment.is_open_in(self, car: Car) -> Bool {
  claim result == is_open(self, car)

  @applies_to(car)
    and not @resolutions.any(resolution => resolution.all(fixed => holds_in(car, fixed, @about)))
}

// The car's part has had the revision `fixed`, and no earlier than it last had the comment's.
fn holds_in(car: Car, fixed: Pin, about: [Pin]) -> Bool {
  part = car.get(fixed.position) else return false
  if part.revision == fixed.revision { return true }
  at = part.earlier.find_last(fixed.revision) else return false
  about.all(seen => {
    seen.position != fixed.position
      or (part.revision != seen.revision and not part.earlier[at + 1..].has(seen.revision))
  })
}

// The harm: a car has the very revisions that a comment is about, and hides it because it was
// resolved for others.
pub proof fn what_was_seen_is_only_settled_as_it_is(comment: Comment, car: Car) {
  require every seen in comment.about { seen.is_in(car) }
  require every resolution in comment.resolutions {
    any fixed in resolution {
      any seen in comment.about {
        fixed.position == seen.position and fixed.revision != seen.revision
      }
    }
  }

  claim comment.is_open_in(car)
}

// The harm: a comment that nobody has resolved is shaken off by changing its part.
pub proof fn a_change_never_sheds_a_comment(comment: Comment, before: Car, after: Car) {
  require comment.resolutions.is_empty()
  require every pin in comment.about {
    before.get(pin.position) is some(was)
      and after.get(pin.position) is some(now)
      and ((now.revision == was.revision and now.earlier == was.earlier)
        or now.earlier == was.earlier + [was.revision])
  }

  claim if comment.is_open_in(before) { comment.is_open_in(after) }
}
