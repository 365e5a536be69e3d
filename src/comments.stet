// Decides which comments are open in a proposal. An approval ends at the first change to its part,
// but a comment follows the part, since the change needn't have answered it.
import ./lineages { Lineage, Lineages }
import ./parts { Car }
import ./pins { Pin }

// `about` is a part, or the two sides of a join. Each resolution has the revisions at those
// positions for which the comment was settled. `proposal_id` is where it was made.
pub data Comment {
  id: Int,
  author_id: Int,
  proposal_id: Int,
  about: List<Pin>,
  text: Text,
  resolutions: List<List<Pin>>,
}

// The car's part has come from this revision, by a way that has none of `avoided` on it.
pub spec fn has_reached_pin(car: Car, lineages: Lineages, pin: Pin, avoided: Set<Int>) -> Bool {
  car.get(pin.position) is some(part)
    and (lineages.get(pin.position) else Lineage()).reaches(part, pin.revision, avoided)
}

pub spec fn has_reached(car: Car, lineages: Lineages, about: [Pin], avoided: Set<Int>) -> Bool {
  every pin in about { has_reached_pin(car, lineages, pin, avoided) }
}

spec fn avoids_each(resolutions: [List<Pin>], avoided: Set<Int>) -> Bool {
  every resolution in resolutions {
    any fixed in resolution { avoided.has(fixed.revision) }
  }
}

// Each side has a way from the comment's revision, such that no resolution has all of its revisions
// on those ways.
pub spec fn is_open(comment: Comment, car: Car, lineages: Lineages) -> Bool {
  any avoided: Set<Int> {
    avoids_each(comment.resolutions, avoided) and has_reached(car, lineages, comment.about, avoided)
  }
}

pub fn leads_to(pin: Pin, car: Car, lineages: Lineages, avoided: Set<Int> = Set()) -> Bool {
  claim result == has_reached_pin(car, lineages, pin, avoided)

  part = car.get(pin.position) else return false
  lineage = lineages.get(pin.position) else return Lineage().has_way(part, pin.revision, avoided)
  lineage.has_way(part, pin.revision, avoided)
}

pub fn Comment.applies_to(self, car: Car, lineages: Lineages) -> Bool {
  claim result == has_reached(car, lineages, @about, Set())

  @about.all(pin => leads_to(pin, car, lineages))
}

// A resolution doesn't reach back, so a proposal that still has the revision from before a fix
// still has the comment.
pub fn Comment.is_open_in(self, car: Car, lineages: Lineages) -> Bool {
  claim result == is_open(self, car, lineages)

  var resolutions = copy @resolutions
  @applies_to(car, lineages) and can_avoid(edit resolutions, Set(), @about, car, lineages)
}

// Searches for ways that miss every resolution, as well as `avoided`. Either side of a join may be
// the one that misses a resolution, so both are tried.
fn can_avoid(
  edit resolutions: List<List<Pin>>,
  avoided: Set<Int>,
  about: [Pin],
  car: Car,
  lineages: Lineages,
) -> Bool {
  at = resolutions.find_where(each => not each.any(fixed => avoided.has(fixed.revision)))
    else return true

  var is_dead_end = true
  for fixed in copy resolutions[at] {
    var wider = copy avoided
    wider.add(fixed.revision)
    if about.all(pin => leads_to(pin, car, lineages, wider)) {
      if can_avoid(edit resolutions, wider, about, car, lineages) { return true }
      is_dead_end = false
    }
  }

  // From now on it's tried first. Otherwise it would be found again under every choice of sides for
  // the resolutions ahead of it, which may have nothing to do with it.
  if is_dead_end { resolutions.insert(0, resolutions.remove(at)) }
  false
}

// The harm: a car has the very revisions that a comment is about, and hides it because it was
// resolved for others.
pub proof fn what_was_seen_is_only_settled_as_it_is(
  comment: Comment,
  car: Car,
  lineages: Lineages,
) {
  require every seen in comment.about { seen.is_in(car) }
  require every resolution in comment.resolutions {
    any fixed in resolution {
      every seen in comment.about { fixed.revision != seen.revision }
    }
  }

  claim comment.is_open_in(car, lineages)
}

// The harm: a comment that nobody has resolved is shaken off by changing its part.
pub proof fn a_change_never_sheds_a_comment(
  comment: Comment,
  before: Car,
  after: Car,
  lineages: Lineages,
) {
  require comment.resolutions.is_empty()
  require every pin in comment.about {
    before.get(pin.position) is some(was)
      and after.get(pin.position) is some(now)
      and ((now.revision == was.revision and now.earlier == was.earlier)
        or now.earlier == was.earlier + [was.revision])
  }

  claim if comment.is_open_in(before, lineages) { comment.is_open_in(after, lineages) }
}
