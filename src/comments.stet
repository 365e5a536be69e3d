// Decides which comments are open in a proposal. An approval ends at the first change to its part,
// but a comment follows the part, since the change needn't have answered it.
//
// A comment is open if some way leads from the revision that it's about to the car's part, and it
// wasn't resolved for a revision on that way. Each side of a join takes a way of its own, and a
// resolution only counts if it's on both. src/lineages.stet says what a way is.
//
// This file has that rule, as `is_open`. src/comment_search.stet has the search that decides it.
part comment_search

import ./lineages { Lineage, Lineages }
import ./parts { Car }
import ./pins { Pin }

// `about` is a part, or the two sides of a join. Each resolution has the revisions at those
// positions for which the comment was settled. `proposal_id` is where it was made.
pub data Comment {
  id: Int,
  author_id: Int,
  proposal_id: Int,
  about: List<Pin>,
  text: Text,
  resolutions: List<List<Pin>>,
}

// ## The rule

// There are too many ways to list, so this picks revisions instead. A way misses a resolution by
// not going through one of its revisions, and `avoided` is a choice of such revisions. It has one
// from each resolution, and each side still has a way that goes through none of them.
pub spec fn is_open(comment: Comment, car: Car, lineages: Lineages) -> Bool {
  any avoided: Set<Int> {
    avoids_each(comment.resolutions, avoided) and has_reached(car, lineages, comment.about, avoided)
  }
}

spec fn avoids_each(resolutions: [List<Pin>], avoided: Set<Int>) -> Bool {
  every resolution in resolutions {
    any fixed in resolution { avoided.has(fixed.revision) }
  }
}

// The car's part has come from this revision, by a way that has none of `avoided` on it.
pub spec fn has_reached_pin(car: Car, lineages: Lineages, pin: Pin, avoided: Set<Int>) -> Bool {
  car.get(pin.position) is some(part)
    and lineage_at(pin, lineages).reaches(part, pin.revision, avoided)
}

pub spec fn has_reached(car: Car, lineages: Lineages, about: [Pin], avoided: Set<Int>) -> Bool {
  every pin in about { has_reached_pin(car, lineages, pin, avoided) }
}

spec fn lineage_at(pin: Pin, lineages: Lineages) -> Lineage {
  lineages.get(pin.position) else Lineage()
}

// ## Deciding it

pub fn leads_to(pin: Pin, car: Car, lineages: Lineages, avoided: Set<Int> = Set()) -> Bool {
  claim result == has_reached_pin(car, lineages, pin, avoided)
  claim if pin.is_in(car) and not avoided.has(pin.revision) { result }

  part = car.get(pin.position) else return false
  lineage = lineages.get(pin.position) else return Lineage().has_way(part, pin.revision, avoided)
  lineage.has_way(part, pin.revision, avoided)
}

// The comment has followed its parts to this car, whether or not it has been resolved.
pub fn Comment.applies_to(self, car: Car, lineages: Lineages) -> Bool {
  claim result == has_reached(car, lineages, @about, Set())

  @about.all(pin => leads_to(pin, car, lineages))
}

// A resolution doesn't reach back, so a proposal that still has the revision from before a fix
// still has the comment.
pub fn Comment.is_open_in(self, car: Car, lineages: Lineages) -> Bool {
  claim result == is_open(self, car, lineages)
  claim if is_as_seen(@resolutions, Set(), @about, car) { result }

  prove every more: Set<Int> {
    if has_reached(car, lineages, @about, more) { has_reached(car, lineages, @about, Set()) }
  } by {
    avoiding_less_keeps_ways(@about, car, lineages, more, Set())
  }

  var search = Search(@resolutions, car)
  @applies_to(car, lineages) and search.can_avoid(Set(), @about, car, lineages)
}

// ## What must never happen

// The harm: a repeated repaint has another car's revisions, and so its approvals, but hides a
// comment that's open there.
pub proof fn a_repeat_never_hides_a_comment(
  comment: Comment,
  first: Car,
  again: Car,
  lineages: Lineages,
) {
  require every pin in comment.about {
    first.get(pin.position) is some(was)
      and again.get(pin.position) is some(now)
      and now.revision == was.revision
      and (now.earlier == was.earlier or lineage_at(pin, lineages).is_first(was))
  }

  claim if comment.is_open_in(first, lineages) { comment.is_open_in(again, lineages) }

  prove every avoided: Set<Int> {
    every pin in comment.about {
      if has_reached_pin(first, lineages, pin, avoided) {
        has_reached_pin(again, lineages, pin, avoided)
      }
    }
  } by {
    lineage = lineage_at(pin, lineages)
    if lineage.is_first(first[pin.position]) {
      lineage.a_repeat_has_the_ways_of_the_first(
        first[pin.position],
        again[pin.position],
        pin.revision,
        avoided,
      )
    }
  }
}

// The comment isn't about this revision.
spec fn is_unseen(fixed: Pin, about: [Pin]) -> Bool {
  every seen in about { fixed.revision != seen.revision }
}

// The harm: a car has the very revisions that a comment is about, and hides it because it was
// resolved for others.
pub proof fn what_was_seen_is_only_settled_as_it_is(
  comment: Comment,
  car: Car,
  lineages: Lineages,
) {
  require every seen in comment.about { seen.is_in(car) }
  require every resolution in comment.resolutions {
    any fixed in resolution { is_unseen(fixed, comment.about) }
  }

  claim comment.is_open_in(car, lineages)
}

// The harm: a comment that nobody has resolved is shaken off by changing its part.
pub proof fn a_change_never_sheds_a_comment(
  comment: Comment,
  before: Car,
  after: Car,
  lineages: Lineages,
) {
  require comment.resolutions.is_empty()
  require every pin in comment.about {
    before.get(pin.position) is some(was)
      and after.get(pin.position) is some(now)
      and ((now.revision == was.revision and now.earlier == was.earlier)
        or now.earlier == was.earlier + [was.revision])
  }

  claim if comment.is_open_in(before, lineages) { comment.is_open_in(after, lineages) }
}
