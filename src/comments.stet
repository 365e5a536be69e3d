// Decides which comments are open in a proposal. An approval ends at the first change to its part,
// but a comment follows the part, since the change needn't have answered it.
import ./lineages { Lineage, Lineages }
import ./parts { Car }
import ./pins { Pin }

// `about` is a part, or the two sides of a join. Each resolution has the revisions at those
// positions for which the comment was settled. `proposal_id` is where it was made.
pub data Comment {
  id: Int,
  author_id: Int,
  proposal_id: Int,
  about: List<Pin>,
  text: Text,
  resolutions: List<List<Pin>>,
}

spec fn lineage_at(pin: Pin, lineages: Lineages) -> Lineage {
  lineages.get(pin.position) else Lineage()
}

// The car's part has come from this revision, by a way that has none of `avoided` on it.
pub spec fn has_reached_pin(car: Car, lineages: Lineages, pin: Pin, avoided: Set<Int>) -> Bool {
  car.get(pin.position) is some(part)
    and lineage_at(pin, lineages).reaches(part, pin.revision, avoided)
}

pub spec fn has_reached(car: Car, lineages: Lineages, about: [Pin], avoided: Set<Int>) -> Bool {
  every pin in about { has_reached_pin(car, lineages, pin, avoided) }
}

spec fn avoids_each(resolutions: [List<Pin>], avoided: Set<Int>) -> Bool {
  every resolution in resolutions {
    any fixed in resolution { avoided.has(fixed.revision) }
  }
}

// Each side has a way from the comment's revision, such that no resolution has all of its revisions
// on those ways.
pub spec fn is_open(comment: Comment, car: Car, lineages: Lineages) -> Bool {
  any avoided: Set<Int> {
    avoids_each(comment.resolutions, avoided) and has_reached(car, lineages, comment.about, avoided)
  }
}

pub fn leads_to(pin: Pin, car: Car, lineages: Lineages, avoided: Set<Int> = Set()) -> Bool {
  claim result == has_reached_pin(car, lineages, pin, avoided)
  claim if pin.is_in(car) and not avoided.has(pin.revision) { result }

  part = car.get(pin.position) else return false
  lineage = lineages.get(pin.position) else return Lineage().has_way(part, pin.revision, avoided)
  lineage.has_way(part, pin.revision, avoided)
}

pub fn Comment.applies_to(self, car: Car, lineages: Lineages) -> Bool {
  claim result == has_reached(car, lineages, @about, Set())

  @about.all(pin => leads_to(pin, car, lineages))
}

// A resolution doesn't reach back, so a proposal that still has the revision from before a fix
// still has the comment.
pub fn Comment.is_open_in(self, car: Car, lineages: Lineages) -> Bool {
  claim result == is_open(self, car, lineages)
  claim if is_as_seen(@resolutions, Set(), @about, car) { result }

  prove every more: Set<Int> {
    if has_reached(car, lineages, @about, more) { has_reached(car, lineages, @about, Set()) }
  } by {
    avoiding_less_keeps_ways(@about, car, lineages, more, Set())
  }

  // One for this car's own revisions ends the search at once, so it goes first.
  var resolutions = @resolutions.sorted_by(each => not each.all(fixed => fixed.is_in(car)))
  @applies_to(car, lineages) and can_avoid(edit resolutions, Set(), @about, car, lineages)
}

// Searches for ways that miss every resolution, as well as `avoided`. Either side of a join may be
// the one that misses a resolution, so both are tried.
fn can_avoid(
  edit resolutions: List<List<Pin>>,
  avoided: Set<Int>,
  about: [Pin],
  car: Car,
  lineages: Lineages,
) -> Bool {
  proved require has_reached(car, lineages, about, avoided)
  spec given = old resolutions
  claim every each: List<Pin> { resolutions.has(each) == given.has(each) }
  claim if result {
    any more: Set<Int> {
      avoids_each(given, more) and has_reached(car, lineages, about, more)
    }
  } else {
    is_hopeless(given, avoided, about, car, lineages)
  }

  claim if is_as_seen(given, avoided, about, car) { result }

  at = resolutions.find_where(each => not each.any(fixed => avoided.has(fixed.revision)))
    else return true

  var is_dead_end = true
  next = copy resolutions[at]
  for tried, fixed in next {
    invariant at < resolutions.size
    invariant every each: List<Pin> { resolutions.has(each) == given.has(each) }
    invariant if is_as_seen(given, avoided, about, car) {
      every n in 0..tried { not is_unseen(next[n], about) }
    }

    invariant every more: Set<Int> {
      if more.has_all(avoided)
          and avoids_each(given, more)
          and has_reached(car, lineages, about, more) {
        every n in 0..tried { not more.has(next[n].revision) }
      }
    }

    var wider = copy avoided
    wider.add(fixed.revision)
    prove every more: Set<Int> {
      if more.has_all(wider) and has_reached(car, lineages, about, more) {
        has_reached(car, lineages, about, wider)
      }
    } by {
      avoiding_less_keeps_ways(about, car, lineages, more, wider)
    }

    if about.all(pin => leads_to(pin, car, lineages, wider)) {
      // allow(may-not-terminate): each call avoids one more resolution, and a proposal has only one.
      if can_avoid(edit resolutions, wider, about, car, lineages) { return true }
      is_dead_end = false
    }
  }

  // From now on it's tried first. Otherwise it would be found again under every choice of sides for
  // the resolutions ahead of it, which may have nothing to do with it.
  if is_dead_end { resolutions.insert(0, resolutions.remove(at)) }
  false
}

spec fn is_unseen(fixed: Pin, about: [Pin]) -> Bool {
  every seen in about { fixed.revision != seen.revision }
}

// The car has the comment's very revisions, and each resolution has another.
spec fn is_as_seen(resolutions: [List<Pin>], avoided: Set<Int>, about: [Pin], car: Car) -> Bool {
  (every seen in about { seen.is_in(car) and not avoided.has(seen.revision) })
    and every resolution in resolutions {
      any fixed in resolution { is_unseen(fixed, about) }
    }
}

spec fn is_hopeless(
  resolutions: [List<Pin>],
  avoided: Set<Int>,
  about: [Pin],
  car: Car,
  lineages: Lineages,
) -> Bool {
  every more: Set<Int> {
    not (more.has_all(avoided)
      and avoids_each(resolutions, more)
      and has_reached(car, lineages, about, more))
  }
}

proof fn avoiding_less_keeps_ways(
  about: [Pin],
  car: Car,
  lineages: Lineages,
  more: Set<Int>,
  less: Set<Int>,
) {
  claim if more.has_all(less) and has_reached(car, lineages, about, more) {
    has_reached(car, lineages, about, less)
  }

  if not more.has_all(less) { return }
  prove every pin in about {
    if has_reached_pin(car, lineages, pin, more) { has_reached_pin(car, lineages, pin, less) }
  } by {
    if car.get(pin.position) is some(part) {
      lineage_at(pin, lineages).avoiding_less_keeps_a_way(part, pin.revision, more, less)
    }
  }
}

// The harm: a repeated repaint has another car's revisions, and so its approvals, but hides a
// comment that's open there.
pub proof fn a_repeat_never_hides_a_comment(
  comment: Comment,
  first: Car,
  again: Car,
  lineages: Lineages,
) {
  require every pin in comment.about {
    first.get(pin.position) is some(was)
      and again.get(pin.position) is some(now)
      and now.revision == was.revision
      and (now.earlier == was.earlier or lineage_at(pin, lineages).is_first(was))
  }

  claim if comment.is_open_in(first, lineages) { comment.is_open_in(again, lineages) }

  prove every avoided: Set<Int> {
    every pin in comment.about {
      if has_reached_pin(first, lineages, pin, avoided) {
        has_reached_pin(again, lineages, pin, avoided)
      }
    }
  } by {
    lineage = lineage_at(pin, lineages)
    if lineage.is_first(first[pin.position]) {
      lineage.a_repeat_has_the_ways_of_the_first(
        first[pin.position],
        again[pin.position],
        pin.revision,
        avoided,
      )
    }
  }
}

// The harm: a car has the very revisions that a comment is about, and hides it because it was
// resolved for others.
pub proof fn what_was_seen_is_only_settled_as_it_is(
  comment: Comment,
  car: Car,
  lineages: Lineages,
) {
  require every seen in comment.about { seen.is_in(car) }
  require every resolution in comment.resolutions {
    any fixed in resolution { is_unseen(fixed, comment.about) }
  }

  claim comment.is_open_in(car, lineages)
}

// The harm: a comment that nobody has resolved is shaken off by changing its part.
pub proof fn a_change_never_sheds_a_comment(
  comment: Comment,
  before: Car,
  after: Car,
  lineages: Lineages,
) {
  require comment.resolutions.is_empty()
  require every pin in comment.about {
    before.get(pin.position) is some(was)
      and after.get(pin.position) is some(now)
      and ((now.revision == was.revision and now.earlier == was.earlier)
        or now.earlier == was.earlier + [was.revision])
  }

  claim if comment.is_open_in(before, lineages) { comment.is_open_in(after, lineages) }
}
