// The search that decides `is_open`. It takes a resolution that isn't avoided yet, and tries
// avoiding each of its revisions in turn, for as long as every side still has a way.
part of comments

// A comment's resolutions, in the order that they're tried. The search improves that order as it
// goes, which changes only how long it takes.
type Search { resolutions: List<List<Pin>> }

// A resolution for the car's own revisions ends the search at once, so it goes first.
fn Search.new(resolutions: [List<Pin>], car: Car) -> Search {
  Search { resolutions: resolutions.sorted_by(each => not each.all(fixed => fixed.is_in(car))) }
}

// Returns whether there are ways that miss every resolution, as well as `avoided`. Either side of a
// join may be the one that misses a resolution, so both are tried.
fn Search.can_avoid(
  edit self,
  avoided: Set<Int>,
  about: [Pin],
  car: Car,
  lineages: Lineages,
) -> Bool {
  proved require has_reached(car, lineages, about, avoided)
  spec given = old @resolutions
  claim every each: List<Pin> { @resolutions.has(each) == given.has(each) }
  claim if result {
    any more: Set<Int> {
      avoids_each(given, more) and has_reached(car, lineages, about, more)
    }
  } else {
    is_hopeless(given, avoided, about, car, lineages)
  }

  claim if is_as_seen(given, avoided, about, car) { result }

  at = @resolutions.find_where(each => not each.any(fixed => avoided.has(fixed.revision)))
    else return true

  var is_dead_end = true
  next = copy @resolutions[at]
  for tried, fixed in next {
    invariant at < @resolutions.size
    invariant every each: List<Pin> { @resolutions.has(each) == given.has(each) }
    invariant if is_as_seen(given, avoided, about, car) {
      every n in 0..tried { not is_unseen(next[n], about) }
    }

    invariant every more: Set<Int> {
      if more.has_all(avoided)
          and avoids_each(given, more)
          and has_reached(car, lineages, about, more) {
        every n in 0..tried { not more.has(next[n].revision) }
      }
    }

    var wider = copy avoided
    wider.add(fixed.revision)
    prove every more: Set<Int> {
      if more.has_all(wider) and has_reached(car, lineages, about, more) {
        has_reached(car, lineages, about, wider)
      }
    } by {
      avoiding_less_keeps_ways(about, car, lineages, more, wider)
    }

    if about.all(pin => leads_to(pin, car, lineages, wider)) {
      // allow(may-not-terminate): each level leaves fewer resolutions to avoid, and none comes back.
      if @can_avoid(wider, about, car, lineages) { return true }
      is_dead_end = false
    }
  }

  // From now on it's tried first. Otherwise it would be found again under every choice of sides for
  // the resolutions ahead of it, which may have nothing to do with it.
  if is_dead_end { @resolutions.insert(0, @resolutions.remove(at)) }
  false
}

// ## Lemmas

// The car has the comment's very revisions, and each resolution has another.
spec fn is_as_seen(resolutions: [List<Pin>], avoided: Set<Int>, about: [Pin], car: Car) -> Bool {
  (every seen in about { seen.is_in(car) and not avoided.has(seen.revision) })
    and every resolution in resolutions {
      any fixed in resolution { is_unseen(fixed, about) }
    }
}

// No ways miss every resolution, as well as `avoided`.
spec fn is_hopeless(
  resolutions: [List<Pin>],
  avoided: Set<Int>,
  about: [Pin],
  car: Car,
  lineages: Lineages,
) -> Bool {
  every more: Set<Int> {
    not (more.has_all(avoided)
      and avoids_each(resolutions, more)
      and has_reached(car, lineages, about, more))
  }
}

proof fn avoiding_less_keeps_ways(
  about: [Pin],
  car: Car,
  lineages: Lineages,
  more: Set<Int>,
  less: Set<Int>,
) {
  claim if more.has_all(less) and has_reached(car, lineages, about, more) {
    has_reached(car, lineages, about, less)
  }

  if not more.has_all(less) { return }
  prove every pin in about {
    if has_reached_pin(car, lineages, pin, more) { has_reached_pin(car, lineages, pin, less) }
  } by {
    if car.get(pin.position) is some(part) {
      lineage_at(pin, lineages).avoiding_less_keeps_a_way(part, pin.revision, more, less)
    }
  }
}
