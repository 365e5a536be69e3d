// How a part came to be. A *way* to a part is a list of the revisions that led to it, oldest first,
// which ends with the one that it has. A position's *lineage* holds all of the ways there.
//
// A part's own way goes through the parts that were picked, and is its `earlier` and then its
// revision. A repeated repaint has other ways as well: those of the part that first had its
// revision.
//
// Both are needed. `earlier` is saved with the part, so it says which part this is without loading
// others, and a preview's part has it too, though that's in no lineage. The other ways can double
// with each repeat, so they're never listed or saved. They're followed through a Lineage, which is
// built from the project's saved parts, and only for the positions that have comments.
import ./parts { Part }

// `source` is the part that it was picked from, and `first` is the first part that had its
// revision. Both are indexes into the lineage's `parts`.
data SavedPart { revision: Int, source: Int?, first: Int }

// The parts that a project has had in one position, oldest first. `firsts` has the index of the
// first part with each revision.
pub type Lineage { parts: List<SavedPart> = [], firsts: Map<Int, Int> = Map() }
  claim every at, saved in @parts {
    @firsts.get(saved.revision) == saved.first and saved.first <= at
  }
  claim every _, first in @firsts { 0 <= first < @parts.size }

// By position.
pub type Lineages = Map<Text, Lineage>

pub fn Lineage.new() -> Lineage { Lineage {} }

// Adds the newest part, and returns its index. `source` is what this returned for the picked one.
pub fn Lineage.add(edit self, revision: Int, source: Int?) -> Int {
  at = @parts.size
  first = @firsts.get_or_insert(revision, at)
  @parts.push(SavedPart { revision, source, first })
  at
}

// The saved part with this index has a way from the revision `seen`, with none of `avoided` on it.
spec fn Lineage.reaches_saved(self, at: Int, seen: Int, avoided: Set<Int>) -> Bool {
  decreases max(at, 0)

  saved = @parts.get(at) else return false
  not avoided.has(saved.revision)
    and (saved.revision == seen
      or (saved.source is some(source)
        and 0 <= source < at
        and @reaches_saved(source, seen, avoided))
      or (0 <= saved.first < at and @reaches_saved(saved.first, seen, avoided)))
}

// Likewise, for a part whose own way is this. At each revision, a way may follow the first part
// that had it instead.
spec fn Lineage.reaches_along(self, own_way: [Int], seen: Int, avoided: Set<Int>) -> Bool {
  revision = own_way.last() else return false
  not avoided.has(revision)
    and (revision == seen
      or @reaches_along(own_way[..own_way.size - 1], seen, avoided)
      or (@firsts.get(revision) is some(first) and @reaches_saved(first, seen, avoided)))
}

// The part has a way from the revision `seen`, with none of `avoided` on it. `comments.is_open`
// says why a revision is avoided.
pub spec fn Lineage.reaches(self, part: Part, seen: Int, avoided: Set<Int>) -> Bool {
  @reaches_along(part.earlier + [part.revision], seen, avoided)
}

pub fn Lineage.has_way(self, part: Part, seen: Int, avoided: Set<Int>) -> Bool {
  claim result == @reaches(part, seen, avoided)

  reached = @reached_parts(seen, avoided)
  own_way = part.earlier + [part.revision]
  for at, revision in reverse own_way {
    invariant @reaches_along(own_way[..at], seen, avoided) == @reaches(part, seen, avoided)

    if avoided.has(revision) { return false }
    if revision == seen or (@firsts.get(revision) is some(first) and reached[first]) { return true }
  }

  false
}

fn Lineage.reached_parts(self, seen: Int, avoided: Set<Int>) -> List<Bool> {
  claim result.size == @parts.size
    and every at in 0..result.size { result[at] == @reaches_saved(at, seen, avoided) }

  var reached = List<Bool>()
  for saved in @parts {
    follows = (saved.source is some(source) and reached.get(source) == true)
      or reached.get(saved.first) == true
    reached.push((saved.revision == seen or follows) and not avoided.has(saved.revision))
  }

  reached
}

// ## Lemmas

pub proof fn Lineage.avoiding_less_keeps_a_way(
  self,
  part: Part,
  seen: Int,
  more: Set<Int>,
  less: Set<Int>,
) {
  require more.has_all(less)
  claim if @reaches(part, seen, more) { @reaches(part, seen, less) }

  @keeps_way_along(part.earlier + [part.revision], seen, more, less)
}

proof fn Lineage.keeps_way_along(self, own_way: [Int], seen: Int, more: Set<Int>, less: Set<Int>) {
  require more.has_all(less)
  claim if @reaches_along(own_way, seen, more) { @reaches_along(own_way, seen, less) }

  revision = own_way.last() else return
  @keeps_way_along(own_way[..own_way.size - 1], seen, more, less)
  if @firsts.get(revision) is some(first) { @keeps_way_to_saved(first, seen, more, less) }
}

proof fn Lineage.keeps_way_to_saved(self, at: Int, seen: Int, more: Set<Int>, less: Set<Int>) {
  require more.has_all(less)
  claim if @reaches_saved(at, seen, more) { @reaches_saved(at, seen, less) }
  decreases max(at, 0)

  saved = @parts.get(at) else return
  if saved.source is some(source) and 0 <= source < at {
    @keeps_way_to_saved(source, seen, more, less)
  }

  if 0 <= saved.first < at { @keeps_way_to_saved(saved.first, seen, more, less) }
}

// The first saved part with this part's revision has this part's own way.
pub spec fn Lineage.is_first(self, part: Part) -> Bool {
  @firsts.get(part.revision) is some(first) and @has_own_way(first, part.earlier + [part.revision])
}

spec fn Lineage.has_own_way(self, at: Int, own_way: [Int]) -> Bool {
  decreases max(at, 0)

  saved = @parts.get(at) else return false
  own_way.last() == saved.revision
    and (own_way.size == 1
      or (saved.source is some(source)
        and 0 <= source < at
        and (@has_own_way(source, own_way) or @has_own_way(source, own_way[..own_way.size - 1]))))
}

pub proof fn Lineage.a_repeat_has_the_ways_of_the_first(
  self,
  first: Part,
  repeat: Part,
  seen: Int,
  avoided: Set<Int>,
) {
  require @is_first(first), repeat.revision == first.revision
  claim if @reaches(first, seen, avoided) { @reaches(repeat, seen, avoided) }

  @saved_part_has_same_ways(
    @firsts[first.revision],
    first.earlier + [first.revision],
    seen,
    avoided,
  )
}

proof fn Lineage.saved_part_has_same_ways(
  self,
  at: Int,
  own_way: [Int],
  seen: Int,
  avoided: Set<Int>,
) {
  claim if @has_own_way(at, own_way) and @reaches_along(own_way, seen, avoided) {
    @reaches_saved(at, seen, avoided)
  }

  decreases max(at, 0)

  if own_way.size > 0 and @parts.get(at)?.source is some(source) and 0 <= source < at {
    @saved_part_has_same_ways(source, own_way, seen, avoided)
    @saved_part_has_same_ways(source, own_way[..own_way.size - 1], seen, avoided)
  }
}
