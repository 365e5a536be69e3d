// The ways that lead to a part. Its own is `earlier`. But a repeated repaint also follows the part
// that first had its revision, which may have come by several ways itself. Each repeat can double
// them, so they're never listed.
import ./parts { Part }

// A saved part. It follows the step that it was picked from, and the first that had its revision.
data Step { revision: Int, source: Int?, first: Int }

// The parts that a project has had in one position, oldest first. `firsts` has the first step for
// each revision.
pub type Lineage { steps: List<Step> = [], firsts: Map<Int, Int> = Map() }
  claim every at, step in @steps {
    @firsts.get(step.revision) == step.first and step.first <= at
  }
  claim every _, first in @firsts { 0 <= first < @steps.size }

// By position.
pub type Lineages = Map<Text, Lineage>

pub fn Lineage.new() -> Lineage { Lineage {} }

// Adds the newest part, and returns its step. `source` is what this returned for the picked one.
pub fn Lineage.add(edit self, revision: Int, source: Int?) -> Int {
  at = @steps.size
  first = @firsts.get_or_insert(revision, at)
  @steps.push(Step { revision, source, first })
  at
}

// There's a way from the revision `seen` to this step, which has none of `avoided` on it.
spec fn Lineage.reaches_step(self, at: Int, seen: Int, avoided: Set<Int>) -> Bool {
  step = @steps.get(at) else return false
  not avoided.has(step.revision)
    and (step.revision == seen
      or (step.source is some(source) and 0 <= source < at and @reaches_step(source, seen, avoided))
      or (0 <= step.first < at and @reaches_step(step.first, seen, avoided)))
}

// Likewise, to the end of a part's own line of revisions.
spec fn Lineage.reaches_end(self, line: [Int], seen: Int, avoided: Set<Int>) -> Bool {
  revision = line.last() else return false
  not avoided.has(revision)
    and (revision == seen
      or @reaches_end(line[..line.size - 1], seen, avoided)
      or (@firsts.get(revision) is some(first) and @reaches_step(first, seen, avoided)))
}

pub spec fn Lineage.reaches(self, part: Part, seen: Int, avoided: Set<Int>) -> Bool {
  @reaches_end(part.earlier + [part.revision], seen, avoided)
}

pub fn Lineage.has_way(self, part: Part, seen: Int, avoided: Set<Int>) -> Bool {
  claim result == @reaches(part, seen, avoided)

  reached = @reached_steps(seen, avoided)
  line = part.earlier + [part.revision]
  for at, revision in reverse line {
    invariant @reaches_end(line[..at], seen, avoided) == @reaches(part, seen, avoided)

    if avoided.has(revision) { return false }
    if revision == seen or (@firsts.get(revision) is some(first) and reached[first]) { return true }
  }

  false
}

fn Lineage.reached_steps(self, seen: Int, avoided: Set<Int>) -> List<Bool> {
  claim result.size == @steps.size
    and every at in 0..result.size { result[at] == @reaches_step(at, seen, avoided) }

  var reached = List<Bool>()
  for at, step in @steps {
    invariant reached.size == at
      and every n in 0..at { reached[n] == @reaches_step(n, seen, avoided) }

    follows = (step.source is some(source) and reached.get(source) == true)
      or reached.get(step.first) == true
    reached.push((step.revision == seen or follows) and not avoided.has(step.revision))
  }

  reached
}
