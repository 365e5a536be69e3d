// The ways that lead to a part. Its own is `earlier`. But a repeated repaint also follows the part
// that first had its revision, which may have come by several ways itself. Each repeat can double
// them, so they're never listed.
import ./parts { Part }

// A saved part. It follows the step that it was picked from, and the first that had its revision.
data Step { revision: Int, source: Int?, first: Int }

// The parts that a project has had in one position, oldest first. `firsts` has the first step for
// each revision.
pub type Lineage { steps: List<Step> = [], firsts: Map<Int, Int> = Map() }
  claim every at, step in @steps {
    @firsts.get(step.revision) == step.first and step.first <= at
  }
  claim every _, first in @firsts { 0 <= first < @steps.size }

// By position.
pub type Lineages = Map<Text, Lineage>

pub fn Lineage.new() -> Lineage { Lineage {} }

// Adds the newest part, and returns its step. `source` is what this returned for the picked one.
pub fn Lineage.add(edit self, revision: Int, source: Int?) -> Int {
  at = @steps.size
  first = @firsts.get_or_insert(revision, at)
  @steps.push(Step { revision, source, first })
  at
}

// There's a way from the revision `seen` to this step, which has none of `avoided` on it.
spec fn Lineage.reaches_step(self, at: Int, seen: Int, avoided: Set<Int>) -> Bool {
  decreases max(at, 0)

  step = @steps.get(at) else return false
  not avoided.has(step.revision)
    and (step.revision == seen
      or (step.source is some(source) and 0 <= source < at and @reaches_step(source, seen, avoided))
      or (0 <= step.first < at and @reaches_step(step.first, seen, avoided)))
}

// Likewise, to the end of a part's own line of revisions.
spec fn Lineage.reaches_end(self, line: [Int], seen: Int, avoided: Set<Int>) -> Bool {
  revision = line.last() else return false
  not avoided.has(revision)
    and (revision == seen
      or @reaches_end(line[..line.size - 1], seen, avoided)
      or (@firsts.get(revision) is some(first) and @reaches_step(first, seen, avoided)))
}

pub spec fn Lineage.reaches(self, part: Part, seen: Int, avoided: Set<Int>) -> Bool {
  @reaches_end(part.earlier + [part.revision], seen, avoided)
}

pub fn Lineage.has_way(self, part: Part, seen: Int, avoided: Set<Int>) -> Bool {
  claim result == @reaches(part, seen, avoided)

  reached = @reached_steps(seen, avoided)
  line = part.earlier + [part.revision]
  for at, revision in reverse line {
    invariant @reaches_end(line[..at], seen, avoided) == @reaches(part, seen, avoided)

    if avoided.has(revision) { return false }
    if revision == seen or (@firsts.get(revision) is some(first) and reached[first]) { return true }
  }

  false
}

fn Lineage.reached_steps(self, seen: Int, avoided: Set<Int>) -> List<Bool> {
  claim result.size == @steps.size
    and every at in 0..result.size { result[at] == @reaches_step(at, seen, avoided) }

  var reached = List<Bool>()
  for step in @steps {
    follows = (step.source is some(source) and reached.get(source) == true)
      or reached.get(step.first) == true
    reached.push((step.revision == seen or follows) and not avoided.has(step.revision))
  }

  reached
}

// ## Lemmas

pub proof fn Lineage.avoiding_less_keeps_a_way(
  self,
  part: Part,
  seen: Int,
  more: Set<Int>,
  less: Set<Int>,
) {
  require more.has_all(less)
  claim if @reaches(part, seen, more) { @reaches(part, seen, less) }

  @keeps_way_to_end(part.earlier + [part.revision], seen, more, less)
}

proof fn Lineage.keeps_way_to_end(self, line: [Int], seen: Int, more: Set<Int>, less: Set<Int>) {
  require more.has_all(less)
  claim if @reaches_end(line, seen, more) { @reaches_end(line, seen, less) }

  revision = line.last() else return
  @keeps_way_to_end(line[..line.size - 1], seen, more, less)
  if @firsts.get(revision) is some(first) { @keeps_way_to_step(first, seen, more, less) }
}

proof fn Lineage.keeps_way_to_step(self, at: Int, seen: Int, more: Set<Int>, less: Set<Int>) {
  require more.has_all(less)
  claim if @reaches_step(at, seen, more) { @reaches_step(at, seen, less) }
  decreases max(at, 0)

  step = @steps.get(at) else return
  if step.source is some(source) and 0 <= source < at {
    @keeps_way_to_step(source, seen, more, less)
  }

  if 0 <= step.first < at { @keeps_way_to_step(step.first, seen, more, less) }
}

// The part is the first that had its revision: that step's sources have just its earlier ones.
pub spec fn Lineage.is_first(self, part: Part) -> Bool {
  @firsts.get(part.revision) is some(first) and @has_line(first, part.earlier + [part.revision])
}

spec fn Lineage.has_line(self, at: Int, line: [Int]) -> Bool {
  decreases max(at, 0)

  step = @steps.get(at) else return false
  line.last() == step.revision
    and (line.size == 1
      or (step.source is some(source)
        and 0 <= source < at
        and (@has_line(source, line) or @has_line(source, line[..line.size - 1]))))
}

pub proof fn Lineage.a_repeat_has_the_ways_of_the_first(
  self,
  first: Part,
  repeat: Part,
  seen: Int,
  avoided: Set<Int>,
) {
  require @is_first(first), repeat.revision == first.revision
  claim if @reaches(first, seen, avoided) { @reaches(repeat, seen, avoided) }

  @step_has_ways_of_line(@firsts[first.revision], first.earlier + [first.revision], seen, avoided)
}

proof fn Lineage.step_has_ways_of_line(self, at: Int, line: [Int], seen: Int, avoided: Set<Int>) {
  claim if @has_line(at, line) and @reaches_end(line, seen, avoided) {
    @reaches_step(at, seen, avoided)
  }

  decreases max(at, 0)

  if line.size > 0 and @steps.get(at)?.source is some(source) and 0 <= source < at {
    @step_has_ways_of_line(source, line, seen, avoided)
    @step_has_ways_of_line(source, line[..line.size - 1], seen, avoided)
  }
}
