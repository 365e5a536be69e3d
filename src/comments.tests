import ./cars { car, front, roof }

fn comment(about: [Pin], resolutions: [List<Pin>] = []) -> Comment {
  Comment { id: 1, author_id: 5, proposal_id: 1, about, text: "Too low.", resolutions }
}

// The car's parts have no ways but their own.
fn Comment.is_open_alone(self, in_car: Car) -> Bool { @is_open_in(in_car, Lineages()) }

test "a comment follows its part's later revisions, and no other part" {
  on_roof = comment([roof(4)])
  expect on_roof.is_open_alone(car([1], [2, 4], [3]))
    and on_roof.is_open_alone(car([9], [2, 4, 5], []))
  for revisions in [List<Int>(), [2], [2, 6], [7]] {
    expect not on_roof.is_open_alone(car([1], revisions, [3]))
  }
}

test "a comment on a join needs both of its sides" {
  on_join = comment([front(1), roof(2)])
  expect on_join.is_open_alone(car([1, 5], [2], [3]))
    and not on_join.is_open_alone(car([7], [2], [3]))
}

test "a resolution covers the revisions from then on, and not those before or beside them" {
  fixed = comment([front(1), roof(2)], [[front(1), roof(4)]])
  expect not fixed.is_open_alone(car([1], [2, 4], [3]))
  expect not fixed.is_open_alone(car([1, 8], [2, 4, 5], [3]))
  expect fixed.is_open_alone(car([1], [2], [3])) and fixed.is_open_alone(car([1], [2, 6], [3]))
}

test "a resolution doesn't count once the part has gone back to what the comment is about" {
  fixed = comment([front(1), roof(4)], [[front(1), roof(5)]])
  expect not fixed.is_open_alone(car([1], [2, 4, 5], [3]))
  expect fixed.is_open_alone(car([1], [2, 4, 5, 4], [3]))
  expect fixed.is_open_alone(car([1], [2, 4, 5, 4, 6], [3]))
  expect not fixed.is_open_alone(car([1], [2, 4, 5, 4, 5, 6], [3]))
}

test "a comment that's resolved by going back stays open in the car that it was made on" {
  fixed = comment([roof(5)], [[roof(4)]])
  expect not fixed.is_open_alone(car([1], [2, 4, 5, 4], [3]))
  expect fixed.is_open_alone(car([1], [2, 4, 5], [3]))
}

test "a comment that's resolved with no change stays resolved, wherever the part goes" {
  accepted = comment([roof(4)], [[roof(4)]])
  ways: List<List<Int>> = [[2, 4], [2, 4, 5], [2, 4, 5, 4], [2, 4, 5, 4, 6]]
  for revisions in ways { expect not accepted.is_open_alone(car([1], revisions, [3])) }
}

// ## Several ways

// Each of a position's parts is made from an older one. It has a new revision, or else that of
// another older one, which makes it a plain pick or a repeated repaint.
type Growth = List<(u8, u8?)> where it.size <= 8
type Fixes = List<(u8, u8)> where it.size <= 6

// Every way to each part, written out, beginning with the part's own.
type Grown { lineage: Lineage, ways: List<List<List<Int>>> }

fn Grown.revision(self, choice: u8) -> Int { @revision_at(Int(choice) % @ways.size) }
fn Grown.revision_at(self, at: Int) -> Int { @ways[at][0].last() else panic("it has one") }

fn grown(original: Int, growth: [(u8, u8?)]) -> Grown {
  var made = Grown { lineage: Lineage(), ways: [[[original]]] }
  _ = made.lineage.add(original, none)
  for (picked, like) in growth {
    source = Int(picked) % made.ways.size
    revision = like.map(other => made.revision(other)) else original + made.ways.size
    var ways = copy made.ways[source]
    if revision != made.revision_at(source) {
      for edit way in ways { way.push(revision) }
      if made.ways.first_where(older => older[0].last() == revision) is some(first) {
        ways.extend(first)
      }
    }

    made.ways.push(ways)
    _ = made.lineage.add(revision, source)
  }

  made
}

test "a comment is open just if it's open by some way to each side" (
  fronts: Growth,
  roofs: Growth,
  fixes: Fixes,
  seen: (u8, u8),
) {
  (one, other) = (grown(100, fronts), grown(200, roofs))
  lineages = Map.of_pairs([(Text("front"), one.lineage), (Text("roof"), other.lineage)])
  about = [front(one.revision(seen.0 % 3)), roof(other.revision(seen.1 % 3))]
  resolutions: List<List<Pin>> =
    fixes.map(((a, b)) => [front(one.revision(a)), roof(other.revision(b))])

  for each in [
    comment(about, resolutions),
    comment(about[1..], resolutions.map(r => copy r[1..])),
  ] {
    for to_front in one.ways {
      for to_roof in other.ways {
        expect each.is_open_in(car(to_front[0], to_roof[0], []), lineages)
          == to_front.any(a => to_roof.any(b => each.is_open_alone(car(a, b, []))))
      }
    }
  }
}

// Revision 3n is reached from 3n - 3 through either 3n - 2 or 3n - 1. Returns the lineage, and the
// own way of its last part.
fn ladder(original: Int, rungs: Int) -> (Lineage, List<Int>) {
  var lineage = Lineage(), own_way: List<Int> = [original]
  var last = lineage.add(original, none)
  for top in original + 3..=original + 3 * rungs by 3 {
    (left, right) = (lineage.add(top - 2, last), lineage.add(top - 1, last))
    _ = lineage.add(top, left)
    last = lineage.add(top, right)
    own_way.extend([top - 1, top])
  }

  (lineage, own_way)
}

test "a join with 2^200 ways to each side, and a resolution on every branch, is decided" {
  ((fronts, to_front), (roofs, to_roof)) = (ladder(1000, 200), ladder(2000, 200))
  lineages = Map.of_pairs([(Text("front"), fronts), (Text("roof"), roofs)])
  var resolutions = List<List<Pin>>()
  for n in 1..600 {
    if n % 3 != 0 { resolutions.push([front(1000 + n), roof(2000 + n)]) }
  }

  // It's open while the two sides can keep to opposite branches.
  (crossed, crossed_back) = ([front(1598), roof(2599)], [front(1599), roof(2598)])
  cases: List<(List<List<Pin>>, Bool)> = [
    ([], true),
    ([crossed], true),
    ([crossed, crossed_back], false),
    ([[front(1600), roof(2600)]], false),
  ]

  for (more, is_open) in cases {
    on_join = comment([front(1000), roof(2000)], resolutions + more)
    expect on_join.is_open_in(car(to_front, to_roof, []), lineages) == is_open
  }
}
