import ./cars { car, front, roof }

fn comment(about: [Pin], resolutions: [List<Pin>] = []) -> Comment {
  Comment { id: 1, author_id: 5, proposal_id: 1, about, text: "Too low.", resolutions }
}

// The car's parts have no ways but their own.
fn Comment.is_open_alone(self, in_car: Car) -> Bool { @is_open_in(in_car, Lineages()) }

test "a comment follows its part's later revisions, and no other part" {
  on_roof = comment([roof(4)])
  expect on_roof.is_open_alone(car([1], [2, 4], [3]))
    and on_roof.is_open_alone(car([9], [2, 4, 5], []))
  for revisions in [List<Int>(), [2], [2, 6], [7]] {
    expect not on_roof.is_open_alone(car([1], revisions, [3]))
  }
}

test "a comment on a join needs both of its sides" {
  on_join = comment([front(1), roof(2)])
  expect on_join.is_open_alone(car([1, 5], [2], [3]))
    and not on_join.is_open_alone(car([7], [2], [3]))
}

test "a resolution covers the revisions from then on, and not those before or beside them" {
  fixed = comment([front(1), roof(2)], [[front(1), roof(4)]])
  expect not fixed.is_open_alone(car([1], [2, 4], [3]))
  expect not fixed.is_open_alone(car([1, 8], [2, 4, 5], [3]))
  expect fixed.is_open_alone(car([1], [2], [3])) and fixed.is_open_alone(car([1], [2, 6], [3]))
}

test "a resolution doesn't count once the part has gone back to what the comment is about" {
  fixed = comment([front(1), roof(4)], [[front(1), roof(5)]])
  expect not fixed.is_open_alone(car([1], [2, 4, 5], [3]))
  expect fixed.is_open_alone(car([1], [2, 4, 5, 4], [3]))
  expect fixed.is_open_alone(car([1], [2, 4, 5, 4, 6], [3]))
  expect not fixed.is_open_alone(car([1], [2, 4, 5, 4, 5, 6], [3]))
}

test "a comment that's resolved by going back stays open in the car that it was made on" {
  fixed = comment([roof(5)], [[roof(4)]])
  expect not fixed.is_open_alone(car([1], [2, 4, 5, 4], [3]))
  expect fixed.is_open_alone(car([1], [2, 4, 5], [3]))
}

test "a comment that's resolved with no change stays resolved, wherever the part goes" {
  accepted = comment([roof(4)], [[roof(4)]])
  lines: List<List<Int>> = [[2, 4], [2, 4, 5], [2, 4, 5, 4], [2, 4, 5, 4, 6]]
  for revisions in lines { expect not accepted.is_open_alone(car([1], revisions, [3])) }
}
