import ./cars { car, coupe, front, front_roof, roof, roof_seats, seats }

fn approval(about: [Pin], depends_on: [Pin] = []) -> Approval {
  Approval { id: 1, engineer_id: 5, proposal_id: 1, about, depends_on }
}

test "a join is approved only for the two revisions that were approved together" {
  given = [approval([front(1), roof(2)]), approval([front(4), roof(5)])]
  expect unchecked_joins(given, coupe, car([1], [2], [3])) == [roof_seats]
  expect unchecked_joins(given, coupe, car([1], [5], [3])) == [front_roof, roof_seats]
  expect unchecked_joins(given, coupe, car([1], [2, 6], [3])) == [front_roof, roof_seats]
  expect unchecked_joins([], coupe, car([1], [], [3])).is_empty()
}

test "approving both parts doesn't approve their join, nor the other way around" {
  given = [approval([front(1)]), approval([roof(2)], [front(1)]), approval([roof(2), seats(3)])]
  expect unchecked_joins(given, coupe, car([1], [2], [3])) == [front_roof]
  expect unchecked_parts(given, car([1], [2], [3])) == ["seats"]
}

test "an approval ends when a part that it depends on changes, or when it's withdrawn" {
  headroom = approval([seats(3)], depends_on: [roof(2)])
  expect headroom.stands_in(car([9], [2], [3]))
  expect not headroom.stands_in(car([1], [2, 6], [3])) and not headroom.stands_in(car([1], [], [3]))
  expect not Approval { ..headroom, is_withdrawn: true }.stands_in(car([1], [2], [3]))
}
