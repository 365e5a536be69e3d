import ./cars { car, coupe, front, roof }

test "a subject is a part of the car, or two of its parts that are neighbors" {
  whole = car([1], [2], [3])
  expect subject(coupe, whole, ["roof"]) == [roof(2)]
  expect subject(coupe, whole, ["roof", "front"]) == [front(1), roof(2)]
  expect subject(coupe, whole, ["front", "seats"]) fails Refusal { reason: :not_neighbors, .. }
  expect subject(coupe, whole, ["roof", "spoiler"]) fails Refusal { reason: :empty_position, .. }
  expect subject(coupe, whole, ["roof", "roof"]) fails Refusal { reason: :repeated_position, .. }
  expect subject(coupe, whole, ["boot"]) fails Refusal { reason: :unknown_position, .. }
}

expect changed_in([front(1), roof(2)], car([1], [2, 4], [3])) == ["roof"]
