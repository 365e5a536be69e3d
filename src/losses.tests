import ./cars { car, front, roof, seats }

fn rivals() -> Map<Int, Car> {
  Map.of_pairs([(1, car([1], [2], [3])), (2, car([4], [5], [6]))])
}

// The first rival's front with the second's roof, which was recolored, and no seats.
fn mixed() -> Car {
  var made = car([1], [5, 7], [])
  made["front"].source_id = 1
  made["roof"].source_id = 2
  made
}

fn causes(losses: [Loss]) -> List<Text> {
  losses.map(loss => "{loss.id}: {loss.changed.join(" ")}")
}

test "an approval is listed if it stood where a part came from, with every part that ended it" {
  kept = Approval { id: 1, engineer_id: 5, proposal_id: 1, about: [front(1)], depends_on: [] }
  given = [
    kept,
    Approval { ..kept, id: 2, about: [front(1), roof(2)] },
    Approval { ..kept, id: 3, about: [roof(5)], depends_on: [front(4), seats(6)] },
    Approval { ..kept, id: 4, about: [roof(5)], is_withdrawn: true },
    // This roof stayed behind.
    Approval { ..kept, id: 5, about: [roof(2)], depends_on: [front(1)] },
  ]

  expect causes(of_approvals(given, mixed(), rivals())) == ["2: roof", "3: roof front seats"]
}

test "a comment is listed if it was open where a part came from, and lost its other side" {
  kept = Comment {
    id: 1,
    author_id: 5,
    proposal_id: 2,
    about: [roof(5)],
    text: "",
    resolutions: [],
  }

  on_join = [roof(5), seats(6)]
  made = [
    kept,
    Comment { ..kept, id: 2, about: [front(4), roof(5)] },
    Comment { ..kept, id: 3, about: on_join },
    Comment { ..kept, id: 4, about: on_join, resolutions: [on_join] },
    Comment { ..kept, id: 5, resolutions: [[roof(7)]] },
    Comment { ..kept, id: 6, about: [front(4)] },
  ]

  expect causes(of_comments(made, mixed(), rivals(), Lineages())) == ["2: front", "3: seats"]
}
