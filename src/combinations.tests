import ./cars { black, car, coupe, navy, painted }

fn gathered(picks: [(Text, Int)]) -> List<Piece> {
  sources = Map.of_pairs([(1, car([1], [2], [3])), (2, car([4], [5], []))])
  gather(coupe, sources, picks.map(((position, proposal_id)) => Pick { position, proposal_id }))
}

test "each piece comes from the proposal that was picked, even an incomplete one" {
  pieces = gathered([("roof", 2), ("front", 1), ("seats", 1)])
  expect combine(pieces, [], []).map(draft => draft.revision) == [5, 1, 3]
}

test "picks that don't make exactly one car are refused" {
  expect gathered([]) fails Refusal { reason: :missing_part, names: ["front", "roof", "seats"], .. }
  expect gathered([("front", 1), ("roof", 1)]) fails Refusal { names: ["seats"], .. }
  expect gathered([("front", 1), ("roof", 1), ("seats", 2)]) fails Refusal {
    reason: :empty_position,
    ..,
  }

  expect gathered([("front", 1), ("roof", 1), ("seats", 1), ("roof", 2)]) fails Refusal {
    reason: :repeated_position,
    ..,
  }

  expect gathered([("front", 1), ("roof", 1), ("seats", 1), ("boot", 1)]) fails Refusal {
    reason: :unknown_position,
    ..,
  }
}

test "choices are carried out together, so two names can trade places" {
  pieces = [
    Piece { position: "front", source_id: 1, part: painted(1, "midnight", navy) },
    Piece { position: "roof", source_id: 2, part: painted(2, "midnight", black) },
    Piece { position: "seats", source_id: 2, part: painted(3, "ink", navy) },
  ]

  to_ink = Choice { proposal_id: 2, name: "midnight", action: :rename_to("ink") }
  to_midnight = Choice { proposal_id: 2, name: "ink", action: :rename_to("midnight") }
  expect combine(pieces, [to_ink], []) fails Refusal { reason: :finish_clash, names: ["ink"], .. }
  expect combine(pieces, [to_ink, to_midnight], [])
      .map(draft => draft.design.surfaces[0].finish_name)
    == ["midnight", "ink", "midnight"]
}

test "a clash is refused until the director has settled it" {
  pieces = [
    Piece { position: "front", source_id: 1, part: painted(1, "midnight", navy) },
    Piece { position: "roof", source_id: 2, part: painted(2, "midnight", black) },
  ]

  expect combine(pieces, [], []) fails Refusal { reason: :finish_clash, names: ["midnight"], .. }
  drafts = combine(pieces, [Choice { proposal_id: 2, name: "midnight", action: :use_from(1) }], [])
  expect drafts[1].revision is none and drafts[1].earlier == [2] and drafts[1].designers == [2]
}
