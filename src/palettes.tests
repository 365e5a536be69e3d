import ./cars { black, navy, painted }

fn piece(position: Text, source_id: Int, name: Text, finish: Finish) -> Piece {
  Piece { position, source_id, part: painted(source_id, name, finish) }
}

fn rivals() -> List<Piece> {
  [piece("front", 1, "midnight", navy), piece("roof", 2, "midnight", black)]
}

fn drafted(pieces: [Piece], choices: [Choice] = [], saved: [SavedFinish] = []) -> List<Draft> {
  offers = offers_of(pieces)
  validate(choices, offers)
  pieces.map(each => each.drafted_as(reconciled(each, choices, offers, saved)))
}

fn for_roof(action: Action) -> Choice { Choice { proposal_id: 2, name: "midnight", action } }

test "only a name with two different finishes is a clash" {
  expect clashes(drafted(rivals())).map(use => (use.position, use.color))
    == [("front", navy.color), ("roof", black.color)]

  front = rivals()[0]
  expect clashes(drafted([front, piece("roof", 2, "midnight", navy)])).is_empty()
  expect clashes(drafted([front, piece("roof", 2, "ink", navy)])).is_empty()

  matte = Finish { ..navy, texture: "matte" }
  expect clashes(drafted([front, piece("roof", 2, "midnight", matte)])).size == 2
}

test "renaming one keeps both finishes, and replacing one revises its part" {
  renamed = drafted(rivals(), [for_roof(:rename_to("ink"))])
  expect clashes(renamed).is_empty() and renamed[1].design == painted(2, "ink", black).design
  expect renamed[1].revision == 2

  replaced = drafted(rivals(), [for_roof(:use_from(1))])
  expect clashes(replaced).is_empty() and replaced[1].design == painted(2, "midnight", navy).design
  expect replaced[0].revision == 1 and replaced[1].revision is none
}

test "a choice that only moves the clash doesn't settle it" {
  with_seats = rivals() + [piece("seats", 3, "ink", navy)]
  expect clashes(drafted(with_seats, [for_roof(:rename_to("ink"))])).map(use => use.name)
    == ["ink", "ink"]

  swap = [for_roof(:use_from(1)), Choice { proposal_id: 1, name: "midnight", action: :use_from(2) }]
  expect clashes(drafted(rivals(), swap)).size == 2
}

test "a choice has to be the only one about a finish that the pieces have" {
  rename = for_roof(:rename_to("ink"))
  expect drafted(rivals(), [rename, for_roof(:use_from(1))]) fails Refusal {
    reason: :repeated_finish,
    ..,
  }

  for choice in [Choice { ..rename, name: "noon" }, Choice { ..rename, proposal_id: 3 }] {
    expect drafted(rivals(), [choice]) fails Refusal { reason: :unused_finish, .. }
  }

  expect drafted(rivals(), [for_roof(:use_from(3))]) fails Refusal { reason: :finish_not_lent, .. }
}

test "a lender's picked parts come first, and then the one finish that it was saved with" {
  matte = Finish { ..navy, texture: "matte" }
  lent = SavedFinish { proposal_id: 3, name: "midnight", finish: matte }
  others = [
    SavedFinish { ..lent, proposal_id: 1 },
    SavedFinish { ..lent, name: "ink", finish: navy },
  ]
  for (lender_id, finish) in [(1, navy), (3, matte)] {
    drafts = drafted(rivals(), [for_roof(:use_from(lender_id))], others + [lent, lent])
    expect drafts.map(draft => draft.design.surfaces[0].finish) == [navy, finish]
  }

  borrow = [for_roof(:use_from(3))]
  expect drafted(rivals(), borrow, others) fails Refusal { reason: :finish_not_lent, .. }
  expect drafted(rivals(), borrow, [lent, SavedFinish { ..lent, finish: navy }]) fails Refusal {
    reason: :saved_clash,
    names: ["midnight"],
    proposal_id: 3,
    ..,
  }
}

test "a lender's clash only concerns the name that's borrowed" {
  lent = SavedFinish { proposal_id: 3, name: "midnight", finish: navy }
  inks = [navy, black].map(finish => SavedFinish { ..lent, name: "ink", finish })
  expect clashes(drafted(rivals(), [for_roof(:use_from(3))], inks + [lent])).is_empty()

  car = Map.of_pairs([
    (Text("seats"), painted(1, "ink", navy)),
    (Text("roof"), painted(2, "deep  blue", black)),
    (Text("spoiler"), painted(3, "ink\u{ad}", black)),
    (Text("front"), painted(4, "deep blue", navy)),
  ])

  refusal = refusal_of_lender(3, car, "deep blue")
  expect refusal.clashes.map(use => use.position) == ["front", "roof"]
}
