import error
import json
import ./cars { black, car, coupe, navy, painted }

fn gathered(picks: [(Text, Int)]) -> List<Piece> {
  sources = Map.of_pairs([(1, car([1], [2], [3])), (2, car([4], [5], []))])
  gather(coupe, sources, picks.map(((position, proposal_id)) => Pick { position, proposal_id }))
}

test "each piece comes from the proposal that was picked, even an incomplete one" {
  pieces = gathered([("roof", 2), ("front", 1), ("seats", 1)])
  expect combine(pieces, [], []).map(draft => draft.revision) == [5, 1, 3]
}

test "picks that don't make exactly one car are refused" {
  expect gathered([]) fails Refusal { reason: :missing_part, names: ["front", "roof", "seats"], .. }
  expect gathered([("front", 1), ("roof", 1)]) fails Refusal { names: ["seats"], .. }
  expect gathered([("front", 1), ("roof", 1), ("seats", 2)]) fails Refusal {
    reason: :empty_position,
    ..,
  }

  expect gathered([("front", 1), ("roof", 1), ("seats", 1), ("roof", 2)]) fails Refusal {
    reason: :repeated_position,
    ..,
  }

  expect gathered([("front", 1), ("roof", 1), ("seats", 1), ("boot", 1)]) fails Refusal {
    reason: :unknown_position,
    ..,
  }
}

test "choices are carried out together, so two names can trade places" {
  pieces = [
    Piece { position: "front", source_id: 1, part: painted(1, "midnight", navy) },
    Piece { position: "roof", source_id: 2, part: painted(2, "midnight", black) },
    Piece { position: "seats", source_id: 2, part: painted(3, "ink", navy) },
  ]

  to_ink = Choice { proposal_id: 2, name: "midnight", action: :rename_to("ink") }
  to_midnight = Choice { proposal_id: 2, name: "ink", action: :rename_to("midnight") }
  expect combine(pieces, [to_ink], []) fails Refusal { reason: :finish_clash, names: ["ink"], .. }
  expect combine(pieces, [to_ink, to_midnight], [])
      .map(draft => draft.design.surfaces[0].finish_name)
    == ["midnight", "ink", "midnight"]
}

test "a clash is refused until the director has settled it" {
  pieces = [
    Piece { position: "front", source_id: 1, part: painted(1, "midnight", navy) },
    Piece { position: "roof", source_id: 2, part: painted(2, "midnight", black) },
  ]

  expect combine(pieces, [], []) fails Refusal { reason: :finish_clash, names: ["midnight"], .. }
  drafts = combine(pieces, [Choice { proposal_id: 2, name: "midnight", action: :use_from(1) }], [])
  expect drafts[1].revision is none and drafts[1].earlier == [2] and drafts[1].designers == [2]
}

// ## What a refusal tells the director

// An older build could save both of the first two in one proposal.
table Spelling | saved: Str {
  plain        | "deep blue"
  spaced       | "deep  blue"
  other        | "ink"
}

type Source = Int where 1 <= it <= 2
type Picked = List<(Source, Spelling, Bool)> where it.size <= 4
type Wish = rename(Source, Spelling, Spelling) | borrow(Source, Spelling, Source)
type Wishes = List<Wish> where it.size <= 2

fn Spelling.name_now(self) -> Text { finishes.canonical_name(@saved) }

fn Wish.choice(self) -> Choice {
  match self {
    :rename(id, name, new) => Choice {
      proposal_id: id,
      name: name.name_now(),
      action: :rename_to(new.name_now()),
    }
    :borrow(id, name, lender) => Choice {
      proposal_id: id,
      name: name.name_now(),
      action: :use_from(lender),
    }
  }
}

fn failure_of(pieces: [Piece], choices: [Choice]) -> error.Error? {
  _ = combine(pieces, choices, []) catch Refusal(refusal) { return refusal.error() }
  none
}

test "a refusal's advice is true, whatever was picked and chosen" (picked: Picked, wishes: Wishes) {
  pieces = List.filled_by(picked.size, at => {
    (source_id, name, is_navy) = picked[at]
    part = painted(at + 1, name.saved, if is_navy { navy } else { black })
    Piece { position: "{at}", source_id, part }
  })

  choices = wishes.map(wish => wish.choice())
  failure = failure_of(pieces, choices) else return
  message = "{failure.public_message()}"
  offered = Set.of(picked.map(((id, name, _)) => (Int(id), name.name_now())))
  if failure.client_code() == "finish_clash" {
    // If any choices can settle a clash, then giving each finish a name of its own does.
    apart = offered.map(((proposal_id, name)) => {
      Choice { proposal_id, name, action: :rename_to("{name} {proposal_id}") }
    })

    can_settle = failure_of(pieces, apart) is none
    expect message.contains("rename or replace one") == can_settle
    expect message.contains("a designer's new version") == not can_settle
  } else if failure.client_code() == "unused_finish" {
    details = json.parse(failure.attachments()[0].1)
    (id, name) = (details.at("proposal_id").int(), details.at("names").item(0).text())
    expect not offered.has((id, name))
    expect choices.any(choice => {
      choice.name == name
        and if message.contains("lender") {
          choice.action == :use_from(id)
        } else {
          choice.proposal_id == id
        }
    })
  }
}
