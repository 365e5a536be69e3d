// Reconciles the named finishes of pieces that come from different proposals. Nothing is settled by
// default: a name that has two finishes stays a clash until the director renames or replaces one.
import json { Json }
import ./finishes { Finish, FinishUse, canonical_name }
import ./parts { Car, Design, Draft, Piece, Surface }
import ./refusals { Reason, Refusal }

// `use_from` takes the finish that has the same name in another proposal, which is its lender.
pub type Action = rename_to(Text) | use_from(Int)

// What the director wants done with the finish that the proposal `proposal_id` calls `name`.
// In this module a `name` is canonical, and a surface's `finish_name` may not be.
pub data Choice { proposal_id: Int, name: Text, action: Action }
pub Choice is Json { is_saved = true }

// A finish that a lender was saved with, on any of its parts.
pub data SavedFinish { proposal_id: Int, name: Text, finish: Finish }

// Some piece from that proposal has this finish under this name.
pub spec fn is_offered(pieces: [Piece], source_id: Int, name: Text, finish: Finish) -> Bool {
  any piece in pieces {
    piece.source_id == source_id and any surface in piece.part.design.surfaces {
      canonical_name(surface.finish_name) == name and surface.finish == finish
    }
  }
}

// Some piece from that proposal has a finish with this name.
pub spec fn is_used(pieces: [Piece], source_id: Int, name: Text) -> Bool {
  any piece in pieces {
    piece.source_id == source_id
      and any surface in piece.part.design.surfaces { canonical_name(surface.finish_name) == name }
  }
}

// The finishes that the pieces have, by their proposal's id and their name. Converting a name is
// too slow to repeat for each choice.
pub type Offers { finishes: Map<(Int, Text), Finish>, pub readonly pieces: ProofOnly<List<Piece>> }
  claim every key, finish in @finishes { is_offered(@pieces, key.0, key.1, finish) }
  claim every piece in @pieces {
    every surface in piece.part.design.surfaces {
      @finishes.has((piece.source_id, canonical_name(surface.finish_name)))
    }
  }

// A choice can't tell apart two finishes that one proposal has under one name, so they're refused.
pub fn offers_of(pieces: [Piece]) -> Offers {
  claim succeeds == has_sound_sources(pieces)
  claim if succeeds {
    identical(result.pieces, pieces)
  } else {
    fails Refusal { reason: :saved_clash, .. }
  }

  listed = pieces.flat_map(piece => piece.part.design.surfaces.map(surface => {
    ((piece.source_id, canonical_name(surface.finish_name)), surface.finish)
  }))

  finishes = Map.of_pairs(listed)
  for ((source_id, name), finish) in listed {
    if finishes[(source_id, name)] != finish {
      own = pieces.filter(piece => piece.source_id == source_id)
      uses = own.flat_map(piece => uses_in(piece.part.design, source_id, piece.position))
      fail refusal_of(:saved_clash, clashing(uses))
    }
  }

  Offers { finishes, pieces: proof_only(pieces) }
}

fn offered_finish(offers: Offers, source_id: Int, name: Text) -> Finish? {
  claim (result is not none) == is_used(offers.pieces, source_id, name)
  claim if result is some(finish) { is_offered(offers.pieces, source_id, name, finish) }

  offers.finishes.get((source_id, name))
}

// This is the finish that `use_from` means: the one that the lender's pieces have under the name,
// or if they have none, the only one that it was saved with.
pub spec fn is_meant(
  pieces: [Piece],
  saved: [SavedFinish],
  lender_id: Int,
  name: Text,
  finish: Finish,
) -> Bool {
  if is_used(pieces, lender_id, name) { return is_offered(pieces, lender_id, name, finish) }
  (any each in saved { each.proposal_id == lender_id and each.name == name })
    and every each in saved {
      if each.proposal_id == lender_id and each.name == name { each.finish == finish }
    }
}

spec fn can_lend(pieces: [Piece], saved: [SavedFinish], lender_id: Int, name: Text) -> Bool {
  is_used(pieces, lender_id, name)
    or any each in saved { is_meant(pieces, saved, lender_id, name, each.finish) }
}

fn lent_finish(offers: Offers, saved: [SavedFinish], lender_id: Int, name: Text) -> Finish {
  claim succeeds == can_lend(offers.pieces, saved, lender_id, name)
  claim if succeeds { is_meant(offers.pieces, saved, lender_id, name, result) }

  if offered_finish(offers, lender_id, name) is some(picked) { return picked }
  named = saved.filter(each => each.proposal_id == lender_id and each.name == name)
  first = named.first()
    else fail Refusal { reason: :finish_not_lent, names: [name], proposal_id: lender_id }
  if named.any(other => other.finish != first.finish) {
    fail Refusal { reason: :saved_clash, names: [name], proposal_id: lender_id }
  }

  first.finish
}

// Each choice is about a finish that the pieces have, and is the only one about it.
pub spec fn are_about_pieces(choices: [Choice], pieces: [Piece]) -> Bool {
  every at, choice in choices {
    is_used(pieces, choice.proposal_id, choice.name) and every earlier in 0..at {
      choices[earlier].proposal_id != choice.proposal_id or choices[earlier].name != choice.name
    }
  }
}

// Each replacement means exactly one finish.
pub spec fn have_replacements(choices: [Choice], pieces: [Piece], saved: [SavedFinish]) -> Bool {
  every choice in choices {
    if choice.action is :use_from(other_id) { can_lend(pieces, saved, other_id, choice.name) }
  }
}

pub fn validate(choices: [Choice], offers: Offers) {
  claim succeeds == are_about_pieces(choices, offers.pieces)

  var seen = Set<(Int, Text)>()
  for choice in choices {
    if offered_finish(offers, choice.proposal_id, choice.name) is none {
      fail Refusal { reason: :unused_finish, names: [choice.name], proposal_id: choice.proposal_id }
    }

    if not seen.add((choice.proposal_id, choice.name)) {
      fail Refusal { reason: :repeated_finish, names: [choice.name] }
    }
  }
}

// `after` is `before` with the director's choice about its finish carried out, if there was one.
pub spec fn is_as_chosen(
  before: Surface,
  after: Surface,
  source_id: Int,
  choices: [Choice],
  pieces: [Piece],
  saved: [SavedFinish],
) -> Bool {
  about_it = choices.filter(
    choice => choice.proposal_id == source_id and choice.name == canonical_name(before.finish_name)
  )
  choice = about_it.first() else return after == before
  match choice.action {
    :rename_to(name) => after == Surface { ..before, finish_name: name }
    :use_from(other_id) => after == Surface { ..before, finish: after.finish }
      and is_meant(pieces, saved, other_id, choice.name, after.finish)
  }
}

fn reconciled_surface(
  surface: Surface,
  source_id: Int,
  choices: [Choice],
  offers: Offers,
  saved: [SavedFinish],
) -> Surface {
  claim if succeeds {
    is_as_chosen(surface, result, source_id, choices, offers.pieces, saved)
  }

  claim if have_replacements(choices, offers.pieces, saved) { succeeds }
  claim if choices.is_empty() { succeeds and result == surface }

  name = canonical_name(surface.finish_name)
  choice = choices.first_where(each => each.proposal_id == source_id and each.name == name)
    else return surface

  match choice.action {
    :rename_to(new_name) => Surface { ..surface, finish_name: new_name }
    :use_from(other_id) => Surface { ..surface, finish: lent_finish(offers, saved, other_id, name) }
  }
}

// `design` is the piece's own, apart from what the director chose for its finishes.
pub spec fn is_reconciled(
  design: Design,
  piece: Piece,
  choices: [Choice],
  pieces: [Piece],
  saved: [SavedFinish],
) -> Bool {
  before = piece.part.design
  design.name == before.name
    and design.model == before.model
    and design.surfaces.size == before.surfaces.size
    and every at in 0..before.surfaces.size {
      is_as_chosen(
        before.surfaces[at],
        design.surfaces[at],
        piece.source_id,
        choices,
        pieces,
        saved,
      )
    }
}

pub fn reconciled(piece: Piece, choices: [Choice], offers: Offers, saved: [SavedFinish]) -> Design {
  claim if succeeds { is_reconciled(result, piece, choices, offers.pieces, saved) }
  claim if have_replacements(choices, offers.pieces, saved) { succeeds }
  claim if choices.is_empty() { succeeds and result == piece.part.design }

  design = piece.part.design
  surfaces = design.surfaces.map(
    surface => reconciled_surface(surface, piece.source_id, choices, offers, saved)
  )
  Design { ..design, surfaces }
}

pub spec fn agree_on_names(one: Design, other: Design) -> Bool {
  every a in one.surfaces {
    every b in other.surfaces {
      if canonical_name(a.finish_name) == canonical_name(b.finish_name) { a.finish == b.finish }
    }
  }
}

// Once the choices are carried out, no name has two finishes.
pub spec fn settle_every_clash(choices: [Choice], pieces: [Piece], saved: [SavedFinish]) -> Bool {
  every one in pieces {
    every other in pieces {
      every a: Design {
        every b: Design {
          if is_reconciled(a, one, choices, pieces, saved)
              and is_reconciled(b, other, choices, pieces, saved) {
            agree_on_names(a, b)
          }
        }
      }
    }
  }
}

// No proposal's pieces have two finishes under one name. An older build could save such a pair.
pub spec fn has_sound_sources(pieces: [Piece]) -> Bool {
  every one in pieces {
    every other in pieces {
      if one.source_id == other.source_id { agree_on_names(one.part.design, other.part.design) }
    }
  }
}

// ## Clashes

// Returns each use of a name that has more than one finish.
pub fn clashes(drafts: [Draft]) -> List<FinishUse> {
  claim result.is_empty() == every one in drafts {
    every other in drafts { agree_on_names(one.design, other.design) }
  }

  clashing(drafts.flat_map(draft => uses_in(draft.design, draft.source_id, draft.position)))
}

fn uses_in(design: Design, proposal_id: Int?, position: Text) -> List<FinishUse> {
  design.surfaces.map(surface => FinishUse {
    name: surface.finish_name,
    proposal_id,
    position,
    surface: surface.name,
    color: surface.finish.color,
    texture: surface.finish.texture,
  })
}

// Keeps the uses whose name has another finish among these.
fn clashing(uses: [FinishUse]) -> List<FinishUse> {
  claim result.is_empty() == every one in uses {
    every other in uses {
      if canonical_name(one.name) == canonical_name(other.name) { one.has_same_finish(other) }
    }
  }

  // Converting a name is too slow to repeat for each pair.
  names = uses.map(use => canonical_name(use.name))
  var found = List<FinishUse>()
  for at, use in uses {
    invariant found.is_empty() == every done in 0..at {
      every n, other in uses {
        if names[n] == names[done] { other.has_same_finish(uses[done]) }
      }
    }

    is_disputed = any n, other in uses { names[n] == names[at] and not other.has_same_finish(use) }
    if is_disputed { found.push(use) }
  }

  found
}

pub fn refusal_of(reason: Reason, take uses: List<FinishUse>) -> Refusal {
  var names = uses.map(use => use.name).sorted()
  names.dedup()
  Refusal { reason, names, clashes: uses }
}

// Says where this saved car uses the different finishes that it has under the name.
pub fn refusal_of_lender(lender_id: Int, car: Car, name: Text) -> Refusal {
  uses =
    car.keys().sorted().flat_map(position => uses_in(car[position].design, lender_id, position))
  refusal_of(:saved_clash, clashing(uses.filter(use => canonical_name(use.name) == name)))
}
