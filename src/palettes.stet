// Reconciles the named finishes of pieces that come from different proposals. Nothing is settled by
// default: a name that has two finishes stays a clash until the director renames or replaces one.
import json { Json }
import ./finishes { Finish, FinishUse }
import ./parts { Design, Draft, Piece, Surface }
import ./refusals { Refusal }

// `use_from` takes the finish that has the same name in another proposal's pieces.
pub type Action = rename_to(Text) | use_from(Int)

// What the director wants done with the finish that the proposal `proposal_id` calls `name`.
pub data Choice { proposal_id: Int, name: Text, action: Action }
pub Choice is Json { is_saved = true }

// Some piece from that proposal has this finish under this name.
pub spec fn is_offered(pieces: [Piece], source_id: Int, name: Text, finish: Finish) -> Bool {
  any piece in pieces {
    piece.source_id == source_id and any surface in piece.part.design.surfaces {
      surface.finish_name == name and surface.finish == finish
    }
  }
}

// Some piece from that proposal has a finish with this name.
pub spec fn is_used(pieces: [Piece], source_id: Int, name: Text) -> Bool {
  any piece in pieces {
    piece.source_id == source_id
      and any surface in piece.part.design.surfaces { surface.finish_name == name }
  }
}

fn offered_finish(pieces: [Piece], source_id: Int, name: Text) -> Finish {
  claim succeeds == is_used(pieces, source_id, name)
  claim if succeeds { is_offered(pieces, source_id, name, result) }

  for piece in pieces {
    if piece.source_id != source_id { continue }
    for surface in piece.part.design.surfaces {
      if surface.finish_name == name { return surface.finish }
    }
  }

  fail Refusal { reason: :unused_finish, names: [name] }
}

// Each choice is about a finish that the pieces have, and is the only one about it.
pub spec fn are_about_pieces(choices: [Choice], pieces: [Piece]) -> Bool {
  every at, choice in choices {
    is_used(pieces, choice.proposal_id, choice.name) and every earlier in 0..at {
      choices[earlier].proposal_id != choice.proposal_id or choices[earlier].name != choice.name
    }
  }
}

// Each replacement is a finish that the pieces have too.
pub spec fn have_replacements(choices: [Choice], pieces: [Piece]) -> Bool {
  every choice in choices {
    if choice.action is :use_from(other_id) { is_used(pieces, other_id, choice.name) }
  }
}

pub fn validate(choices: [Choice], pieces: [Piece]) {
  claim succeeds == are_about_pieces(choices, pieces)

  var seen = Set<(Int, Text)>()
  for choice in choices {
    _ = offered_finish(pieces, choice.proposal_id, choice.name)
    if not seen.add((choice.proposal_id, choice.name)) {
      fail Refusal { reason: :repeated_finish, names: [choice.name] }
    }
  }
}

// `after` is `before` with the director's choice about its finish carried out, if there was one.
pub spec fn is_as_chosen(
  before: Surface,
  after: Surface,
  source_id: Int,
  choices: [Choice],
  pieces: [Piece],
) -> Bool {
  about_it =
    choices.filter(choice => choice.proposal_id == source_id and choice.name == before.finish_name)
  choice = about_it.first() else return after == before
  match choice.action {
    :rename_to(name) => after == Surface { ..before, finish_name: name }
    :use_from(other_id) => after == Surface { ..before, finish: after.finish }
      and is_offered(pieces, other_id, before.finish_name, after.finish)
  }
}

fn reconciled_surface(
  surface: Surface,
  source_id: Int,
  choices: [Choice],
  pieces: [Piece],
) -> Surface {
  claim if succeeds { is_as_chosen(surface, result, source_id, choices, pieces) }
  claim if have_replacements(choices, pieces) { succeeds }
  claim if choices.is_empty() { succeeds and result == surface }

  choice = choices.first_where(
    each => each.proposal_id == source_id and each.name == surface.finish_name
  ) else return surface

  match choice.action {
    :rename_to(name) => Surface { ..surface, finish_name: name }
    :use_from(other_id) => Surface {
      ..surface,
      finish: offered_finish(pieces, other_id, choice.name),
    }
  }
}

// `design` is the piece's own, apart from what the director chose for its finishes.
pub spec fn is_reconciled(
  design: Design,
  piece: Piece,
  choices: [Choice],
  pieces: [Piece],
) -> Bool {
  before = piece.part.design
  design.name == before.name
    and design.model == before.model
    and design.surfaces.size == before.surfaces.size
    and every at in 0..before.surfaces.size {
      is_as_chosen(before.surfaces[at], design.surfaces[at], piece.source_id, choices, pieces)
    }
}

pub fn reconciled(piece: Piece, choices: [Choice], pieces: [Piece]) -> Design {
  claim if succeeds { is_reconciled(result, piece, choices, pieces) }
  claim if have_replacements(choices, pieces) { succeeds }
  claim if choices.is_empty() { succeeds and result == piece.part.design }

  design = piece.part.design
  surfaces =
    design.surfaces.map(surface => reconciled_surface(surface, piece.source_id, choices, pieces))
  Design { ..design, surfaces }
}

pub spec fn agree_on_names(one: Design, other: Design) -> Bool {
  every a in one.surfaces {
    every b in other.surfaces {
      if a.finish_name == b.finish_name { a.finish == b.finish }
    }
  }
}

// Once the choices are carried out, no name has two finishes.
pub spec fn settle_every_clash(choices: [Choice], pieces: [Piece]) -> Bool {
  every one in pieces {
    every other in pieces {
      every a: Design {
        every b: Design {
          if is_reconciled(a, one, choices, pieces) and is_reconciled(b, other, choices, pieces) {
            agree_on_names(a, b)
          }
        }
      }
    }
  }
}

// No proposal has two finishes under one name, which the database's keys see to.
pub spec fn has_sound_sources(pieces: [Piece]) -> Bool {
  every one in pieces {
    every other in pieces {
      if one.source_id == other.source_id { agree_on_names(one.part.design, other.part.design) }
    }
  }
}

// Returns each use of a name that has more than one finish.
pub fn clashes(drafts: [Draft]) -> List<FinishUse> {
  claim result.is_empty() == every one in drafts {
    every other in drafts { agree_on_names(one.design, other.design) }
  }

  drafts.flat_map(draft => {
    draft.design.surfaces.filter(surface => is_disputed(surface, drafts)).map(surface => FinishUse {
      name: surface.finish_name,
      proposal_id: draft.source_id,
      position: draft.position,
      surface: surface.name,
      color: surface.finish.color,
      texture: surface.finish.texture,
    })
  })
}

fn is_disputed(surface: Surface, drafts: [Draft]) -> Bool {
  drafts.any(draft => draft.design.surfaces.any(other => {
    other.finish_name == surface.finish_name and other.finish != surface.finish
  }))
}
