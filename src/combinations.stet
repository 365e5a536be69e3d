// Assembles a new car from the parts that a director picked.
import json { Json }
import ./finishes
import ./layouts { Layout }
import ./palettes { Choice, SavedFinish }
import ./parts { Car, Draft, Piece }
import ./refusals { Refusal }

// Asks for the part that the proposal `proposal_id` has in this position.
pub data Pick is Json { position: Text, proposal_id: Int }

// The proposal that a combination starts from.
pub data Base { id: Int, car: Car }

// Returns the picks, and then one for each of the base's parts that isn't replaced or left out.
// From here on, nothing can tell those from the ones that were picked by hand.
pub fn all_picks(layout: Layout, base: Base?, picks: [Pick], leave_out: [Text]) -> List<Pick> {
  spec named = picks.map(pick => pick.position) + leave_out
  claim succeeds == layout.lists_once(named)
  claim if succeeds {
    every pick: Pick {
      result.has(pick)
        == (picks.has(pick)
          or (base is some(start)
            and pick.proposal_id == start.id
            and start.car.has(pick.position)
            and layout.has(pick.position)
            and not named.has(pick.position)))
    }
  }

  claim if succeeds and base is none { result == picks }

  // The harm: a part that the director left out is in the car after all.
  claim if succeeds {
    every pick in result { not leave_out.has(pick.position) }
  }

  positions = picks.map(pick => pick.position) + leave_out
  layout.validate_positions(positions)
  start = base else return picks
  kept = (layout.required + layout.optional).filter(
    position => start.car.has(position) and not positions.has(position)
  )

  picks + kept.map(position => Pick { position, proposal_id: start.id })
}

// `sources` has the cars of the proposals that the picks name, by their ids.
pub fn gather(layout: Layout, sources: Map<Int, Car>, picks: [Pick]) -> List<Piece> {
  // Each piece is the one that was picked, and each required position has exactly one.
  claim if succeeds {
    result.size == picks.size and every at, pick in picks {
      result[at].position == pick.position
        and result[at].source_id == pick.proposal_id
        and sources.get(pick.proposal_id)?.get(pick.position) == result[at].part
    }
  }

  claim succeeds
    == (fills(layout, picks) and every pick in picks {
      sources.get(pick.proposal_id) is some(car) and car.has(pick.position)
    })

  positions = picks.map(pick => pick.position)
  layout.validate_positions(positions)
  missing = layout.missing_from(positions)
  if not missing.is_empty() { fail Refusal { reason: :missing_part, names: missing } }

  picks.map(pick => {
    part = sources.get(pick.proposal_id)?.get(pick.position)
      else fail Refusal { reason: :empty_position, names: [pick.position] }

    Piece { position: pick.position, source_id: pick.proposal_id, part }
  })
}

// The picks have every required position, none twice, and none that the layout lacks.
spec fn fills(layout: Layout, picks: [Pick]) -> Bool {
  (every position in layout.required {
    any pick in picks { pick.position == position }
  })
    and every at, pick in picks {
      (layout.required.has(pick.position) or layout.optional.has(pick.position))
        and every earlier in 0..at { picks[earlier].position != pick.position }
    }
}

// Returns a draft for each piece, with the director's choices about finishes carried out. `saved`
// has what their lenders were saved with, under the names that are asked for.
pub fn combine(pieces: [Piece], choices: [Choice], saved: [SavedFinish]) -> List<Draft> {
  claim if succeeds {
    result.size == pieces.size and every at, piece in pieces {
      result[at].position == piece.position
        and result[at].source_id == piece.source_id
        and palettes.is_reconciled(result[at].design, piece, choices, pieces, saved)
    }
  }

  // No name stands for two finishes, however it was spelled when each was saved.
  claim if succeeds {
    every one in result {
      every other in result { palettes.agree_on_names(one.design, other.design) }
    }
  }

  // The harm: a part looks different, but keeps the revision that its approvals are tied to.
  claim if succeeds {
    every at, piece in pieces {
      if parts.is_unchanged(piece.part.design, result[at].design) {
        result[at].revision == piece.part.revision and result[at].earlier == piece.part.earlier
      } else {
        result[at].revision is none
          and result[at].earlier == piece.part.earlier + [piece.part.revision]
      }
    }
  }

  // The harm: a surface gets another finish, though the director didn't ask to replace that one.
  claim if succeeds {
    every at, piece in pieces {
      every n, before in piece.part.design.surfaces {
        result[at].design.surfaces[n].finish == before.finish or any choice in choices {
          choice.proposal_id == piece.source_id
            and choice.name == finishes.canonical_name(before.finish_name)
            and choice.action is :use_from(_)
        }
      }
    }
  }

  // The credit stays with the designers, even for a part that the director recolored.
  claim if succeeds {
    every at, piece in pieces {
      every id: Int { result[at].designers.has(id) == piece.part.designers.has(id) }
    }
  }

  // Choices are accepted exactly when they're valid, and settle every clash. None can settle a
  // clash within one proposal.
  claim succeeds
    == (palettes.has_sound_sources(pieces)
      and palettes.are_about_pieces(choices, pieces)
      and palettes.have_replacements(choices, pieces, saved)
      and palettes.settle_every_clash(choices, pieces, saved))

  claim if not palettes.has_sound_sources(pieces) { fails Refusal { reason: :saved_clash, .. } }

  // The director is only asked to choose if there's a clash.
  claim if choices.is_empty() {
    succeeds == every one in pieces {
      every other in pieces { palettes.agree_on_names(one.part.design, other.part.design) }
    }
  }

  offers = palettes.offers_of(pieces)
  palettes.validate(choices, offers)
  var drafts = List<Draft>()
  for at, piece in pieces {
    invariant every n in 0..at {
      palettes.is_reconciled(drafts[n].design, pieces[n], choices, pieces, saved)
    }

    design = palettes.reconciled(piece, choices, offers, saved)
    drafts.push(piece.drafted_as(design))
  }

  // This step keeps the proof quick.
  prove palettes.have_replacements(choices, pieces, saved)
  clashes = palettes.clashes(drafts)
  if not clashes.is_empty() { fail palettes.refusal_of(:finish_clash, clashes) }

  drafts
}

// Returns the positions where the two cars don't have the same revision, sorted.
pub fn changed_positions(base: Car, car: Car) -> List<Text> {
  claim every position: Text {
    result.has(position) == (base.get(position)?.revision != car.get(position)?.revision)
  }

  claim every at in 1..result.size { result[at - 1] < result[at] }

  filled = Set.of(base.keys() + car.keys()).keys()
  filled.filter(position => base.get(position)?.revision != car.get(position)?.revision).sorted()
}
