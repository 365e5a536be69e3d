// A proposal as a designer sends it, and the parts that it asks for.
import json { Json }
import ./finishes { Finish }
import ./layouts { Layout }
import ./names { Name, Position }
import ./parts { Car, Design, Draft, Piece, Surface }
import ./refusals { Refusal }

type Color = Text where is_color(it), "must be # and six hex digits"

fn is_color(text: Str) -> Bool {
  text.size == 7
    and text.bytes[0] == '#'
    and text.bytes[1..].all(byte => byte.to_digit(16) is not none)
}

type Model = Text
  where it.char_count() <= 500 and not names.is_blank(it),
    "must have 1 to 500 characters, and not be blank"

data NewFinish is Json { name: finishes.NewName, color: Color, texture: Name }
type NewFinishes = List<NewFinish> where it.size <= 1000

// `finish` is the name of one of the submission's finishes.
data NewSurface is Json { name: Name, material: Name, finish: Name }
type NewSurfaces = List<NewSurface> where 1 <= it.size <= 20

data NewPart is Json { position: Position, name: Name, model: Model, surfaces: NewSurfaces }
type NewParts = List<NewPart> where 1 <= it.size <= 50

pub type Submission { pub title: Name, pub based_on: Int?, finishes: NewFinishes, parts: NewParts }
pub Submission is Json

// ## What a submission asks for

spec fn is_listed(listed: [NewFinish], name: Text, finish: Finish) -> Bool {
  any each in listed {
    finishes.canonical_name(each.name) == name
      and finish.color == each.color.lower_ascii()
      and finish.texture == each.texture
  }
}

spec fn is_palette_of(palette: Map<Text, Finish>, listed: [NewFinish]) -> Bool {
  (every each in listed { palette.has(finishes.canonical_name(each.name)) })
    and every name, finish in palette { is_listed(listed, name, finish) }
}

// `surface` is the one that was sent, with the finish that's listed under the name that it gives.
spec fn is_surface_as_sent(surface: Surface, sent: NewSurface, listed: [NewFinish]) -> Bool {
  surface.name == sent.name
    and surface.material == sent.material
    and surface.finish_name == finishes.canonical_name(sent.finish)
    and is_listed(listed, surface.finish_name, surface.finish)
}

// `design` has what was sent and nothing else, with its surfaces in order of their names.
spec fn is_as_sent(design: Design, sent: NewPart, listed: [NewFinish]) -> Bool {
  design.name == sent.name
    and design.model == sent.model
    and design.surfaces.size == sent.surfaces.size
    and (every new in sent.surfaces {
      any surface in design.surfaces { is_surface_as_sent(surface, new, listed) }
    })
    and (every surface in design.surfaces {
      any new in sent.surfaces { is_surface_as_sent(surface, new, listed) }
    })
    and every at in 1..design.surfaces.size {
      design.surfaces[at - 1].name < design.surfaces[at].name
    }
}

spec fn has_distinct_names(listed: [NewFinish]) -> Bool {
  every at, each in listed {
    every earlier in 0..at {
      finishes.canonical_name(listed[earlier].name) != finishes.canonical_name(each.name)
    }
  }
}

// No two of the part's surfaces have one name, and each has a finish that's listed.
spec fn has_valid_surfaces(sent: NewPart, listed: [NewFinish]) -> Bool {
  every at, surface in sent.surfaces {
    (every earlier in 0..at { sent.surfaces[earlier].name != surface.name })
      and any each in listed {
        finishes.canonical_name(each.name) == finishes.canonical_name(surface.finish)
      }
  }
}

// ## Drafting it

// `base` has the parts of the proposal that this is based on. A part that's the same there keeps
// its revision.
pub fn Submission.drafts(self, layout: Layout, base: Car, designer: Int) -> List<Draft> {
  claim succeeds
    == (layout.lists_once(@parts.map(part => Text(part.position)))
      and has_distinct_names(@finishes)
      and every sent in @parts { has_valid_surfaces(sent, @finishes) })

  // There's a draft for each part that was sent.
  claim if succeeds {
    result.size == @parts.size and every at, sent in @parts {
      result[at].position == sent.position and is_as_sent(result[at].design, sent, @finishes)
    }
  }

  // No name stands for two finishes. These names are all canonical, so they have one spelling each.
  claim if succeeds {
    every one in result {
      every other in result {
        every a in one.design.surfaces {
          every b in other.design.surfaces {
            if a.finish_name == b.finish_name { a.finish == b.finish }
          }
        }
      }
    }
  }

  // A part keeps a revision only if it's the base's part in that position, unchanged. If it has
  // changed, it follows that revision, so that its open comments come along.
  claim if succeeds {
    every draft in result {
      if @based_on is not none and base.get(draft.position) is some(part) {
        draft.source_id == @based_on
          and if parts.is_unchanged(part.design, draft.design) {
            draft.revision == part.revision and draft.earlier == part.earlier
          } else {
            draft.revision is none and draft.earlier == part.earlier + [part.revision]
          }
      } else {
        draft.source_id is none and draft.revision is none and draft.earlier.is_empty()
      }
    }
  }

  // Nobody loses credit, and this designer gains it only for a part that's new or changed.
  claim if succeeds {
    every draft in result {
      every id: Int {
        draft.designers.has(id)
          == ((id == designer and draft.revision is none)
            or (@based_on is not none
              and base.get(draft.position) is some(part)
              and part.designers.has(id)))
      }
    }
  }

  layout.validate_positions(@parts.map(part => Text(part.position)))
  palette = palette_of(@finishes)
  @parts.map(new => {
    design = new.design(palette)
    prove is_as_sent(design, new, @finishes)
    if @based_on is some(source_id) and base.get(new.position) is some(part) {
      Piece { position: new.position, source_id, part }.drafted_as(design, designer)
    } else {
      parts.original(new.position, design, designer)
    }
  })
}

fn palette_of(listed: [NewFinish]) -> Map<Text, Finish> {
  claim succeeds == has_distinct_names(listed)
  claim if succeeds { is_palette_of(result, listed) }

  var palette = Map<Text, Finish>()
  for at, new in listed {
    invariant has_distinct_names(listed[..at]) and is_palette_of(palette, listed[..at])

    name = finishes.canonical_name(new.name)
    if palette.has(name) { fail Refusal { reason: :repeated_finish, names: [name] } }
    palette[name] = Finish { color: new.color.lower_ascii(), texture: new.texture }
  }

  palette
}

fn NewPart.design(self, palette: Map<Text, Finish>) -> Design {
  claim every listed: List<NewFinish> {
    if is_palette_of(palette, listed) {
      succeeds == has_valid_surfaces(self, listed)
        and if succeeds { is_as_sent(result, self, listed) }
    }
  }

  claim if succeeds {
    every surface in result.surfaces { palette.get(surface.finish_name) == surface.finish }
  }

  if names.first_repeat(@surfaces.map(new => Text(new.name))) is some(name) {
    fail Refusal { reason: :repeated_surface, names: [name] }
  }

  var surfaces = @surfaces.map(new => {
    finish_name = finishes.canonical_name(new.finish)
    finish = palette.get(finish_name)
      else fail Refusal { reason: :unknown_finish, names: [finish_name] }

    Surface { name: new.name, material: new.material, finish_name, finish }
  })

  surfaces.sort_by(surface => surface.name[..])
  Design { name: @name, model: @model, surfaces }
}
