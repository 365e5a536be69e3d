// Parts and their revisions. Approvals are tied to revisions, so this module decides when a part is
// still the one that an engineer saw.
import sql { Row }
import ./finishes { Finish }

// Links an area of a part, such as its "grille", to a material and a finish.
pub data Surface is Row { name: Text, material: Text, finish_name: Text, finish: Finish }

// What a part is. `model` identifies its geometry, which is kept elsewhere. The surfaces are in
// order of their names.
pub data Design { name: Text, model: Text, surfaces: List<Surface> }

// A part of a saved proposal. Proposals that hold the same part share its `revision`. `source_id`
// is the proposal that it came from, and `earlier` has the revisions on its own way before this
// one, oldest first (see src/lineages.stet). Repaints can reach one revision by different ways, so
// parts that share one can differ in `earlier` and `designers`, and a way may have a revision
// twice.
pub data Part {
  revision: Int,
  earlier: List<Int>,
  designers: List<Int>,
  source_id: Int?,
  design: Design,
}

// A proposal's parts, by position.
pub type Car = Map<Text, Part>

// A part that's yet to be saved. If it has no `revision`, saving it makes a new one.
pub data Draft {
  position: Text,
  revision: Int?,
  earlier: List<Int>,
  designers: List<Int>,
  source_id: Int?,
  design: Design,
}

// What a preview has in place of a revision that saving would make. The database numbers those from
// 1, so no approval or comment is pinned to this, just as none is to a revision that's brand new.
pub const unsaved = 0

// The car that saving these drafts would give, but for the numbers of its new revisions.
pub fn previewed(drafts: [Draft]) -> Car {
  claim every position: Text {
    result.has(position) == any draft in drafts { draft.position == position }
  }

  claim every position, part in result {
    any draft in drafts {
      draft.position == position
        and part.revision == (draft.revision else unsaved)
        and part.earlier == draft.earlier
        and part.designers == draft.designers
        and part.source_id == draft.source_id
        and part.design == draft.design
    }
  }

  Map.of(drafts, draft => {
    Draft { position, revision, earlier, designers, source_id, design } = draft
    (position, Part { revision: revision else unsaved, earlier, designers, source_id, design })
  })
}

// A part that's being taken from the proposal `source_id`.
pub data Piece { position: Text, source_id: Int, part: Part }

// Nothing differs but, perhaps, what the finishes are called.
pub spec fn is_unchanged(one: Design, other: Design) -> Bool {
  one.name == other.name
    and one.model == other.model
    and one.surfaces.size == other.surfaces.size
    and every at in 0..one.surfaces.size {
      one.surfaces[at].name == other.surfaces[at].name
        and one.surfaces[at].material == other.surfaces[at].material
        and one.surfaces[at].finish == other.surfaces[at].finish
    }
}

fn Design.is_same_as(self, other: Design) -> Bool {
  claim result == is_unchanged(self, other)

  if @name != other.name or @model != other.model { return false }
  if @surfaces.size != other.surfaces.size { return false }
  for at, surface in @surfaces {
    if surface != Surface { ..other.surfaces[at], finish_name: surface.finish_name } {
      return false
    }
  }

  true
}

// Drafts a part that follows no other.
pub fn original(position: Text, design: Design, designer: Int) -> Draft {
  claim result.position == position and result.source_id is none and result.design == design
  claim result.revision is none and result.earlier.is_empty()
  claim result.designers == [designer]

  Draft { position, revision: none, earlier: [], designers: [designer], source_id: none, design }
}

// Drafts the piece with this design. If that changes it, `designer` shares the credit.
pub fn Piece.drafted_as(self, design: Design, designer: Int? = none) -> Draft {
  claim result.position == @position and result.source_id == @source_id and result.design == design

  // It keeps its revision exactly when nothing has changed, and otherwise follows that revision.
  claim if is_unchanged(@part.design, design) {
    result.revision == @part.revision and result.earlier == @part.earlier
  } else {
    result.revision is none and result.earlier == @part.earlier + [@part.revision]
  }

  // Nobody loses credit, and only someone who changed the part gains it.
  claim every id: Int {
    result.designers.has(id)
      == (@part.designers.has(id) or (designer == id and not is_unchanged(@part.design, design)))
  }

  var draft = Draft {
    position: @position,
    revision: @part.revision,
    earlier: @part.earlier,
    designers: @part.designers,
    source_id: @source_id,
    design,
  }

  if not @part.design.is_same_as(design) {
    draft.revision = none
    draft.earlier.push(@part.revision)
    if designer is some(id) { draft.designers.push_unique(id) }
  }

  draft
}
