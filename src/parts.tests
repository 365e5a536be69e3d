const navy = Finish { color: "#000080", texture: "gloss" }
const hood = Surface { name: "hood", material: "steel", finish_name: "midnight", finish: navy }
const nose = Design { name: "Nose", model: "nose-1", surfaces: [hood] }

fn redrafted(design: Design, designer: Int? = 3) -> Draft {
  part = Part { revision: 7, earlier: [4], designers: [2], source_id: none, design: nose }
  Piece { position: "front", source_id: 1, part }.drafted_as(design, designer)
}

test "a new name for a finish keeps the revision, and earns no credit" {
  draft = redrafted(Design { ..nose, surfaces: [Surface { ..hood, finish_name: "navy" }] })
  expect draft.revision == 7 and draft.earlier == [4] and draft.designers == [2]
}

test "any other change makes a new revision, and shares the credit" {
  for design in [
    Design { ..nose, name: "Snout" },
    Design { ..nose, model: "nose-2" },
    Design { ..nose, surfaces: [] },
    Design { ..nose, surfaces: [hood, Surface { ..hood, name: "lip" }] },
    Design { ..nose, surfaces: [Surface { ..hood, name: "bonnet" }] },
    Design { ..nose, surfaces: [Surface { ..hood, material: "carbon" }] },
    Design { ..nose, surfaces: [Surface { ..hood, finish: Finish { ..navy, color: "#000081" } }] },
    Design { ..nose, surfaces: [Surface { ..hood, finish: Finish { ..navy, texture: "matte" } }] },
  ] {
    draft = redrafted(design)
    expect draft.revision is none and draft.earlier == [4, 7] and draft.designers == [2, 3]
    expect redrafted(design, 2).designers == [2] and redrafted(design, none).designers == [2]
  }
}
