import ./parts { Part }

const sample: Str = `{"title": "Arrow", "based_on": 1, "finishes": [{"name": "Midnight", "color": "#0000AA", "texture": "gloss"}, {"name": "Trim", "color": "#cccccc", "texture": "brushed"}], "parts": [{"position": "front", "name": "Nose", "model": "nose-1", "surfaces": [{"name": "hood", "material": "steel", "finish": "midnight "}, {"name": "grille", "material": "aluminum", "finish": "Trim"}]}]}`

fn drafts_of(body: Str, base: Car = Map()) -> List<Draft> {
  layout = Layout { required: ["front", "roof"], optional: [], joins: [] }
  json.decode<Submission>(body).drafts(layout, base, 3)
}

test "a part's surfaces are put in order, each with the finish that it names" {
  [draft] = drafts_of(sample) else panic("it has one part")
  expect draft.revision is none and draft.source_id is none and draft.designers == [3]
  expect draft.design.surfaces.map(surface => surface.name) == ["grille", "hood"]
  expect draft.design.surfaces[1].finish_name == "midnight"
  expect draft.design.surfaces[1].finish == Finish { color: "#0000aa", texture: "gloss" }
}

test "a part keeps the base's revision unless it, or a finish that it names, has changed" {
  design = drafts_of(sample)[0].design
  part = Part { revision: 7, earlier: [], designers: [2], source_id: none, design }
  base = Map.of_pairs([(Text("front"), part)])
  expect drafts_of(sample, base)[0].revision == 7
  expect drafts_of(sample.replace("Trim", "Chrome").replace("AA", "aa"), base)[0].revision == 7
  expect drafts_of(sample.replace("brushed", "polished"), base)[0].earlier == [7]
}

test "a submission that contradicts itself or the layout is refused" {
  expect drafts_of(sample.replace("front", "boot")) fails Refusal { reason: :unknown_position, .. }
  expect drafts_of(sample.replace("grille", "hood")) fails Refusal { reason: :repeated_surface, .. }
  expect drafts_of(sample.replace("midnight ", "noon")) fails Refusal {
    reason: :unknown_finish,
    ..,
  }

  expect drafts_of(sample.replace("Trim", "MIDNIGHT")) fails Refusal {
    reason: :repeated_finish,
    names: ["midnight"],
    ..,
  }
}

expect is_color("#00ffAA") and not is_color("#00ffA") and not is_color("#00ffAg")
expect not is_color("") and not is_color("000ffAA")
