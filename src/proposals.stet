// Loads proposals. One never changes once it's saved, so its id always means the same parts.
import error
import json { Json }
import sql { Row }
import server/db { Tx }
import ./access
import ./layouts { Layout }
import ./palettes { Choice }
import ./parts { Car, Design, Part, Surface }
import ./projects
import ./refusals { Refusal }

pub data Heading is Json, Row {
  id: Int,
  project_id: Int,
  title: Text,
  author_id: Int,
  created_at: Moment,
}

pub data Proposal { heading: Heading, layout: Layout, car: Car }

pub fn load(edit tx: Tx, id: Int) -> Proposal {
  heading = error.found(tx.find<Heading>(access.proposals(), id))
  Proposal {
    heading,
    layout: projects.load_layout(edit tx, heading.project_id),
    car: load_car(edit tx, id),
  }
}

// The functions that load a proposal don't look at its project. So call this first for each id that
// a request draws on.
pub fn check_is_in_project(edit tx: Tx, project_id: Int, id: Int) {
  if tx.find<Heading>(access.proposals(), id)?.project_id != project_id {
    fail Refusal { reason: :unknown_proposal, names: ["{id}"] }.error()
  }
}

// A record of what a director decided. Only a combination has one.
pub data Recipe { based_on: Int?, choices: List<Choice> }

data RecipeRow is Row { id: Int, based_on: Int?, finish_choices: json.AsText<List<Choice>>? }

pub fn load_recipe(edit tx: Tx, id: Int) -> Recipe? {
  found = error.found(tx.find<RecipeRow>(access.proposals(), id))
  Recipe { based_on: found.based_on, choices: try found.finish_choices?.value }
}

data PartRow is Row {
  position: Text,
  revision_id: Int,
  source_id: Int?,
  name: Text,
  model: Text,
  earlier: List<Int>,
  designers: List<Int>,
}

data SurfaceRow is Row { position: Text, surface: Surface }

// A part has its revision's `earlier` and `designers`, unless it was saved with its own.
pub fn load_car(edit tx: Tx, id: Int) -> Car {
  var car = Car()
  for found in tx.all<PartRow>("""
    select part.position, revision_id, source_id, name, model,
      coalesce(own_earlier, earlier) as earlier, coalesce(own_designers, designers) as designers
    from {access.parts()} join {access.revisions()} on revision.id = revision_id
    where proposal_id = {id}
    """) {
    car[found.position] = Part {
      revision: found.revision_id,
      earlier: found.earlier,
      designers: found.designers,
      source_id: found.source_id,
      design: Design { name: found.name, model: found.model, surfaces: [] },
    }
  }

  // A Design's surfaces are ordered by their bytes, whatever the database's own collation is.
  for found in tx.all<SurfaceRow>("""
    select position, surface.name, material, finish_name, color, texture
    from {access.surfaces()} join {access.finishes()}
      on finish.proposal_id = surface.proposal_id and finish.name = finish_name
    where surface.proposal_id = {id}
    order by surface.name collate "C"
    """) {
    car[found.position].design.surfaces.push(found.surface)
  }

  car
}

// Returns each of these proposals' parts, by its id.
pub fn load_cars(edit tx: Tx, ids: Set<Int>) -> Map<Int, Car> {
  Map.of(ids.keys(), id => (id, load_car(edit tx, id)))
}
