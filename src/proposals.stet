// Saves and loads proposals. One never changes once it's saved, so its id always means the same
// parts.
import error
import json { Json }
import sql { Row }
import server/db { Tx }
import server/http
import server/row
import ./access { Author }
import ./finishes { Finish }
import ./layouts { Join, Layout }
import ./palettes { Choice }
import ./parts { Car, Design, Draft, Part, Surface }
import ./refusals { Refusal }
import ./shares

pub data Heading is Json, Row {
  id: Int,
  project_id: Int,
  title: Text,
  author_id: Int,
  created_at: Moment,
}

pub data Proposal { heading: Heading, layout: Layout, car: Car }

data LayoutRow is Row { required: List<Text>, optional: List<Text>, joins: json.AsText<List<Join>> }

pub fn load_layout(edit tx: Tx, project_id: Int) -> Layout {
  found =
    error.found(tx.one<LayoutRow>("select * from {access.projects()} where id = {project_id}"))
  Layout { required: found.required, optional: found.optional, joins: found.joins.value }
}

pub fn load(edit tx: Tx, id: Int) -> Proposal {
  heading = error.found(tx.find<Heading>(access.proposals(), id))
  Proposal { heading, layout: load_layout(edit tx, heading.project_id), car: load_car(edit tx, id) }
}

pub fn check_is_in_project(edit tx: Tx, project_id: Int, id: Int) {
  if tx.find<Heading>(access.proposals(), id)?.project_id != project_id {
    fail Refusal { reason: :unknown_proposal, names: ["{id}"] }.error()
  }
}

// Loads the parts of a proposal that a new one in this project draws on.
pub fn load_source(edit tx: Tx, project_id: Int, id: Int) -> Car {
  check_is_in_project(edit tx, project_id, id)
  load_car(edit tx, id)
}

// Returns the revision that the oldest combination got when it recolored this draft's part to the
// same result, if one did. Two parts are the same if they lead back to the same first revision.
pub fn find_repaint(edit tx: Tx, draft: Draft) -> Int? {
  require not draft.earlier.is_empty()

  // This has to be the key that `index_repaints` makes, in src/database.stet.
  Design { name, model, surfaces } = draft.design
  looks = Map.of(surfaces, each => {
    (each.name, (each.material, each.finish.color, each.finish.texture))
  })

  described = json.encode((draft.earlier[0], name, model, looks))
  tx.one<Int>("""
    select revision_id from {access.repaints()}
    where key = sha256(convert_to({described}::text::jsonb::text, 'UTF8'))
    """)
}

// Loads the cars that this one's parts came from, and its base, by their proposals' ids.
pub fn load_sources_of(edit tx: Tx, car: Car, based_on: Int?) -> Map<Int, Car> {
  var ids = Set.of(car.filter_map((_, part) => part.source_id))
  if based_on is some(id) { ids.add(id) }
  Map.of(ids.keys(), id => (id, load_car(edit tx, id)))
}

// A record of what a director decided. Only a combination has one.
pub data Recipe { based_on: Int?, choices: List<Choice> }

data RecipeRow is Row { id: Int, based_on: Int?, finish_choices: json.AsText<List<Choice>>? }

pub fn load_recipe(edit tx: Tx, id: Int) -> Recipe? {
  found = error.found(tx.find<RecipeRow>(access.proposals(), id))
  Recipe { based_on: found.based_on, choices: try found.finish_choices?.value }
}

data PartRow is Row {
  position: Text,
  revision_id: Int,
  source_id: Int?,
  name: Text,
  model: Text,
  earlier: List<Int>,
  designers: List<Int>,
}

data SurfaceRow is Row { position: Text, surface: Surface }

pub fn load_car(edit tx: Tx, id: Int) -> Car {
  var car = Car()
  for found in tx.all<PartRow>("""
    select part.position, revision_id, source_id, name, model,
      coalesce(own_earlier, earlier) as earlier, coalesce(own_designers, designers) as designers
    from {access.parts()} join {access.revisions()} on revision.id = revision_id
    where proposal_id = {id}
    """) {
    car[found.position] = Part {
      revision: found.revision_id,
      earlier: found.earlier,
      designers: found.designers,
      source_id: found.source_id,
      design: Design { name: found.name, model: found.model, surfaces: [] },
    }
  }

  // A Design's surfaces are ordered by their bytes, whatever the database's own collation is.
  for found in tx.all<SurfaceRow>("""
    select position, surface.name, material, finish_name, color, texture
    from {access.surfaces()} join {access.finishes()}
      on finish.proposal_id = surface.proposal_id and finish.name = finish_name
    where surface.proposal_id = {id}
    order by surface.name collate "C"
    """) {
    car[found.position].design.surfaces.push(found.surface)
  }

  car
}

// A new proposal's id, in the form that `change_then` takes.
pub type Saved = http.Noted<db.NoNote, Int>

pub fn save(
  edit tx: Tx,
  author: Author,
  project_id: Int,
  title: Str,
  drafts: [Draft],
  recipe: Recipe? = none,
) -> Saved {
  finish_choices = recipe.map(each => json.AsText(each.choices))
  id = row.required(tx.execute_one<Int>("""
    insert into {access.proposals_for(author)}
      (project_id, title, author_id, based_on, finish_choices)
    values ({project_id}, {title}, {author.id}, {recipe?.based_on}, {finish_choices}) returning id
    """))

  shares.check(edit tx, :proposals, project_id, author.id)
  for draft in drafts {
    revision = draft.revision else add_revision(edit tx, author, draft)
    tx.execute("""
      insert into {access.parts_for(author)}
        (proposal_id, position, revision_id, source_id, own_earlier, own_designers)
      values (
        {id}, {draft.position}, {revision}, {draft.source_id},
        nullif(
          {draft.earlier}::bigint[],
          (select earlier from {access.revisions()} where id = {revision})),
        nullif(
          {draft.designers}::bigint[],
          (select designers from {access.revisions()} where id = {revision})))
      """)
  }

  save_surfaces(edit tx, author, id, drafts)
  Saved { note: (), reply: id }
}

fn add_revision(edit tx: Tx, author: Author, draft: Draft) -> Int {
  row.required(tx.execute_one<Int>("""
    insert into {access.revisions_for(author)} (position, name, model, earlier, designers)
    values (
      {draft.position}, {draft.design.name}, {draft.design.model},
      {draft.earlier}::bigint[], {draft.designers}::bigint[])
    returning id
    """))
}

data NewFinishRow is Row { proposal_id: Int, name: Text, finish: Finish }

data NewSurfaceRow is Row {
  proposal_id: Int,
  position: Text,
  name: Text,
  material: Text,
  finish_name: Text,
}

fn save_surfaces(edit tx: Tx, author: Author, proposal_id: Int, drafts: [Draft]) {
  // A set of whole rows, so that two finishes with one name would break the table's key.
  var finish_rows = Set<NewFinishRow>(), surface_rows = List<NewSurfaceRow>()
  for draft in drafts {
    for surface in draft.design.surfaces {
      Surface { name, material, finish_name, finish } = surface
      finish_rows.add(NewFinishRow { proposal_id, name: finish_name, finish })
      surface_rows.push(NewSurfaceRow {
        proposal_id,
        position: draft.position,
        name,
        material,
        finish_name,
      })
    }
  }

  _ = tx.insert_all(access.finishes_for(author), finish_rows.keys())
  _ = tx.insert_all(access.surfaces_for(author), surface_rows)
}
