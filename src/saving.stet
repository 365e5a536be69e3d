// Saves a new proposal, whether a designer submitted it or a director combined it.
import json
import sql { Row }
import server/db { Tx }
import server/http
import server/row
import ./access { Author }
import ./finishes { Finish }
import ./parts { Draft, Surface }
import ./proposals { Recipe }
import ./shares

// A new proposal's id, in the form that `change_then` takes.
pub type Saved = http.Noted<db.NoNote, Int>

pub fn add_proposal(
  edit tx: Tx,
  author: Author,
  project_id: Int,
  title: Str,
  drafts: [Draft],
  recipe: Recipe? = none,
) -> Saved {
  finish_choices = recipe.map(each => json.AsText(each.choices))
  id = row.required(tx.execute_one<Int>("""
    insert into {access.proposals_for(author)}
      (project_id, title, author_id, based_on, finish_choices)
    values ({project_id}, {title}, {author.id}, {recipe?.based_on}, {finish_choices}) returning id
    """))

  shares.check(edit tx, :proposals, project_id, author.id)
  for draft in drafts {
    revision = draft.revision else add_revision(edit tx, author, draft)
    add_part(edit tx, author, id, revision, draft)
  }

  add_surfaces(edit tx, author, id, drafts)
  Saved { note: (), reply: id }
}

fn add_revision(edit tx: Tx, author: Author, draft: Draft) -> Int {
  row.required(tx.execute_one<Int>("""
    insert into {access.revisions_for(author)} (position, name, model, earlier, designers)
    values (
      {draft.position}, {draft.design.name}, {draft.design.model},
      {draft.earlier}::bigint[], {draft.designers}::bigint[])
    returning id
    """))
}

// A revision's row has the `earlier` and `designers` of the part that first had it, and most parts
// that share it have the same. So `nullif` stores a part's own only if they differ, as they can
// after a repeated repaint. `proposals.load_car` reads a null as the revision's.
fn add_part(edit tx: Tx, author: Author, proposal_id: Int, revision: Int, draft: Draft) {
  tx.execute("""
    insert into {access.parts_for(author)}
      (proposal_id, position, revision_id, source_id, own_earlier, own_designers)
    values (
      {proposal_id}, {draft.position}, {revision}, {draft.source_id},
      nullif(
        {draft.earlier}::bigint[],
        (select earlier from {access.revisions()} where id = {revision})),
      nullif(
        {draft.designers}::bigint[],
        (select designers from {access.revisions()} where id = {revision})))
    """)
}

data NewFinishRow is Row { proposal_id: Int, name: Text, finish: Finish }

data NewSurfaceRow is Row {
  proposal_id: Int,
  position: Text,
  name: Text,
  material: Text,
  finish_name: Text,
}

fn add_surfaces(edit tx: Tx, author: Author, proposal_id: Int, drafts: [Draft]) {
  // A set of whole rows, so that two finishes with one name would break the table's key.
  var finish_rows = Set<NewFinishRow>(), surface_rows = List<NewSurfaceRow>()
  for draft in drafts {
    for surface in draft.design.surfaces {
      Surface { name, material, finish_name, finish } = surface
      finish_rows.add(NewFinishRow { proposal_id, name: finish_name, finish })
      surface_rows.push(NewSurfaceRow {
        proposal_id,
        position: draft.position,
        name,
        material,
        finish_name,
      })
    }
  }

  _ = tx.insert_all(access.finishes_for(author), finish_rows.keys())
  _ = tx.insert_all(access.surfaces_for(author), surface_rows)
}
