// A repaint is a part that a combination has recolored. Making the same one again gives it the
// revision that it got the first time, and so that revision's approvals.
import json
import server/db { Tx }
import ./access
import ./parts { Design, Draft }

// Gives each of a combination's recolored drafts the revision of the same repaint, if an earlier
// combination made it. The draft keeps the `earlier` and `designers` that it was picked with.
pub fn reuse_revisions(edit tx: Tx, edit drafts: List<Draft>) {
  for edit draft in drafts {
    if draft.revision is none { draft.revision = find_revision(edit tx, draft) }
  }
}

// Returns the revision that the oldest combination got when it recolored this draft's part to the
// same result, if one did. Two parts are the same if they lead back to the same first revision.
fn find_revision(edit tx: Tx, draft: Draft) -> Int? {
  require not draft.earlier.is_empty()

  // This has to be the key that `index_repaints` makes, in src/database.stet.
  Design { name, model, surfaces } = draft.design
  looks = Map.of(surfaces, each => {
    (each.name, (each.material, each.finish.color, each.finish.texture))
  })

  described = json.encode((draft.earlier[0], name, model, looks))
  tx.one<Int>("""
    select revision_id from {access.repaints()}
    where key = sha256(convert_to({described}::text::jsonb::text, 'UTF8'))
    """)
}
