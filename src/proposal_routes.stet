// Designers submit proposals, and everyone reads them.
import server/db { Tx }
import server/http { Created, SignedIn }
import server/verbs { Verbs }
import ./access { Designer }
import ./proposals
import ./reports { Report }
import ./submissions { Submission }

pub fn add_routes(edit router: http.Router<Text>) {
  // With `change_then`, a repeated request is shown the proposal's approvals as they are by then.
  router.with(http.Options { max_body: 4 << 20 }, group => {
    group.change_then("POST /projects/:project_id/proposals", submit, show_submitted)
  })

  router.query("GET /proposals/:id", show)
}

type Saved = http.Noted<db.NoNote, Int>

fn submit(designer: Designer, edit tx: Tx, project_id: Int, new: Submission) -> Saved {
  layout = proposals.load_layout(edit tx, project_id)
  drafts = new.drafts(layout, Map(), designer.id) catch refusal { fail refusal.error() }
  Saved {
    note: (),
    reply: proposals.save(edit tx, designer.author(), project_id, new.title, drafts),
  }
}

fn show_submitted(_: Designer, edit tx: Tx, id: Int) -> Created<Report>? {
  Created(reports.load(edit tx, id))
}

fn show(_: SignedIn<Text>, edit tx: Tx, id: Int) -> Report { reports.load(edit tx, id) }
