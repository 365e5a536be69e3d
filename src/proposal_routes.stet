// Designers submit proposals, and everyone reads them.
import server/db { Page, Tx }
import server/http { Created, SignedIn }
import server/owned
import server/verbs { Verbs }
import ./access { Designer }
import ./parts { Car }
import ./projects
import ./proposals { Heading }
import ./reports { Report }
import ./saving { Saved }
import ./submissions { Submission }

pub fn add_routes(edit router: http.Router<Text>) {
  // With `change_then`, a repeated request is shown the proposal's approvals as they are by then.
  router.with(reports.limits(), group => {
    group.change_then("POST /projects/:project_id/proposals", submit, show_submitted)
    group.query("GET /proposals/:id", show)
  })

  router.query("GET /projects/:project_id/proposals", list)
}

fn submit(designer: Designer, edit tx: Tx, project_id: Int, new: Submission) -> Saved {
  layout = projects.load_layout(edit tx, project_id)
  base = if new.based_on is some(id) {
    proposals.check_is_in_project(edit tx, project_id, id)
    proposals.load_car(edit tx, id)
  } else {
    Car()
  }

  drafts = new.drafts(layout, base, designer.id) catch refusal { fail refusal.error() }
  saving.add_proposal(edit tx, designer.author(), project_id, new.title, drafts)
}

fn show_submitted(_: Designer, edit tx: Tx, id: Int) -> Created<Report>? {
  Created(reports.load(edit tx, id))
}

fn list(
  _: SignedIn<Text>,
  edit tx: Tx,
  project_id: Int,
  paging: owned.Wanted<100>,
) -> Page<Heading> {
  _ = projects.load_layout(edit tx, project_id)  // An unknown project gets 404.
  tx.page<Heading>(access.proposals().where("project_id = {project_id}"), "id", paging.page())
}

fn show(_: SignedIn<Text>, edit tx: Tx, id: Int) -> Report { reports.load(edit tx, id) }
