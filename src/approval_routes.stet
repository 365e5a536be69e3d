// Engineers approve parts and joins.
import error
import json { Json }
import server/db { Tx }
import server/http { Created, SignedIn }
import server/verbs { Verbs }
import ./access { Engineer }
import ./approvals { Approval }
import ./names { Position, Subject }
import ./pins { Pin }
import ./proposals
import ./reviews { ApprovalRow }
import ./shares

pub fn add_routes(edit router: http.Router<Text>) {
  router.change("POST /proposals/:id/approvals", add_approval)
  router.change("DELETE /approvals/:id", withdraw)
}

type Dependencies = List<Position> where it.size < 50
data NewApproval is Json { about: Subject, depends_on: Dependencies = [] }

fn add_approval(engineer: Engineer, edit tx: Tx, id: Int, new: NewApproval) -> Created<Approval> {
  proposal = proposals.load(edit tx, id)
  (about, depends_on) = new.pins_in(proposal) catch refusal { fail refusal.error() }
  added = tx.execute_one<ApprovalRow>("""
    insert into {access.approvals_for(engineer)}
      (project_id, proposal_id, engineer_id, about, depends_on)
    values (
      {proposal.heading.project_id}, {id}, {engineer.id},
      {json.AsText(about)}, {json.AsText(depends_on)})
    on conflict do nothing returning *
    """)
    else fail error.conflict("you have approved this already", code: "already_approved")

  shares.check(edit tx, :approvals, proposal.heading.project_id, engineer.id)
  Created(added.approval())
}

// Returns the pins for `about`, and those for `depends_on`.
fn NewApproval.pins_in(self, proposal: proposals.Proposal) -> (List<Pin>, List<Pin>) {
  spec subject = @about.map(position => Text(position))
  spec relied_on = @depends_on.map(position => Text(position))
  claim succeeds
    == (pins.is_subject(proposal.layout, proposal.car, subject)
      and proposal.layout.lists_once(subject + relied_on)
      and every position in relied_on { proposal.car.has(position) })

  claim if succeeds {
    pins.is_exactly(result.0, proposal.car, subject)
      and pins.is_exactly(result.1, proposal.car, relied_on)
  }

  about = @about.map(position => Text(position))
  depends_on = @depends_on.map(position => Text(position))
  proposal.layout.validate_positions(about + depends_on)
  (pins.subject(proposal.layout, proposal.car, about), pins.at(proposal.car, depends_on))
}

// The row is kept, as a record of who approved and who withdrew. A second withdrawal does nothing.
fn withdraw(caller: SignedIn<Text>, edit tx: Tx, id: Int) {
  found = error.found(tx.find<ApprovalRow>(access.approvals(), id))
  closer = access.closer(caller, found.engineer_id)
  tx.execute("""
    update {access.approvals_to_withdraw(closer)} set withdrawn_by = {closer.id}, withdrawn_at = now()
    where id = {id} and withdrawn_by is null
    """)
}
