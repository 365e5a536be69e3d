// Loads what reviewers have said about a project's parts.
import json
import sql { Row }
import server/db { Tx }
import ./access
import ./approvals { Approval }
import ./pins { Pin }

pub data ApprovalRow is Row {
  id: Int,
  engineer_id: Int,
  proposal_id: Int,
  about: json.AsText<List<Pin>>,
  depends_on: json.AsText<List<Pin>>,
  withdrawn_by: Int?,
}

pub fn ApprovalRow.approval(self) -> Approval {
  Approval {
    id: @id,
    engineer_id: @engineer_id,
    proposal_id: @proposal_id,
    about: @about.value,
    depends_on: @depends_on.value,
    is_withdrawn: @withdrawn_by is not none,
  }
}

// Returns all of a project's approvals, oldest first.
pub fn load_approvals(edit tx: Tx, project_id: Int) -> List<Approval> {
  tx.all<ApprovalRow>(
    "select * from {access.approvals()} where project_id = {project_id} order by id"
  ).map(found => found.approval())
}
