// Loads what reviewers have said about a project's parts.
import json
import sql { Row }
import server/db { Tx }
import ./access
import ./approvals { Approval }
import ./comments { Comment }
import ./lineages { Lineage, Lineages }
import ./pins { Pin }

pub data ApprovalRow is Row {
  id: Int,
  engineer_id: Int,
  proposal_id: Int,
  about: json.AsText<List<Pin>>,
  depends_on: json.AsText<List<Pin>>,
  withdrawn_by: Int?,
}

pub fn ApprovalRow.approval(self) -> Approval {
  Approval {
    id: @id,
    engineer_id: @engineer_id,
    proposal_id: @proposal_id,
    about: @about.value,
    depends_on: @depends_on.value,
    is_withdrawn: @withdrawn_by is not none,
  }
}

// Returns all of a project's approvals, oldest first.
pub fn load_approvals(edit tx: Tx, project_id: Int) -> List<Approval> {
  tx.all<ApprovalRow>(
    "select * from {access.approvals()} where project_id = {project_id} order by id"
  ).map(found => found.approval())
}

data CommentRow is Row {
  id: Int,
  project_id: Int,
  author_id: Int,
  proposal_id: Int,
  about: json.AsText<List<Pin>>,
  text: Text,
  resolutions: json.AsText<List<List<Pin>>>,
}

fn comment_rows() -> sql.Rows<CommentRow> {
  """
    select id, project_id, author_id, proposal_id, about, text,
      coalesce(
        (select jsonb_agg(resolution.about) from {access.resolutions()} where comment_id = comment.id),
        '[]') as resolutions
    from {access.comments()}
    """
}

fn CommentRow.comment(self) -> Comment {
  Comment {
    id: @id,
    author_id: @author_id,
    proposal_id: @proposal_id,
    about: @about.value,
    text: @text,
    resolutions: @resolutions.value,
  }
}

pub fn find_comment(edit tx: Tx, id: Int) -> Comment? {
  tx.find<CommentRow>(comment_rows(), id).map(found => found.comment())
}

// Returns all of a project's comments, oldest first.
pub fn load_comments(edit tx: Tx, project_id: Int) -> List<Comment> {
  tx.all<CommentRow>("select * from {comment_rows()} where project_id = {project_id} order by id")
    .map(found => found.comment())
}

data LineageRow is Row { position: Text, proposal_id: Int, revision_id: Int, source_id: Int? }

// Loads the ways that these comments can follow their parts.
pub fn load_lineages(edit tx: Tx, project_id: Int, comments: [Comment]) -> Lineages {
  positions = Set.of(comments.flat_map(comment => comment.about.map(pin => pin.position))).keys()
  if positions.is_empty() { return Lineages() }
  rows = tx.all<LineageRow>("""
    select position, proposal_id, revision_id, source_id
    from {access.parts()} join {access.proposals()} on proposal.id = proposal_id
    where project_id = {project_id} and position = any({positions})
    order by proposal_id
    """)

  var lineages = Lineages(), indexes = Map<(Text, Int), Int>()
  for found in rows {
    source = found.source_id.map(id => indexes[(found.position, id)])
    indexes[(found.position, found.proposal_id)] =
      lineages.get_or_insert(found.position, Lineage()).add(found.revision_id, source)
  }

  lineages
}
