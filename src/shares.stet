// An account's share of a project is half of each quota in src/database.stet, so that it can't shut
// the others out.
import error
import server/db { Tx }
import server/row
import ./access

pub table Kind | share: Int | in_words: Literal {
  proposals    | 500        | "500 proposals"
  approvals    | 5000       | "5,000 approvals"
  comments     | 2500       | "2,500 comments"
  resolutions  | 10_000     | "10,000 resolutions"
}

// Call this after adding a row. If that took the account past its share, it fails, which undoes the
// change. It counts in the project's turn, so two can't both take the last place.
pub fn check(edit tx: Tx, kind: Kind, project_id: Int, account_id: Int) {
  access.wait_for_turn(edit tx, project_id)
  added = match kind {
    :proposals => tx.one<Int>("""
      select count(*) from {access.proposals()}
      where project_id = {project_id} and author_id = {account_id}
      """)
    :approvals => tx.one<Int>("""
      select count(*) from {access.approvals()}
      where project_id = {project_id} and engineer_id = {account_id}
      """)
    :comments => tx.one<Int>("""
      select count(*) from {access.comments()}
      where project_id = {project_id} and author_id = {account_id}
      """)
    :resolutions => tx.one<Int>("""
      select count(*) from {access.resolutions()} join {access.comments()} on comment.id = comment_id
      where project_id = {project_id} and resolved_by = {account_id}
      """)
  }

  if row.required(added) > kind.share {
    fail error.conflict(
      "Your account has reached its share of {kind.in_words} in this project.",
      code: "share_reached",
    )
  }
}
