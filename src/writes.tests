// Helpers that write to the tests' database, either in SQL or by each kind of request.
import sql
import server/db { Db }
import server/scenarios { Reply, TestClient }
import server/test_db
import ./studio { approve, comment_on, resolve }

// Sends these in one transaction. Returns "saved", or else why the database refused them, so that a
// slip in a statement can't pass for a rule at work.
pub fn outcome(statements: [Sql]) -> Text {
  with db.Pool = db.new_pool(), Db = test_db.of_scene() {
    db.transaction(tx => for each in statements { tx.execute(db.unchecked(each)) }) catch e {
      return "{e}"
    }
  }

  "saved"
}

// A quota is counted again for each row that's added, so filler goes in with the rules turned off.
pub fn fill(table: Literal, insert: Sql) {
  expect outcome(["alter table {Sql.name(table)} disable trigger user"]) == "saved"
  expect outcome([insert]) == "saved"
  expect outcome(["alter table {Sql.name(table)} enable trigger user"]) == "saved"
}

// Each way of using up a quota, with the table that it adds to and the project's whole quota.
pub table Write | rows: Literal | quota: Int | role: Str {
  submit        | "proposal"    | 1000       | "designer"
  combine       | "proposal"    | 1000       | "director"
  approve       | "approval"    | 10_000     | "engineer"
  comment       | "comment"     | 5000       | "designer"
  resolve       | "resolution"  | 20_000     | "director"
}

// Projects 1 and 2 each have a proposal with the same id. The first has comments 1, 3 and 5, and
// the second has 2, 4 and 6.
pub fn with_two_projects(scene: fn()) {
  studio.with_server(() => {
    team = studio.open_studio(studio.buggy)
    _ = team.dee.post("/projects", studio.buggy)
    for project in [1, 2] { _ = Write.submit.send(team.ann, project, 0) }
    for at in 0..6 { _ = Write.comment.send(team.eve, at % 2 + 1, 0) }
    scene()
  })
}

// Sends this to the proposal or the comments that `with_two_projects` gives the project. Writes
// that differ in `nth`, which is 0 to 2, don't repeat each other.
pub fn Write.send(self, client: TestClient, project: Int, nth: Int) -> Reply {
  about: List<List<Text>> = [["front"], ["roof"], ["front", "roof"]]
  match self {
    :submit => client.post("/projects/{project}/proposals", studio.buggy_in("Navy", "#000080"))
    :combine => studio.combine(client, studio.front_and_roof(project, project), project: project)
    :approve => approve(client, project, about[nth])
    :comment => comment_on(client, project, about[nth])
    :resolve => resolve(client, project, 2 * nth + project)
  }
}

// Gives the account this many rows in project 1. Its approvals have been withdrawn by the director,
// and its resolutions are of the admin's comments.
pub fn Write.fill_for(self, account: Int, count: Int) {
  match self {
    :submit | :combine => fill(
      "proposal",
      """
        insert into proposal (project_id, title, author_id)
        select 1, 'Filler', {account} from generate_series(1, {count})
        """,
    )
    :approve => fill(
      "approval",
      """
        insert into approval (project_id, proposal_id, engineer_id, about, depends_on, withdrawn_by)
        select 1, 1, {account}, '[]', '[]', 2 from generate_series(1, {count})
        """,
    )
    :comment => fill(
      "comment",
      """
        insert into comment (project_id, proposal_id, author_id, about, text)
        select 1, 1, {account}, '[]', 'Filler' from generate_series(1, {count})
        """,
    )
    :resolve => {
      Write.submit.fill_for(1, 100)
      Write.comment.fill_for(1, 100)
      fill(
        "resolution",
        """
          insert into resolution (comment_id, proposal_id, resolved_by, about)
          select comment.id, proposal.id, {account}, '[]'
          from comment join proposal on title = 'Filler'
          where text = 'Filler' and not exists (
            select 1 from resolution where comment_id = comment.id and proposal_id = proposal.id)
          limit {count}
          """,
      )
    }
  }
}
