// The rules that the database keeps, whichever code writes to it.
import keys
import sql
import server/db { Db }
import server/scenarios
import server/test_db
import ./studio { approve, arrow, comment_on, open_studio, resolve, with_server }

with scenarios, Keys, keys.KeyChecks = studio.test_keys()

// Returns false if the database refuses the statement.
fn is_accepted(statement: Sql) -> Bool {
  with db.Pool = db.new_pool(), Db = test_db.of_scene() {
    _ = db.execute(db.unchecked(statement)) catch _ { return false }
  }

  true
}

test "a saved proposal can't be altered, or given a second part or finish under one name" {
  with_server(() => {
    _ = open_studio().ann.post("/projects/1/proposals", arrow())
    expect not is_accepted("update project set joins = '[]'")
    expect not is_accepted("update proposal set title = 'Other'")
    expect not is_accepted("update revision set model = 'other'")
    expect not is_accepted("update part set source_id = 1")
    expect not is_accepted("update finish set color = '#ffffff'")
    expect not is_accepted("update surface set material = 'wood'")
    expect not is_accepted("insert into part values (1, 'roof', 2)")
    expect not is_accepted("insert into finish values (1, 'tan', '#ffffff', 'gloss')")
    expect is_accepted("insert into finish values (1, 'white', '#ffffff', 'gloss')")
  })
}

test "a combination can't be saved without its required parts" {
  with_server(() => {
    _ = open_studio()
    expect is_accepted("insert into proposal (project_id, title, author_id) values (1, 'Bare', 2)")
    expect not is_accepted(
      "insert into proposal (project_id, title, author_id, finish_choices) values (1, 'Bare', 2, '[]')"
    )
  })
}

// A quota is counted again for each row that's added, so filler goes in with the rules turned off.
fn fill(table: Literal, insert: Sql) {
  expect is_accepted("alter table {Sql.name(table)} disable trigger user")
  expect is_accepted(insert)
  expect is_accepted("alter table {Sql.name(table)} enable trigger user")
}

test "a project takes proposals, approvals and comments up to its quotas, and no more" {
  set_time_limit(2m)
  with_server(() => {
    team = open_studio()
    _ = team.ann.post("/projects/1/proposals", arrow())
    fill(
      "proposal",
      """
        insert into proposal (project_id, title, author_id)
        select 1, 'Filler', 3 from generate_series(1, 998)
        """,
    )
    expect [201, 409].all(
      status => team.ann.post("/projects/1/proposals", arrow()).status() == status
    )

    fill(
      "approval",
      """
        insert into approval (project_id, proposal_id, engineer_id, about, depends_on, withdrawn_by)
        select 1, 1, 5, '[]', '[]', 5 from generate_series(1, 9999)
        """,
    )
    expect approve(team.eve, 1, ["roof"]).status() == 201
    expect approve(team.eve, 1, ["front"]).status() == 409
    expect team.eve.delete("/approvals/10000").status() == 204

    fill(
      "comment",
      """
        insert into comment (project_id, proposal_id, author_id, about, text)
        select 1, 1, 5, '[]', 'Filler' from generate_series(1, 4999)
        """,
    )
    expect [201, 409].all(status => comment_on(team.eve, 1, ["roof"]).status() == status)

    fill(
      "resolution",
      """
        insert into resolution (comment_id, proposal_id, resolved_by, about)
        select comment_id, proposal_id, 5, '[]'
        from generate_series(1, 4000) comment_id, generate_series(1, 5) proposal_id
        """,
    )
    expect resolve(team.eve, 1, 5000).status() == 409
  })
}
