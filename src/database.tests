// The rules that the database keeps, whichever code writes to it.
import keys
import sql
import tasks
import server/db { Db }
import server/scenarios { Reply, TestClient }
import server/test_db
import ./older_builds { with_data_of }
import ./studio { approve, arrow, comment_on, open_studio, resolve, with_server }

with scenarios, Keys, keys.KeyChecks = studio.test_keys()

// Sends these in one transaction. Returns "saved", or else why the database refused them, so that a
// slip in a statement can't pass for a rule at work.
fn outcome(statements: [Sql]) -> Text {
  with db.Pool = db.new_pool(), Db = test_db.of_scene() {
    db.transaction(tx => for each in statements { tx.execute(db.unchecked(each)) }) catch e {
      return "{e}"
    }
  }

  "saved"
}

fn broke(rule: Str) -> Text { "it broke the rule {rule}" }

test "a saved proposal can't be altered, or given a second part or finish under one name" {
  with_server(() => {
    _ = open_studio().ann.post("/projects/1/proposals", arrow())
    expect outcome(["update project set joins = '[]'"]) == broke("project_is_final")
    expect outcome(["update proposal set title = 'Other'"]) == broke("proposal_is_final")
    expect outcome(["update revision set model = 'other'"]) == broke("revision_is_final")
    expect outcome(["update part set source_id = 1"]) == broke("part_is_final")
    expect outcome(["update finish set color = '#ffffff'"]) == broke("finish_is_final")
    expect outcome(["update surface set material = 'wood'"]) == broke("surface_is_final")
    expect outcome(["insert into part values (1, 'roof', 2)"]) == "it already exists"
    expect outcome(["insert into finish values (1, 'tan', '#ffffff', 'gloss')"])
      == "it already exists"
  })
}

const add_bare: Sql =
  "insert into proposal (id, project_id, title, author_id) values (9, 1, 'Bare', 3)"

const add_wing: Sql = "insert into revision values (9, 'spoiler', 'Wing', 'wing', '\{}', '\{3}')"
const add_wing_part: Sql = "insert into part values (9, 'spoiler', 9)"
const add_white: Sql = "insert into finish values (9, 'white', '#ffffff', 'gloss')"
const add_wing_surface: Sql = "insert into surface values (9, 'spoiler', 'skin', 'steel', 'white')"

test "a proposal's rows are saved with it, and none can be added later" {
  with_server(() => {
    _ = open_studio().ann.post("/projects/1/proposals", arrow())
    expect outcome([add_bare, add_wing, add_wing_part, add_white, add_wing_surface]) == "saved"
    expect outcome([
      "insert into revision values (10, 'spoiler', 'Lip', 'lip', '\{}', '\{3}')",
      "insert into part values (1, 'spoiler', 10)",
    ]) == broke("part_comes_with_proposal")
    expect outcome(["insert into finish values (1, 'white', '#ffffff', 'gloss')"])
      == broke("finish_comes_with_proposal")
    expect outcome(["insert into surface values (1, 'roof', 'rail', 'steel', 'tan')"])
      == broke("surface_comes_with_proposal")
  })
}

// Each row that's deleted here is one that nothing refers to, so no foreign key would stop it.
test "no row of a project or a proposal can be deleted" {
  with_server(() => {
    team = open_studio()
    _ = team.dee.post("/projects", studio.coupe)
    _ = team.ann.post("/projects/1/proposals", arrow())
    expect outcome([
      add_wing,
      "insert into proposal (id, project_id, title, author_id) values (8, 1, 'Empty', 3)",
    ]) == "saved"
    expect outcome(["delete from project where id = 2"]) == broke("project_is_kept")
    expect outcome(["delete from proposal where id = 8"]) == broke("proposal_is_kept")
    expect outcome(["delete from revision where id = 9"]) == broke("revision_is_kept")
    expect outcome(["delete from surface"]) == broke("surface_is_kept")

    expect outcome([add_bare, add_wing_part, add_white]) == "saved"
    expect outcome(["delete from part where proposal_id = 9"]) == broke("part_is_kept")
    expect outcome(["delete from finish where proposal_id = 9"]) == broke("finish_is_kept")
  })
}

// Saves a proposal with the Arrow's roof, whose one surface is "skin, steel, #000080, gloss".
fn share_roof(surfaces: [Str], source_id: Int? = 1) -> Text {
  save_roof(add_bare, 2, source_id, surfaces)
}

// `heading` adds proposal 9. Each finish gets a new name.
fn save_roof(heading: Sql, revision: Int, source_id: Int?, surfaces: [Str]) -> Text {
  var statements: List<Sql> = [
    heading,
    "insert into part values (9, 'roof', {revision}, {source_id})",
  ]
  for surface in surfaces {
    [name, material, color, texture] = surface.split_text(", ").list() else panic("it has four")
    statements.push("insert into finish values (9, {name}, {color}, {texture})")
    statements.push("insert into surface values (9, 'roof', {name}, {material}, {name})")
  }

  outcome(statements)
}

test "proposals that share a revision agree on all but the names of its finishes" {
  with_server(() => {
    team = open_studio()
    for _ in 0..2 { _ = team.ann.post("/projects/1/proposals", arrow()) }
    (skin, refused) =
      ("skin, steel, #000080, gloss", broke("shared_revision_is_picked_or_repainted"))
    for (from, to) in [("skin", "hide"), ("steel", "wood"), ("80", "81"), ("gloss", "matte")] {
      expect share_roof([skin.replace(from, to)]) == refused
    }

    expect share_roof([]) == refused
    expect share_roof([skin, skin.replace("skin", "rail")]) == refused

    // It can't avoid the comparison by naming no source, one with another roof, or itself.
    sources: List<Int?> = [none, 2, 9]
    for source_id in sources { expect share_roof([skin], source_id) == refused }
    expect share_roof([skin]) == "saved"
  })
}

const add_mix: Sql = """
  insert into proposal (id, project_id, title, author_id, finish_choices)
  values (9, 1, 'Mix', 2, '[]')
  """

test "a repaint's revision is only shared by a combination that has that part, looking the same" {
  with_server(() => {
    team = open_studio(`{"name": "Canopy", "required": ["roof"], "joins": []}`)
    roof = [studio.part("roof", "targa", "Body")]
    in_green = [studio.finish("Body", "#008000")]

    // Each proposal has a new revision, with its own number. 2 is another roof, 3 is a designer's
    // version of the first in green, and 4 is a director's repaint of the first.
    for body in [
      studio.proposal([studio.finish("Body", "#000080")], roof),
      studio.proposal(in_green, roof),
      studio.proposal(in_green, roof, based_on: 1),
    ] {
      _ = team.ann.post("/projects/1/proposals", body)
    }

    expect studio.paint(team.dee, 1, 2).int_at("parts.0.revision") == 4

    skin: Str = "skin, steel, #008000, gloss"
    refused = broke("shared_revision_is_picked_or_repainted")
    for (from, to) in [("skin", "hide"), ("steel", "wood"), ("80", "81"), ("gloss", "matte")] {
      expect save_roof(add_mix, 4, 1, [skin.replace(from, to)]) == refused
    }

    expect save_roof(add_mix, 4, 1, []) == refused
    expect save_roof(add_mix, 4, 1, [skin, skin.replace("skin", "rail")]) == refused
    sources: List<Int?> = [none, 2, 9]
    for source_id in sources { expect save_roof(add_mix, 4, source_id, [skin]) == refused }

    // A designer can't take a director's revision in this way, or a director a designer's.
    expect save_roof(add_bare, 4, 1, [skin]) == refused
    expect save_roof(add_mix, 3, 1, [skin]) == refused
    expect save_roof(add_mix, 4, 1, [skin]) == "saved"
  })
}

test "a part's own history and designers are shown, and come along when it's picked" {
  with_server(() => {
    team = open_studio(`{"name": "Canopy", "required": ["roof"], "joins": []}`)
    roof =
      studio.proposal([studio.finish("Body", "#000080")], [studio.part("roof", "targa", "Body")])
    for _ in 0..2 { _ = team.ann.post("/projects/1/proposals", roof) }
    _ = comment_on(team.eve, 2, ["roof"])
    expect outcome([
      "insert into proposal (project_id, title, author_id) values (1, 'Own', 3)",
      "insert into part values (3, 'roof', 1, 1, '\{2}', '\{3,4}')",
      "insert into finish values (3, 'body', '#000080', 'gloss')",
      "insert into surface values (3, 'roof', 'skin', 'steel', 'body')",
    ]) == "saved"

    picked = team.dee.post("/projects/1/combinations", `{"title": "Mix", "based_on": 3}`)
    for shown in [team.dee.get("/proposals/3"), picked] {
      expect shown.int_at("parts.0.revision") == 1 and studio.ids(shown, "open_comments") == [1]
      expect studio.texts(shown, "credits", ".name") == ["ann", "bo"]
    }

    first = team.dee.get("/proposals/1")
    expect first.int_at("open_comments.size") == 0 and first.int_at("credits.size") == 1
  })
}

test "a combination can't be saved without its required parts" {
  with_server(() => {
    _ = open_studio()
    expect outcome([add_bare]) == "saved"
    expect outcome([
      "insert into proposal (project_id, title, author_id, finish_choices) values (1, 'Bare', 2, '[]')",
    ]) == broke("combination_is_complete")
  })
}

test "a withdrawal can't be undone, and no review can be moved, reworded or deleted" {
  with_server(() => {
    team = open_studio()
    _ = team.ann.post("/projects/1/proposals", arrow())
    _ = approve(team.eve, 1, ["roof"], ["seats"])
    for _ in 0..2 { _ = comment_on(team.eve, 1, ["roof"]) }
    _ = resolve(team.eve, 1, 1)

    refused = broke("approval_is_only_withdrawn")
    expect outcome(["update approval set about = '[]'"]) == refused
    expect outcome(["update approval set withdrawn_by = 5, depends_on = '[]'"]) == refused
    expect outcome(["update approval set withdrawn_by = 5, created_at = '2020-01-01'"])
      == broke("approval_keeps_its_date")
    expect outcome(["update approval set withdrawn_by = 5"]) == "saved"
    expect outcome(["update approval set withdrawn_by = null"]) == refused
    expect outcome(["update approval set withdrawn_by = 2"]) == refused

    expect outcome(["update comment set text = 'Fine.'"]) == broke("comment_is_final")
    expect outcome(["update resolution set about = '[]'"]) == broke("resolution_is_final")
    expect outcome(["delete from approval"]) == broke("approval_is_kept")
    expect outcome(["delete from comment where id = 2"]) == broke("comment_is_kept")
    expect outcome(["delete from resolution"]) == broke("resolution_is_kept")
  })
}

// This finds the columns by itself, including any that's added later.
test "a withdrawal changes no other column of its approval" {
  with_server(() => {
    team = open_studio()
    _ = team.dee.post("/projects", studio.coupe)
    for _ in 0..2 { _ = team.ann.post("/projects/1/proposals", arrow()) }
    _ = approve(team.eve, 1, ["roof"], ["seats"])

    updates = test_db.rows("""
      select format('update approval set withdrawn_by = 5, %1$I = %1$I + %2$L', column_name, '1')
      from information_schema.columns
      where table_name = 'approval' and column_name not like 'withdrawn%' and data_type <> 'jsonb'
      union all
      select format('update approval set withdrawn_by = 5, %I = %L', column_name, '[]')
      from information_schema.columns where table_name = 'approval' and data_type = 'jsonb'
      """)

    expect updates.size >= 7
    for update in updates {
      expect outcome([
        "select set_config('test.update', {update[0]}, true)",
        "do $$ begin execute current_setting('test.update'); end $$",
      ]).starts_with("it broke the rule approval_")
    }
  })
}

// The tests' database sorts text by its bytes, and most real ones sort it as a dictionary does.
test "an unchanged part keeps its revision, however the database sorts its surfaces' names" {
  // A column can't be altered once a rule reads it, so the server runs the later steps afterward.
  as_dictionary: Sql = `alter table surface alter name type text collate "und-x-icu"`
  with_data_of(:before_reviews, [as_dictionary], () => {
    team = open_studio()
    finishes = [studio.finish("Red", "#ff0000")]
    surfaces = ["arch", "Zinc strip"].map(name => studio.surface(name, "steel", "Red"))
    parts = [studio.part_with("roof", "targa", surfaces)]
    _ = team.ann.post("/projects/1/proposals", studio.proposal(finishes, parts))
    again = team.bo.post("/projects/1/proposals", studio.proposal(finishes, parts, based_on: 1))
    expect again.int_at("parts.0.revision") == 1 and again.int_at("credits.size") == 1
  })
}

test "a token that an older build stored for the first admin stops working, and no other does" {
  stored: Sql = """
    update account set token_hash = sha256('spare') where id = 1;
    insert into account (name, role, token_hash) values ('al', 'admin', sha256('al'))
    """
  with_data_of(:before_reviews, [stored], () => {
    expect studio.with_token("spare", "spare").get("/accounts").status() == 401
    expect studio.with_token("al", "al").get("/accounts").status() == 200
  })
}

// A quota is counted again for each row that's added, so filler goes in with the rules turned off.
fn fill(table: Literal, insert: Sql) {
  expect outcome(["alter table {Sql.name(table)} disable trigger user"]) == "saved"
  expect outcome([insert]) == "saved"
  expect outcome(["alter table {Sql.name(table)} enable trigger user"]) == "saved"
}

// The filler is other accounts', so those that call are well within their shares.
test "a project takes proposals, approvals and comments up to its quotas, and no more" {
  set_time_limit(2m)
  with_server(() => {
    team = open_studio()
    _ = team.ann.post("/projects/1/proposals", arrow())
    fill(
      "proposal",
      """
        insert into proposal (project_id, title, author_id)
        select 1, 'Filler', 1 from generate_series(1, 998)
        """,
    )
    expect [201, 409].all(
      status => team.ann.post("/projects/1/proposals", arrow()).status() == status
    )

    fill(
      "approval",
      """
        insert into approval (project_id, proposal_id, engineer_id, about, depends_on, withdrawn_by)
        select 1, 1, 6, '[]', '[]', 6 from generate_series(1, 9999)
        """,
    )
    expect approve(team.eve, 1, ["roof"]).status() == 201
    expect approve(team.eve, 1, ["front"]).status() == 409
    expect team.eve.delete("/approvals/10000").status() == 204

    fill(
      "comment",
      """
        insert into comment (project_id, proposal_id, author_id, about, text)
        select 1, 1, 6, '[]', 'Filler' from generate_series(1, 4999)
        """,
    )
    expect [201, 409].all(status => comment_on(team.eve, 1, ["roof"]).status() == status)

    fill(
      "resolution",
      """
        insert into resolution (comment_id, proposal_id, resolved_by, about)
        select comment_id, proposal_id, 6, '[]'
        from generate_series(1, 4000) comment_id, generate_series(1, 5) proposal_id
        """,
    )
    expect resolve(team.eve, 1, 5000).status() == 409
  })
}

// ## Each account's share of a quota

fn is_over_share(reply: Reply, share: Str) -> Bool {
  reply.status() == 409
    and reply.text_at("error").contains("account has reached its share of {share}")
}

test "a designer's loop stops at 500 proposals, and everyone else carries on" {
  set_time_limit(5m)
  with_server(() => {
    team = open_studio(studio.buggy)
    body = studio.buggy_in("Navy", "#000080")
    for _ in 0..500 {
      expect team.bo.post("/projects/1/proposals", body).status() == 201
    }

    expect is_over_share(team.bo.post("/projects/1/proposals", body), "500")

    expect team.ann.post("/projects/1/proposals", body).status() == 201
    expect studio.combine(team.dee, studio.front_and_roof(1, 2)).status() == 201
    expect comment_on(team.bo, 1, ["roof"]).status() == 201
    _ = team.dee.post("/projects", studio.buggy)
    expect team.bo.post("/projects/2/proposals", body).status() == 201
  })
}

test "of eight comments that are sent at once, only one gets the last place in a share" {
  set_time_limit(2m)
  with_server(() => {
    team = open_studio(studio.buggy)
    _ = team.ann.post("/projects/1/proposals", studio.buggy_in("Navy", "#000080"))
    fill(
      "comment",
      """
        insert into comment (project_id, proposal_id, author_id, about, text)
        select 1, 1, 4, '[]', 'Filler' from generate_series(1, 2499)
        """,
    )

    replies = tasks.map_index(8, _ => comment_on(team.bo, 1, ["roof"]))
    expect replies.count(reply => reply.status() == 201) == 1
    expect replies.count(reply => is_over_share(reply, "2,500")) == 7
    expect test_db.rows("select count(*) from comment where author_id = 4") == [["2500"]]
    expect comment_on(team.eve, 1, ["roof"]).status() == 201
  })
}

// Eve has approved the front 6,000 times, each depending on another choice of 13 optional parts.
const with_many_approvals: Sql = """
  insert into account (name, role, token_hash) values ('eve', 'engineer', sha256('eve'));
  insert into project values
    (1, 'Buggy', '\{front,roof}', array(select 'lamp-' || generate_series(10, 22)), '[]');
  insert into proposal (project_id, title, author_id) values (1, 'Arrow', 1);
  insert into revision (position, name, model, earlier, designers)
  select unnest(required || optional), 'Part', 'part', '\{}', '\{1}' from project;
  insert into part select 1, position, id from revision;
  insert into approval (project_id, proposal_id, engineer_id, about, depends_on)
  select 1, 1, 2, '[\{"position": "front", "revision": 1}]', (
    select jsonb_agg(jsonb_build_object('position', position, 'revision', id) order by id)
    from revision where id > 2 and (n >> (id::int - 3)) % 2 = 1)
  from generate_series(1, 6000) n
  """

test "an engineer who was already over her share keeps her approvals, and can withdraw them" {
  set_time_limit(2m)
  with_data_of(:before_database_rules, [with_many_approvals], () => {
    eve = studio.with_token("eve", "eve")
    expect eve.get("/proposals/1").int_at("approvals.size") == 6000
    expect is_over_share(approve(eve, 1, ["roof"]), "5,000")
    expect eve.delete("/approvals/1").status() == 204
    expect eve.get("/proposals/1").int_at("approvals.size") == 5999
    expect approve(studio.hire("fay", "engineer"), 1, ["roof"]).status() == 201
  })
}

// Each way of using up a quota, with the table that it adds to and the project's whole quota.
table Write | rows: Literal | quota: Int | role: Str {
  submit    | "proposal"    | 1000       | "designer"
  combine   | "proposal"    | 1000       | "director"
  approve   | "approval"    | 10_000     | "engineer"
  comment   | "comment"     | 5000       | "designer"
  resolve   | "resolution"  | 20_000     | "director"
}

// Projects 1 and 2 each have a proposal with the same id, and those take turns in having a comment.
// Writes that differ in `nth`, which is 0 to 2, don't repeat each other.
fn Write.send(self, client: TestClient, project: Int, nth: Int) -> Reply {
  about: List<List<Text>> = [["front"], ["roof"], ["front", "roof"]]
  match self {
    :submit => client.post("/projects/{project}/proposals", studio.buggy_in("Navy", "#000080"))
    :combine => studio.combine(client, studio.front_and_roof(project, project), project: project)
    :approve => approve(client, project, about[nth])
    :comment => comment_on(client, project, about[nth])
    :resolve => resolve(client, project, 2 * nth + project)
  }
}

// Gives the account this many rows in project 1. Its approvals have been withdrawn by the director,
// and its resolutions are of the admin's comments.
fn Write.fill_for(self, account: Int, count: Int) {
  match self {
    :submit | :combine => fill(
      "proposal",
      """
        insert into proposal (project_id, title, author_id)
        select 1, 'Filler', {account} from generate_series(1, {count})
        """,
    )
    :approve => fill(
      "approval",
      """
        insert into approval (project_id, proposal_id, engineer_id, about, depends_on, withdrawn_by)
        select 1, 1, {account}, '[]', '[]', 2 from generate_series(1, {count})
        """,
    )
    :comment => fill(
      "comment",
      """
        insert into comment (project_id, proposal_id, author_id, about, text)
        select 1, 1, {account}, '[]', 'Filler' from generate_series(1, {count})
        """,
    )
    :resolve => {
      Write.submit.fill_for(1, 100)
      Write.comment.fill_for(1, 100)
      fill(
        "resolution",
        """
          insert into resolution (comment_id, proposal_id, resolved_by, about)
          select comment.id, proposal.id, {account}, '[]'
          from comment join proposal on title = 'Filler'
          where text = 'Filler' and not exists (
            select 1 from resolution where comment_id = comment.id and proposal_id = proposal.id)
          limit {count}
          """,
      )
    }
  }
}

test "whatever an account adds, it stops at half of that quota, and only there" {
  set_time_limit(2m)
  write = each(Write.all)
  with_server(() => {
    team = open_studio(studio.buggy)
    _ = team.dee.post("/projects", studio.buggy)
    for project in [1, 2] { _ = Write.submit.send(team.ann, project, 0) }
    for at in 0..6 { _ = Write.comment.send(team.eve, at % 2 + 1, 0) }

    // Its id is 7. What it adds to the other project doesn't count here.
    busy = studio.hire("busy", write.role)
    expect write.send(busy, 2, 0).status() < 300
    share = write.quota / 2
    write.fill_for(7, share - 1)

    count: Sql = "select count(*) from {Sql.name(write.rows)}"
    before = test_db.rows(count)[0][0]?.to_int() else panic("it's a count")
    replies = tasks.map_index(3, nth => write.send(busy, 1, nth))
    expect replies.count(reply => is_over_share(reply, share.with_commas())) == 2
    expect test_db.rows(count) == [["{before + 1}"]]

    refused = replies.find_where(reply => reply.status() == 409) else panic("two were")
    expect write.send(studio.hire("colleague", write.role), 1, refused).status() < 300
    expect write.send(busy, 2, 1).status() < 300
    other = if write == :comment { Write.submit } else { Write.comment }
    expect other.send(busy, 1, 0).status() == 201
  })
}

// A transaction that's run again takes another id. So if there's a gap, one of these lost to
// another, and could have kept losing until it failed.
test "no write has to be run again because of another, in its own project or any other" {
  set_time_limit(2m)
  writes = [each(Write.all), each(Write.all)]
  with_server(() => {
    team = open_studio(studio.buggy)
    _ = team.dee.post("/projects", studio.buggy)
    for project in [1, 2] { _ = Write.submit.send(team.ann, project, 0) }
    for at in 0..6 { _ = Write.comment.send(team.eve, at % 2 + 1, 0) }

    clients = writes.map(write => studio.hire("busy", write.role))
    replies = tasks.map_index(6, at => writes[at % 2].send(clients[at % 2], at % 2 + 1, at / 2))
    expect replies.all(reply => reply.status() < 300)
    expect test_db.rows("""
      select sum(last_value) - (select count(*) from proposal) - (select count(*) from approval)
        - (select count(*) from comment)
      from pg_sequences
      where sequencename in ('proposal_id_seq', 'approval_id_seq', 'comment_id_seq')
      """)
      == [["0"]]
  })
}

test "every quota is among those writes, including any that's added later" {
  with_server(() => {
    quotas = test_db.rows("select name from st_step where name like '%_fit_quota'")
    expect Set.of(quotas.filter_map(found => found[0]))
      == Set.of(Write.all.map(write => "{write.rows}s_fit_quota"))
  })
}

test "two accounts can fill a project, and each caller is told which limit they met" {
  set_time_limit(2m)
  write = each(Write.all)
  with_server(() => {
    team = open_studio(studio.buggy)
    _ = Write.submit.send(team.ann, 1, 0)
    _ = Write.comment.send(team.eve, 1, 0)
    busy = studio.hire("busy", write.role)
    share = write.quota / 2
    for account in [6, 7] { write.fill_for(account, share) }

    expect is_over_share(write.send(busy, 1, 0), share.with_commas())
    expect write.send(studio.hire("late", write.role), 1, 0)
      .text_at("error")
      .contains("project has reached its limit of {write.quota.with_commas()}")
  })
}

test "a preview uses up no share, and works when that's gone or the project is full" {
  set_time_limit(2m)
  with_server(() => {
    team = open_studio()
    _ = team.ann.post("/projects/1/proposals", arrow())
    Write.combine.fill_for(2, 499)
    (path, mix) = ("/projects/1/combinations", `{"title": "Mix", "based_on": 1}`)
    for _ in 0..10 { expect team.dee.post("{path}/preview", mix).status() == 200 }
    expect team.dee.post(path, mix).status() == 201
    expect is_over_share(team.dee.post(path, mix), "500")
    expect team.dee.post("{path}/preview", mix).status() == 200

    Write.submit.fill_for(4, 499)
    expect team.ann.post("/projects/1/proposals", arrow()).status() == 409
    expect team.ann.post("{path}/preview", mix).status() == 200
  })
}
