// A project's quotas, and each account's share of them. These are scenes on the real server.
import keys
import sql
import tasks
import server/scenarios { Reply }
import server/test_db
import ./older_builds { with_data_of }
import ./studio { approve, arrow, comment_on, open_studio, resolve, with_server }
import ./writes { Write, fill, with_two_projects }

with scenarios, Keys, keys.KeyChecks = studio.test_keys()

// ## The project's quotas

// The filler is other accounts', so those that call are well within their shares.
test "a project takes proposals, approvals and comments up to its quotas, and no more" {
  set_time_limit(2m)
  with_server(() => {
    team = open_studio()
    _ = team.ann.post("/projects/1/proposals", arrow())
    fill(
      "proposal",
      """
        insert into proposal (project_id, title, author_id)
        select 1, 'Filler', 1 from generate_series(1, 998)
        """,
    )
    expect [201, 409].all(
      status => team.ann.post("/projects/1/proposals", arrow()).status() == status
    )

    fill(
      "approval",
      """
        insert into approval (project_id, proposal_id, engineer_id, about, depends_on, withdrawn_by)
        select 1, 1, 6, '[]', '[]', 6 from generate_series(1, 9999)
        """,
    )
    expect approve(team.eve, 1, ["roof"]).status() == 201
    expect approve(team.eve, 1, ["front"]).status() == 409
    expect team.eve.delete("/approvals/10000").status() == 204

    fill(
      "comment",
      """
        insert into comment (project_id, proposal_id, author_id, about, text)
        select 1, 1, 6, '[]', 'Filler' from generate_series(1, 4999)
        """,
    )
    expect [201, 409].all(status => comment_on(team.eve, 1, ["roof"]).status() == status)

    fill(
      "resolution",
      """
        insert into resolution (comment_id, proposal_id, resolved_by, about)
        select comment_id, proposal_id, 6, '[]'
        from generate_series(1, 4000) comment_id, generate_series(1, 5) proposal_id
        """,
    )
    expect resolve(team.eve, 1, 5000).status() == 409
  })
}

// ## Each account's share of a quota

fn is_over_share(reply: Reply, share: Str) -> Bool {
  reply.status() == 409
    and reply.text_at("error").contains("account has reached its share of {share}")
}

test "a designer's loop stops at 500 proposals, and everyone else carries on" {
  set_time_limit(5m)
  with_server(() => {
    team = open_studio(studio.buggy)
    body = studio.buggy_in("Navy", "#000080")
    for _ in 0..500 {
      expect team.bo.post("/projects/1/proposals", body).status() == 201
    }

    expect is_over_share(team.bo.post("/projects/1/proposals", body), "500")

    expect team.ann.post("/projects/1/proposals", body).status() == 201
    expect studio.combine(team.dee, studio.front_and_roof(1, 2)).status() == 201
    expect comment_on(team.bo, 1, ["roof"]).status() == 201
    _ = team.dee.post("/projects", studio.buggy)
    expect team.bo.post("/projects/2/proposals", body).status() == 201
  })
}

test "of eight comments that are sent at once, only one gets the last place in a share" {
  set_time_limit(2m)
  with_server(() => {
    team = open_studio(studio.buggy)
    _ = team.ann.post("/projects/1/proposals", studio.buggy_in("Navy", "#000080"))
    fill(
      "comment",
      """
        insert into comment (project_id, proposal_id, author_id, about, text)
        select 1, 1, 4, '[]', 'Filler' from generate_series(1, 2499)
        """,
    )

    replies = tasks.map_index(8, _ => comment_on(team.bo, 1, ["roof"]))
    expect replies.count(reply => reply.status() == 201) == 1
    expect replies.count(reply => is_over_share(reply, "2,500")) == 7
    expect test_db.rows("select count(*) from comment where author_id = 4") == [["2500"]]
    expect comment_on(team.eve, 1, ["roof"]).status() == 201
  })
}

// Eve has approved the front 6,000 times, each depending on another choice of 13 optional parts.
const with_many_approvals: Sql = """
  insert into account (name, role, token_hash) values ('eve', 'engineer', sha256('eve'));
  insert into project values
    (1, 'Buggy', '\{front,roof}', array(select 'lamp-' || generate_series(10, 22)), '[]');
  insert into proposal (project_id, title, author_id) values (1, 'Arrow', 1);
  insert into revision (position, name, model, earlier, designers)
  select unnest(required || optional), 'Part', 'part', '\{}', '\{1}' from project;
  insert into part select 1, position, id from revision;
  insert into approval (project_id, proposal_id, engineer_id, about, depends_on)
  select 1, 1, 2, '[\{"position": "front", "revision": 1}]', (
    select jsonb_agg(jsonb_build_object('position', position, 'revision', id) order by id)
    from revision where id > 2 and (n >> (id::int - 3)) % 2 = 1)
  from generate_series(1, 6000) n
  """

test "an engineer who was already over her share keeps her approvals, and can withdraw them" {
  set_time_limit(2m)
  with_data_of(:before_database_rules, [with_many_approvals], () => {
    eve = studio.with_token("eve", "eve")
    expect eve.get("/proposals/1").int_at("approvals.size") == 6000
    expect is_over_share(approve(eve, 1, ["roof"]), "5,000")
    expect eve.delete("/approvals/1").status() == 204
    expect eve.get("/proposals/1").int_at("approvals.size") == 5999
    expect approve(studio.hire("fay", "engineer"), 1, ["roof"]).status() == 201
  })
}

test "whatever an account adds, it stops at half of that quota, and only there" {
  set_time_limit(2m)
  write = each(Write.all)
  with_two_projects(() => {
    // Its id is 7. What it adds to the other project doesn't count here.
    busy = studio.hire("busy", write.role)
    expect write.send(busy, 2, 0).status() < 300
    share = write.quota / 2
    write.fill_for(7, share - 1)

    count: Sql = "select count(*) from {Sql.name(write.rows)}"
    before = test_db.rows(count)[0][0]?.to_int() else panic("it's a count")
    replies = tasks.map_index(3, nth => write.send(busy, 1, nth))
    expect replies.count(reply => is_over_share(reply, share.with_commas())) == 2
    expect test_db.rows(count) == [["{before + 1}"]]

    refused = replies.find_where(reply => reply.status() == 409) else panic("two were")
    expect write.send(studio.hire("colleague", write.role), 1, refused).status() < 300
    expect write.send(busy, 2, 1).status() < 300
    other = if write == :comment { Write.submit } else { Write.comment }
    expect other.send(busy, 1, 0).status() == 201
  })
}

test "every quota is among those writes, including any that's added later" {
  with_server(() => {
    quotas = test_db.rows("select name from st_step where name like '%_fit_quota'")
    expect Set.of(quotas.filter_map(found => found[0]))
      == Set.of(Write.all.map(write => "{write.rows}s_fit_quota"))
  })
}

test "two accounts can fill a project, and each caller is told which limit they met" {
  set_time_limit(2m)
  write = each(Write.all)
  with_server(() => {
    team = open_studio(studio.buggy)
    _ = Write.submit.send(team.ann, 1, 0)
    _ = Write.comment.send(team.eve, 1, 0)
    busy = studio.hire("busy", write.role)
    share = write.quota / 2
    for account in [6, 7] { write.fill_for(account, share) }

    expect is_over_share(write.send(busy, 1, 0), share.with_commas())
    expect write.send(studio.hire("late", write.role), 1, 0)
      .text_at("error")
      .contains("project has reached its limit of {write.quota.with_commas()}")
  })
}

test "a preview uses up no share, and works when that's gone or the project is full" {
  set_time_limit(2m)
  with_server(() => {
    team = open_studio()
    _ = team.ann.post("/projects/1/proposals", arrow())
    Write.combine.fill_for(2, 499)
    (path, body) = ("/projects/1/combinations", `{"title": "Best of all", "based_on": 1}`)
    for _ in 0..10 { expect team.dee.post("{path}/preview", body).status() == 200 }
    expect team.dee.post(path, body).status() == 201
    expect is_over_share(team.dee.post(path, body), "500")
    expect team.dee.post("{path}/preview", body).status() == 200

    Write.submit.fill_for(4, 499)
    expect team.ann.post("/projects/1/proposals", arrow()).status() == 409
    expect team.ann.post("{path}/preview", body).status() == 200
  })
}
