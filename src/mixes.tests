// A director varies a car. These are scenes on the real server, which all start from three rivals.
import json
import keys
import sql
import tasks
import server/scenarios { Reply, TestClient }
import server/test_db
import ./older_builds { with_data_of }
import ./studio {
  Combination, Team, approve, coupe_in, ids, of_parts, paint, painting, pick, refusal,
}
import ./studio { rename, texts, use_from, with_server }

with scenarios, Keys, keys.KeyChecks = studio.test_keys()

// Ann's A is proposal 1, Bo's B is 2 and Cy's C is 3, and 4 is in another project. Eve has approved
// A's parts (1 to 4) and joins (5 to 7), then B's parts (8 to 10) and joins (11 and 12). She has a
// comment on A's roof.
fn with_rivals(scene: fn(Team)) {
  with_server(() => {
    team = studio.open_studio()
    all: [Str] = ["front", "roof", "seats", "spoiler"]
    _ = team.ann.post("/projects/1/proposals", coupe_in("#000080", all, "a"))
    _ = team.bo.post("/projects/1/proposals", coupe_in("#800000", all[..3], "b"))
    _ = studio.hire("cy", "designer")
      .post("/projects/1/proposals", coupe_in("#008000", ["roof"], "c"))
    _ = team.dee.post("/projects", studio.coupe)
    _ = team.ann.post("/projects/2/proposals", coupe_in("#ffffff", all, "d"))
    for (id, positions) in [(1, all), (2, all[..3])] {
      for position in positions { _ = approve(team.eve, id, [position]) }
      for other in positions {
        if other != "roof" { _ = approve(team.eve, id, ["roof", other]) }
      }
    }

    _ = studio.comment_on(team.eve, 1, ["roof"])
    scene(team)
  })
}

// Saves a combination that has a title and these fields, and checks its preview against the reply.
fn save(team: Team, fields: Str) -> Reply {
  studio.preview_and_save(team.dee, "\{\"title\": \"Mix\", {fields}}")
}

// ## Starting from a car

const with_bos_seats: Str =
  `"based_on": 1, "picks": [{"position": "seats", "proposal_id": 2}], "leave_out": ["spoiler"]`

test "a base alone gives all of its parts, with their approvals and comments" {
  with_rivals(team => {
    made = save(team, `"based_on": 1`)
    expect made.status() == 201
    expect of_parts(made, "revision") == [1, 2, 3, 4]
      and of_parts(made, "source_id") == [1, 1, 1, 1]
    expect ids(made, "approvals") == [1, 2, 3, 4, 5, 6, 7]
    expect ids(made, "open_comments") == [1]
    expect made.json_at("open_comments.0.is_outdated") == "false"
    expect made.int_at("based_on") == 1 and made.json_at("changed_positions") == "[]"
  })
}

test "a director takes Ann's car, with Bo's seats and no spoiler" {
  with_rivals(team => {
    made = save(team, with_bos_seats)
    expect made.status() == 201 and texts(made, "credits", ".name") == ["ann", "bo"]
    expect made.json_at("credits.0.positions") == `["front","roof"]`
    expect made.json_at("credits.1.positions") == `["seats"]`
    expect ids(made, "approvals") == [1, 2, 5, 10] and made.json_at("unchecked_parts") == "[]"
    expect made.json_at("unchecked_joins") == `[{"first":"roof","second":"seats"}]`
    expect ids(made, "dropped_approvals") == [6, 7, 12]
    expect made.json_at("changed_positions") == `["seats","spoiler"]`

    scenarios.kill()
    scenarios.start([])
    expect team.eve.get("/proposals/5").body == made.body
  })
}

const all_of_b: Str = `"picks": [{"position": "front", "proposal_id": 2}, {"position": "roof", "proposal_id": 2}, {"position": "seats", "proposal_id": 2}]`

test "a base, its picks and what's left out have to make one whole car" {
  with_rivals(team => {
    spoiler: Str = `"picks": [{"position": "spoiler", "proposal_id": 1}]`
    cases: List<(Text, Text)> = [
      (`"based_on": 1, "leave_out": ["roof"]`, `422 missing_part ["roof"]`),
      (`"based_on": 1, "leave_out": ["wing"]`, `422 unknown_position ["wing"]`),
      (`"based_on": 1, "leave_out": ["spoiler"], ` + spoiler, `422 repeated_position ["spoiler"]`),
      (`"based_on": 1, "leave_out": ["spoiler", "spoiler"]`, `422 repeated_position ["spoiler"]`),
      (`"based_on": 1, ` + spoiler.replace("1", "2"), `422 empty_position ["spoiler"]`),
      (`"based_on": 3`, `422 missing_part ["front","seats"]`),
      (`"based_on": 4, ` + all_of_b, `422 unknown_proposal ["4"]`),
      (`"based_on": 99`, `422 unknown_proposal ["99"]`),
      (`"leave_out": ["spoiler"]`, `422 missing_part ["front","roof","seats"]`),
      (`"leave_out": ["roof"], ` + all_of_b, `422 repeated_position ["roof"]`),
    ]

    for (fields, expected) in cases { expect refusal(save(team, fields)) == expected }
    made = save(team, `"based_on": 2, "leave_out": ["spoiler"]`)
    expect made.status() == 201 and of_parts(made, "revision") == [5, 6, 7]
    expect made.json_at("changed_positions") == "[]"
  })
}

test "a position has changed if just one car fills it, and not if only its finish's name differs" {
  with_rivals(team => {
    ink: Str =
      `"finish_choices": [{"proposal_id": 2, "name": "Body", "action": {"rename_to": "Ink"}}]`
    made = save(team, `"based_on": 2, "picks": [{"position": "spoiler", "proposal_id": 1}], ` + ink)
    expect made.json_at("changed_positions") == `["spoiler"]`

    // This base supplies no part.
    made_of_b = save(team, `"based_on": 3, ` + all_of_b)
    expect made_of_b.int_at("based_on") == 3
    expect made_of_b.json_at("changed_positions") == `["front","roof","seats"]`
  })
}

test "only a combination that has a base is shown with it, and only in full" {
  with_rivals(team => {
    _ = save(team, `"based_on": 1`)
    for shown in [
      save(team, all_of_b),
      team.bo.post("/projects/1/proposals", studio.arrow(based_on: 1)),
      team.bo.get("/projects/1/proposals"),
    ] {
      expect shown.status() < 300
      expect not shown.body.contains("based_on") and not shown.body.contains("changed_positions")
    }
  })
}

const with_old_combination: Sql = """
  insert into project (name, required, optional, joins) values ('Nose', '\{front}', '\{}', '[]');
  insert into proposal (project_id, title, author_id, finish_choices) values
    (1, 'Arrow', 1, null),
    (1, 'Mix', 1, '[\{"proposal_id": 1, "name": "navy", "action": \{"rename_to": "ink"}}]');
  insert into revision (position, name, model, earlier, designers)
  values ('front', 'Nose', 'nose', '\{}', '\{1}');
  insert into part values (1, 'front', 1, null), (2, 'front', 1, 1);
  insert into finish values (1, 'navy', '#000080', 'gloss'), (2, 'ink', '#000080', 'gloss');
  insert into surface select proposal_id, 'front', 'skin', 'steel', name from finish
  """

test "a combination that an older build saved has no base, and can be one" {
  with_data_of(:before_database_rules, [with_old_combination], () => {
    team = studio.open_studio()
    shown = team.dee.get("/proposals/2")
    expect shown.text_at("finish_choices.0.name") == "navy" and not shown.body.contains("based_on")
    made = save(team, `"based_on": 2`)
    expect of_parts(made, "source_id") == [2] and made.text_at("finishes.0.name") == "ink"
  })
}

// ## Borrowing a color

test "a director paints Ann's car in Cy's green, and then starts from the green car" {
  with_rivals(team => {
    _ = approve(team.fay, 3, ["roof"])
    _ = studio.comment_on(team.fay, 3, ["roof"])
    green = paint(team.dee, 1, 3)
    expect green.status() == 201 and of_parts(green, "revision") == [13, 14, 3, 15]
    expect texts(green, "finishes", ".color") == ["#008000", "#222222"]
    expect ids(green, "approvals") == [3] and ids(green, "dropped_approvals") == [1, 2, 4, 5, 6, 7]
    expect ids(green, "open_comments") == [1] and ids(green, "dropped_comments") == []
    expect green.json_at("open_comments.0.is_outdated") == "true"
    expect texts(green, "credits", ".name") == ["ann"]

    approval_id = approve(team.eve, 5, ["roof"]).int_at("id")
    next = save(team, `"based_on": 5, "picks": [{"position": "seats", "proposal_id": 2}]`)
    expect of_parts(next, "revision") == [13, 14, 7, 15]
    expect of_parts(next, "source_id") == [5, 5, 2, 5]
    expect ids(next, "approvals") == [10, approval_id]
    expect next.json_at("changed_positions") == `["seats"]`
  })
}

test "a lender has to be in the project and have the finish, and the choice has to be about a picked part" {
  with_rivals(team => {
    for (choice, expected) in [
      (use_from(1, "Trim", 3), `422 unused_finish ["trim"]`),
      (use_from(3, "Body", 1), `422 unused_finish ["body"]`),
      (use_from(4, "Body", 1), `422 unused_finish ["body"]`),
      (use_from(1, "Body", 4), `422 unknown_proposal ["4"]`),
      (use_from(1, "Body", 99), `422 unknown_proposal ["99"]`),
    ] {
      request = Combination { based_on: 1, finish_choices: [choice] }
      expect refusal(studio.preview_and_save(team.dee, request.json())) == expected
    }
  })
}

test "a finish that isn't there is refused with the proposal that lacks it" {
  with_rivals(team => {
    d = studio.submit(team.bo, coupe_in("#ffffff", ["roof"], "d").replace("Body", "Paint"))
    not_lent = paint(team.dee, 1, d)
    expect refusal(not_lent) == `422 unused_finish ["body"]`
    expect not_lent.text_at("error") == "the lender has no finish of that name"
    expect not_lent.int_at("details.proposal_id") == d

    request = Combination { based_on: 1, finish_choices: [rename(1, "Paint", "Ink")] }
    not_picked = studio.preview_and_save(team.dee, request.json())
    expect refusal(not_picked) == `422 unused_finish ["paint"]`
    expect not_picked.text_at("error").contains("no part that was picked")
    expect not_picked.int_at("details.proposal_id") == 1
  })
}

test "a proposal that supplies the seats can lend the color of its other parts" {
  with_rivals(team => {
    request = Combination { ..painting(1, 2), picks: [pick("seats", 2)], leave_out: ["spoiler"] }
    made = studio.preview_and_save(team.dee, request.json())
    expect texts(made, "finishes", ".color") == ["#800000", "#222222"]
    expect made.json_at("credits.1.positions") == `["seats"]`
  })
}

// ## Seeing it first

fn preview(client: TestClient, body: Str, project: Int = 1) -> Reply {
  client.post("/projects/{project}/combinations/preview", body)
}

const untitled = "\{{with_bos_seats}}"

test "a preview shows what a recolored roof would cost, before it's saved" {
  with_rivals(team => {
    with_bos_roof = Combination { based_on: 1, picks: [pick("roof", 2)] }
    expect refusal(studio.preview_and_save(team.dee, with_bos_roof.json()))
      == `409 finish_clash ["body"]`

    settled = Combination { ..with_bos_roof, finish_choices: [use_from(2, "Body", 1)] }.json()
    shown = preview(team.dee, settled)
    expect shown.status() == 200
    expect shown.json_at("parts.1").starts_with(`{"position":"roof","source_id":2,`)
    expect ids(shown, "approvals") == [1, 3, 4] and ids(shown, "open_comments") == []
    expect shown.json_at("unchecked_parts") == `["roof"]`
    expect shown.int_at("unchecked_joins.size") == 3
    expect shown.json_at("changed_positions") == `["roof"]`
    expect ids(team.dee.get("/projects/1/proposals"), "items") == [1, 2, 3]

    made = studio.preview_and_save(team.dee, settled)
    expect made.int_at("id") == 5 and of_parts(made, "revision") == [1, 13, 3, 4]
  })
}

test "an approval that depends on a recolored part doesn't stand in the preview" {
  with_rivals(team => {
    _ = approve(team.fay, 1, ["seats"], depends_on: ["roof"])
    shown = preview(team.fay, painting(1, 3).json())
    expect ids(shown, "approvals") == [3] and ids(shown, "dropped_approvals").has(13)
    expect shown.json_at("open_comments.0.is_outdated") == "true"
  })
}

test "anyone with an account can preview, with no title, and sees the reviews as they are by then" {
  with_rivals(team => {
    bo = team.bo.with_header("idempotency-key", "k")
    shown = preview(bo, untitled)
    expect shown.status() == 200 and ids(shown, "approvals") == [1, 2, 5, 10]
    expect shown.body.starts_with(`{"project_id":1,"based_on":1,`)
    expect preview(bo, "\{\"title\": null, {with_bos_seats}}").body == shown.body
    for other in [team.eve, studio.admin()] { expect preview(other, untitled).body == shown.body }

    titled = "\{\"title\": \"Mix\", {with_bos_seats}}"
    expect team.bo.post("/projects/1/combinations", titled).status() == 403
    expect team.dee.post("/projects/1/combinations", untitled).text_at("field") == "title"

    _ = team.eve.delete("/approvals/1")
    later = preview(bo, untitled)
    expect ids(later, "approvals") == [2, 5, 10] and later.json_at("unchecked_parts") == `["front"]`
    expect preview(scenarios.anonymous(), untitled).status() == 401
    expect preview(team.bo, untitled, project: 9).status() == 404
  })
}

test "a preview refuses what's malformed just as saving does, including text that Postgres can't store" {
  with_rivals(team => {
    renaming: Str =
      `"finish_choices": [{"proposal_id": 1, "name": "Body", "action": {"rename_to": "Ink"}}]`
    for fields in [
      `"based_on": "A"`,
      `"based_on": 1, "leave_out": ["Roof"]`,
      `"based_on": 1, "leave_off": []`,
      `"based_on": 1, ` + renaming.replace("Body", "\u{ad}"),
      `"based_on": 1, ` + renaming.replace("Ink", `I\u0000nk`),
    ] {
      expect save(team, fields).status() == 400
    }

    for title in [Text(" "), "x".repeat(101), "M\0x"] {
      body = json.object().text("title", title).put("based_on", 1).finish()
      expect studio.preview_and_save(team.dee, body).status() == 400
    }
  })
}

// Every row of every table, and where each sequence of ids has got to.
const everything: Sql = """
  select query_to_xml(format('table %I', tablename), true, false, '')::text
  from pg_tables where schemaname = 'public'
  union all select sequencename || ' ' || last_value from pg_sequences
  order by 1
  """

test "a preview changes nothing in the database" {
  with_rivals(team => {
    before = test_db.rows(everything)
    dee = team.dee.with_header("idempotency-key", "k")
    expect preview(dee, painting(1, 3).json()).status() == 200
    expect test_db.rows(everything) == before
    _ = save(team, `"based_on": 1`)
    expect test_db.rows(everything) != before
  })
}

test "previews that meet a withdrawal and a save each show one moment" {
  with_rivals(team => {
    before = preview(team.bo, untitled).body
    replies = tasks.map_index(6, at => match at {
      1 => team.eve.delete("/approvals/1")
      3 => team.dee.post("/projects/1/combinations", `{"title": "Mix", "based_on": 1}`)
      else => preview(team.bo, untitled)
    })

    after = preview(team.bo, untitled).body
    expect before != after and replies[3].int_at("id") == 5
    for at in [0, 2, 4, 5] {
      expect replies[at].body == before or replies[at].body == after
    }
  })
}
