// Anyone sees a combination before it's saved. These are scenes on the real server. Many in other
// files check a preview too, by `studio.preview_and_save`.
import json
import keys
import sql
import tasks
import server/scenarios { Reply, TestClient }
import server/test_db
import ./rivals { a_with_bos_seats, with_reviewed_coupes }
import ./studio { Combination, approve, ids, of_parts, painting, pick, refusal, save_fields }

with scenarios, Keys, keys.KeyChecks = studio.test_keys()

fn preview(client: TestClient, body: Str, project: Int = 1) -> Reply {
  client.post("/projects/{project}/combinations/preview", body)
}

const untitled = "\{{a_with_bos_seats}}"

test "a preview shows what a recolored roof would cost, before it's saved" {
  with_reviewed_coupes(team => {
    with_bos_roof = Combination { based_on: 1, picks: [pick("roof", 2)] }
    expect refusal(studio.preview_and_save(team.dee, with_bos_roof.json()))
      == `409 finish_clash ["body"]`

    settled =
      Combination { ..with_bos_roof, finish_choices: [studio.use_from(2, "Body", 1)] }.json()
    shown = preview(team.dee, settled)
    expect shown.status() == 200
    expect shown.json_at("parts.1").starts_with(`{"position":"roof","source_id":2,`)
    expect ids(shown, "approvals") == [1, 3, 4] and ids(shown, "open_comments") == []
    expect shown.json_at("unchecked_parts") == `["roof"]`
    expect shown.int_at("unchecked_joins.size") == 3
    expect shown.json_at("changed_positions") == `["roof"]`
    expect ids(team.dee.get("/projects/1/proposals"), "items") == [1, 2, 3]

    made = studio.preview_and_save(team.dee, settled)
    expect made.int_at("id") == 5 and of_parts(made, "revision") == [1, 13, 3, 4]
  })
}

test "an approval that depends on a recolored part doesn't stand in the preview" {
  with_reviewed_coupes(team => {
    _ = approve(team.fay, 1, ["seats"], depends_on: ["roof"])
    shown = preview(team.fay, painting(1, 3).json())
    expect ids(shown, "approvals") == [3] and ids(shown, "dropped_approvals").has(13)
    expect shown.json_at("open_comments.0.is_outdated") == "true"
  })
}

test "anyone with an account can preview, with no title, and sees the reviews as they are by then" {
  with_reviewed_coupes(team => {
    bo = team.bo.with_header("idempotency-key", "k")
    shown = preview(bo, untitled)
    expect shown.status() == 200 and ids(shown, "approvals") == [1, 2, 5, 10]
    expect shown.body.starts_with(`{"project_id":1,"based_on":1,`)
    expect preview(bo, "\{\"title\": null, {a_with_bos_seats}}").body == shown.body
    for other in [team.eve, studio.admin()] { expect preview(other, untitled).body == shown.body }

    titled = "\{\"title\": \"Best of all\", {a_with_bos_seats}}"
    expect team.bo.post("/projects/1/combinations", titled).status() == 403
    expect team.dee.post("/projects/1/combinations", untitled).text_at("field") == "title"

    _ = team.eve.delete("/approvals/1")
    later = preview(bo, untitled)
    expect ids(later, "approvals") == [2, 5, 10] and later.json_at("unchecked_parts") == `["front"]`
    expect preview(scenarios.anonymous(), untitled).status() == 401
    expect preview(team.bo, untitled, project: 9).status() == 404
  })
}

test "a preview refuses what's malformed just as saving does, including text that Postgres can't store" {
  with_reviewed_coupes(team => {
    renaming: Str =
      `"finish_choices": [{"proposal_id": 1, "name": "Body", "action": {"rename_to": "Ink"}}]`
    for fields in [
      `"based_on": "A"`,
      `"based_on": 1, "leave_out": ["Roof"]`,
      `"based_on": 1, "leave_off": []`,
      `"based_on": 1, ` + renaming.replace("Body", "\u{ad}"),
      `"based_on": 1, ` + renaming.replace("Ink", `I\u0000nk`),
    ] {
      expect save_fields(team.dee, fields).status() == 400
    }

    for title in [Text(" "), "x".repeat(101), "M\0x"] {
      body = json.object().text("title", title).put("based_on", 1).finish()
      expect studio.preview_and_save(team.dee, body).status() == 400
    }
  })
}

// Every row of every table, and where each sequence of ids has got to.
const everything: Sql = """
  select query_to_xml(format('table %I', tablename), true, false, '')::text
  from pg_tables where schemaname = 'public'
  union all select sequencename || ' ' || last_value from pg_sequences
  order by 1
  """

test "a preview changes nothing in the database" {
  with_reviewed_coupes(team => {
    before = test_db.rows(everything)
    dee = team.dee.with_header("idempotency-key", "k")
    expect preview(dee, painting(1, 3).json()).status() == 200
    expect test_db.rows(everything) == before
    _ = save_fields(team.dee, `"based_on": 1`)
    expect test_db.rows(everything) != before
  })
}

test "previews that meet a withdrawal and a save each show one moment" {
  with_reviewed_coupes(team => {
    before = preview(team.bo, untitled).body
    replies = tasks.map_index(6, at => match at {
      1 => team.eve.delete("/approvals/1")
      3 => team.dee.post("/projects/1/combinations", `{"title": "Best of all", "based_on": 1}`)
      else => preview(team.bo, untitled)
    })

    after = preview(team.bo, untitled).body
    expect before != after and replies[3].int_at("id") == 5
    for at in [0, 2, 4, 5] {
      expect replies[at].body == before or replies[at].body == after
    }
  })
}
