import keys
import sql
import tasks
import unicode
import server/scenarios { Reply, TestClient }
import ./older_builds { with_data_of }
import ./rivals { with_arrow_and_bolt }
import ./studio { approve, arrow, comment_on, ids, refusal }
import ./studio { pick, rename, use_from }

with scenarios, Keys, keys.KeyChecks = studio.test_keys()

// Takes the front, the roof and the seats from these proposals.
fn combine(client: TestClient, front: Int, roof: Int, seats: Int, choices: [Choice] = []) -> Reply {
  studio.combine(client, [pick("front", front), pick("roof", roof), pick("seats", seats)], choices)
}

const to_ink = rename(2, "MIDNIGHT", "Ink")
const to_navy = use_from(2, "midnight", 1)

test "a director takes the front of one proposal, the roof of another and the seats of a third" {
  with_arrow_and_bolt("#000080", team => {
    _ = studio.hire("cy", "designer")
      .post("/projects/1/proposals", arrow().replace("arrow", "comet"))
    before = [1, 2, 3].map(id => team.dee.get("/proposals/{id}").body)

    made = combine(team.dee, 1, 2, 3)
    expect made.status() == 201 and made.json_at("is_complete") == "true"
    expect [0, 1, 2].map(at => made.text_at("parts.{at}.model"))
      == ["arrow-front", "bolt-roof", "comet-seats"]
    expect [0, 1, 2].map(at => made.text_at("credits.{at}.name")) == ["ann", "bo", "cy"]
    expect made.json_at("credits.1.positions") == `["roof"]` and made.int_at("credits.size") == 3
    expect made.int_at("unchecked_joins.size") == 2 and made.int_at("finishes.size") == 2
    expect team.ann.get("/proposals/4").body == made.body
    expect [1, 2, 3].map(id => team.dee.get("/proposals/{id}").body) == before
  })
}

test "two finishes with one name are refused, and the reply says where each is used" {
  with_arrow_and_bolt("#000000", team => {
    refused = combine(team.dee, 1, 2, 2)
    expect refusal(refused) == `409 finish_clash ["midnight"]`
    expect refused.json_at("details.clashes.1")
      == `{"name":"midnight","proposal_id":2,"position":"roof","surface":"skin","color":"#000000","texture":"gloss"}`
    expect team.dee.get("/proposals/3").status() == 404

    // A finish that only the parts left behind have is no clash.
    expect combine(team.dee, 1, 1, 2).status() == 201
  })
}

// In lower case "ß" is "ss", so a name can be longer as it's kept than as it was typed.
test "a finish's name is only kept if it can be sent back in a choice" {
  with_arrow_and_bolt("#000000", team => {
    (longest, too_long) = ("ß".repeat(50), "ß".repeat(50) + "x")
    expect team.ann.post("/projects/1/proposals", arrow().replace("Tan", too_long)).status() == 400
    expect combine(team.dee, 1, 2, 2, [rename(2, "MIDNIGHT", too_long)]).status() == 400

    renamed = combine(team.dee, 1, 2, 2, [rename(2, "MIDNIGHT", longest)])
    kept = renamed.text_at("parts.1.surfaces.0.finish")
    expect kept.size == 100 and combine(team.dee, 3, 3, 3, [rename(3, kept, "Ink")]).status() == 201
  })
}

// Two rivals' fronts and roofs, as a build saved them before that limit. Both have a finish that
// was typed as 100 of "ß", in different colors.
const with_long_names: Sql = """
  insert into project values (1, 'Buggy', '\{front,roof}', '\{}', '[]');
  insert into proposal (project_id, title, author_id) values (1, 'Arrow', 1), (1, 'Bolt', 1);
  insert into revision (position, name, model, earlier, designers) values
    ('front', 'Nose', 'nose', '\{}', '\{1}'), ('roof', 'Roof', 'roof', '\{}', '\{1}');
  insert into part values (1, 'front', 1), (2, 'roof', 2);
  insert into finish select id, repeat('ss', 100), '#00000' || id, 'gloss' from proposal;
  insert into surface select proposal_id, position, 'skin', 'steel', repeat('ss', 100) from part
  """

test "a clash under a longer name, which an older build saved, is settled by the name that's shown" {
  with_data_of(:before_reviews, [with_long_names], () => {
    dee = studio.hire("dee", "director")
    picks = studio.front_and_roof(1, 2)
    shown = studio.combine(dee, picks).text_at("details.names.0")
    choice = rename(2, shown, "Ink")
    expect shown.size == 200 and studio.combine(dee, picks, [choice]).status() == 201
  })
}

// Every build has allowed 100 characters as they're typed. Older ones kept those that are
// invisible.
test "whichever letter fills a saved name, a choice that repeats what's shown is about that name" {
  set_time_limit(2m)
  for code in 0..=0x10ffff {
    letter = "{Char.of(u32(code)) else continue}"
    if finishes.canonical_name(letter) == letter or unicode.trim(letter).is_empty() { continue }
    typed = letter.repeat(100)
    shown = unicode.nfc(unicode.name_key(typed))
    expect json.decode<NewChoice>(json.encode(use_from(2, shown, 1))).choice().name
      == finishes.canonical_name(typed)
  }
}

test "a renamed finish keeps its part's approvals, and a replaced one ends them" {
  with_arrow_and_bolt("#000000", team => {
    _ = approve(team.eve, 2, ["roof"])
    _ = approve(team.eve, 2, ["roof", "seats"])
    _ = approve(team.eve, 2, ["front", "roof"])
    _ = comment_on(team.fay, 2, ["roof"])

    renamed = combine(team.dee, 1, 2, 2, [to_ink])
    expect renamed.json_at("finishes.0") == `{"name":"ink","color":"#000000","texture":"gloss"}`
    expect renamed.json_at("finish_choices.0")
      == `{"proposal_id":2,"name":"midnight","action":{"rename_to":"ink"}}`
    expect ids(renamed, "approvals") == [1, 2] and ids(renamed, "open_comments") == [1]
    expect renamed.json_at("unchecked_joins") == `[{"first":"front","second":"roof"}]`

    recolored = combine(team.dee, 1, 2, 2, [to_navy])
    expect recolored.text_at("finishes.0.color") == "#000080"
      and recolored.int_at("finishes.size") == 2
    expect ids(recolored, "approvals").is_empty() and recolored.int_at("unchecked_joins.size") == 2
    expect recolored.json_at("open_comments.0.is_outdated") == "true"
    expect recolored.json_at("credits") == renamed.json_at("credits")
  })
}

test "the reply says what the picked parts lost, and which change was the cause" {
  with_arrow_and_bolt("#000000", team => {
    _ = approve(team.eve, 1, ["roof"])  // This roof isn't picked, so the new car lost nothing.
    _ = approve(team.eve, 1, ["front", "roof"])
    _ = approve(team.eve, 2, ["roof"])
    _ = approve(team.eve, 2, ["seats"], depends_on: ["front"])
    _ = approve(team.eve, 1, ["front"])
    _ = comment_on(team.fay, 2, ["front", "roof"])
    _ = comment_on(team.fay, 2, ["roof", "seats"])
    _ = comment_on(team.fay, 2, ["front"])

    made = combine(team.dee, 1, 2, 2, [to_navy])
    expect ids(made, "approvals") == [5] and ids(made, "dropped_approvals") == [2, 3, 4]
    expect [0, 1, 2].map(at => made.json_at("dropped_approvals.{at}.changed"))
      == [`["roof"]`, `["roof"]`, `["front"]`]
    expect ids(made, "open_comments") == [2] and ids(made, "dropped_comments") == [1]
    expect made.json_at("dropped_comments.0.changed") == `["front"]`
  })
}

test "a join that's approved in one combination stands in another with the same two revisions" {
  with_arrow_and_bolt("#000080", team => {
    _ = combine(team.dee, 1, 2, 1)
    _ = approve(team.eve, 3, ["front", "roof"])
    expect ids(combine(team.dee, 3, 2, 2), "approvals") == [1]
    expect ids(combine(team.dee, 2, 3, 3), "approvals").is_empty()
  })
}

test "only a director combines, and only a whole car from the project's own proposals" {
  with_arrow_and_bolt("#000080", team => {
    _ = team.dee.post("/projects", studio.coupe)
    _ = team.ann.post("/projects/2/proposals", arrow())
    for other in [team.ann, team.eve] { expect combine(other, 1, 2, 1).status() == 403 }
    expect refusal(combine(team.dee, 1, 2, 3)) == `422 unknown_proposal ["3"]`
    expect refusal(studio.combine(team.dee, [pick("roof", 1)]))
      == `422 missing_part ["front","seats"]`
  })
}

test "directors combine while an engineer withdraws, and no result keeps the approval" {
  with_arrow_and_bolt("#000080", team => {
    _ = approve(team.eve, 2, ["roof", "seats"])
    statuses = tasks.map_index(3, at => {
      if at == 1 {
        team.eve.delete("/approvals/1").status()
      } else {
        combine(team.dee, 1, 2, 2).status()
      }
    })

    expect statuses == [201, 204, 201]
    for id in ids(team.dee.get("/projects/1/proposals"), "items") {
      expect team.dee.get("/proposals/{id}").int_at("unchecked_joins.size") == 2
    }
  })
}

test "a retry makes one whole proposal, whatever failed the first time" {
  set_time_limit(5m)
  with_arrow_and_bolt("#000000", team => {
    dee = team.dee.with_header("idempotency-key", "k")
    _ = simulate(() => combine(dee, 1, 2, 2, [to_navy]))
    expect scenarios.becomes_true(1m, () => dee.get("/projects").end is :status(200))

    again = combine(dee, 1, 2, 2, [to_navy])
    expect again.status() == 201 and again.int_at("parts.2.surfaces.size") == 1
    expect ids(dee.get("/projects/1/proposals"), "items") == [1, 2, again.int_at("id")]
  })
}

test "a repeat with the same key gets the same proposal, with its approvals as they are by then" {
  rivals.with_three_buggies((team, _) => {
    (dee, body) = (team.dee.with_header("idempotency-key", "k"), studio.painting(1, 3).json())
    id = dee.post("/projects/1/combinations", body).int_at("id")
    _ = approve(team.eve, id, ["roof"])

    again = dee.post("/projects/1/combinations", body)
    expect again.status() == 201 and again.int_at("id") == id
    expect ids(again, "approvals") == [1] and again.json_at("unchecked_parts") == `["front"]`

    page = dee.get("/projects/1/proposals?limit=3")
    expect ids(page, "items") == [1, 2, 3]
    expect ids(dee.get("/projects/1/proposals?limit=3&after={page.text_at("next")}"), "items")
      == [id]
  })
}
