import keys
import tasks
import server/scenarios
import server/test_db
import ./studio { approve, arrow, ids, open_studio, refusal, with_server }

with scenarios, Keys, keys.KeyChecks = studio.test_keys()

const both_joins: Str = `[{"first":"front","second":"roof"},{"first":"roof","second":"seats"}]`

test "an engineer's approvals take parts and joins off the lists to check" {
  with_server(() => {
    team = open_studio()
    expect team.ann.post("/projects/1/proposals", arrow()).json_at("unchecked_joins") == both_joins
    expect approve(team.eve, 1, ["seats"]).status() == 201
    expect approve(team.eve, 1, ["roof", "front"]).json_at("about")
      == `[{"position":"front","revision":1},{"position":"roof","revision":2}]`

    shown = team.bo.get("/proposals/1")
    expect ids(shown, "approvals") == [1, 2]
    expect shown.json_at("unchecked_parts") == `["front","roof"]`
    expect shown.json_at("unchecked_joins") == `[{"first":"roof","second":"seats"}]`
  })
}

test "a revised part loses its approval, its joins' and those that depend on it" {
  with_server(() => {
    team = open_studio()
    _ = team.ann.post("/projects/1/proposals", arrow())
    _ = approve(team.eve, 1, ["front"])
    _ = approve(team.eve, 1, ["roof"])
    _ = approve(team.eve, 1, ["front", "roof"])
    _ = approve(team.eve, 1, ["seats"], depends_on: ["roof"])

    revised = team.ann.post("/projects/1/proposals", arrow(1).replace("arrow-roof", "glass-roof"))
    expect ids(revised, "approvals") == [1] and revised.json_at("unchecked_joins") == both_joins
    expect ids(team.ann.get("/proposals/1"), "approvals") == [1, 2, 3, 4]

    // Going back to the old shape is another revision, which nobody has approved.
    expect ids(team.ann.post("/projects/1/proposals", arrow(2)), "approvals") == [1]
  })
}

test "its engineer or a director withdraws an approval, from every proposal at once" {
  with_server(() => {
    team = open_studio()
    _ = team.ann.post("/projects/1/proposals", arrow())
    _ = approve(team.eve, 1, ["front"])
    _ = approve(team.eve, 1, ["roof"])
    expect ids(team.bo.post("/projects/1/proposals", arrow(1)), "approvals") == [1, 2]

    for other in [team.fay, team.ann] { expect other.delete("/approvals/1").status() == 403 }
    for _ in 0..2 { expect team.eve.delete("/approvals/1").status() == 204 }
    expect team.dee.delete("/approvals/2").status() == 204
    expect team.dee.delete("/approvals/3").status() == 404
    expect test_db.rows("select withdrawn_by from approval order by id") == [["5"], ["2"]]
    for id in [1, 2] {
      expect ids(team.bo.get("/proposals/{id}"), "approvals").is_empty()
    }

    expect approve(team.eve, 1, ["front"]).status() == 201
  })
}

test "an engineer can't approve one thing twice, even at the same moment" {
  with_server(() => {
    team = open_studio()
    _ = team.ann.post("/projects/1/proposals", arrow())
    orders: List<List<Text>> = [["front", "roof"], ["roof", "front"]]
    statuses = tasks.map_index(2, at => approve(team.eve, 1, orders[at]).status())
    expect statuses.sorted() == [201, 409]
    expect approve(team.fay, 1, orders[0]).status() == 201
  })
}

test "an approval pins each part that it depends on, in whatever order they're listed" {
  with_server(() => {
    team = open_studio()
    _ = team.ann.post("/projects/1/proposals", arrow())
    expect approve(team.eve, 1, ["roof"], ["seats", "front"]).json_at("depends_on")
      == `[{"position":"front","revision":1},{"position":"seats","revision":3}]`
    expect approve(team.eve, 1, ["roof"], ["front", "seats"]).status() == 409
    for model in ["arrow-front", "arrow-seats"] {
      revised = team.ann.post("/projects/1/proposals", arrow(1).replace(model, "other"))
      expect ids(revised, "approvals").is_empty()
    }
  })
}

test "only an engineer approves, and only what the proposal has" {
  with_server(() => {
    team = open_studio()
    _ = team.ann.post("/projects/1/proposals", arrow())
    for other in [team.dee, team.ann] { expect approve(other, 1, ["front"]).status() == 403 }
    expect approve(team.eve, 2, ["front"]).status() == 404
    expect approve(team.eve, 1, []).status() == 400
    expect approve(team.eve, 1, ["front", "roof", "seats"]).status() == 400
    expect refusal(approve(team.eve, 1, ["front", "seats"]))
      == `422 not_neighbors ["front","seats"]`
    expect refusal(approve(team.eve, 1, ["roof"], ["spoiler"])) == `422 empty_position ["spoiler"]`
    expect refusal(approve(team.eve, 1, ["roof"], ["roof"])) == `422 repeated_position ["roof"]`
  })
}
