import keys
import server/scenarios { kill, start }
import ./combinations { Pick }
import ./studio { arrow, finish, open_studio, part, proposal, refusal, with_server }

with scenarios, Keys, keys.KeyChecks = studio.test_keys()

test "a designer's proposal is saved, and outlasts a restart" {
  with_server(() => {
    team = open_studio()
    added = team.ann.post("/projects/1/proposals", arrow())
    expect added.status() == 201 and added.int_at("author_id") == 3
    expect added.json_at("is_complete") == "true"
    expect added.json_at("parts.0")
      == `{"position":"front","revision":1,"name":"Part","model":"arrow-front","surfaces":[{"name":"skin","material":"steel","finish":"midnight"}]}`
    expect added.json_at("finishes.0") == `{"name":"midnight","color":"#000080","texture":"gloss"}`

    kill()
    start([])
    expect team.eve.get("/proposals/1").body == added.body
  })
}

test "a proposal that lacks a required part is saved as incomplete" {
  with_server(() => {
    body = proposal([finish("Red", "#ff0000")], [part("roof", "targa", "Red")])
    added = open_studio().ann.post("/projects/1/proposals", body)
    expect added.json_at("is_complete") == "false"
    expect added.json_at("missing_positions") == `["front","seats"]`
  })
}

test "a refused proposal leaves nothing behind" {
  with_server(() => {
    team = open_studio()
    expect refusal(team.ann.post("/projects/1/proposals", arrow().replace("seats", "roof")))
      == `422 repeated_position ["roof"]`
    expect team.ann.post("/projects/1/proposals", arrow().replace("#000080", "navy")).status()
      == 400
    expect team.ann.post("/projects/2/proposals", arrow()).status() == 404
    expect team.eve.post("/projects/1/proposals", arrow()).status() == 403
    expect team.ann.get("/proposals/1").status() == 404
  })
}

test "a new version revises only what changed, and leaves the old one as it was" {
  with_server(() => {
    team = open_studio()
    first = team.ann.post("/projects/1/proposals", arrow())
    second = team.bo.post("/projects/1/proposals", arrow(1).replace("arrow-roof", "glass-roof"))
    expect [0, 1, 2].map(at => second.int_at("parts.{at}.revision")) == [1, 4, 3]
    expect second.int_at("parts.1.source_id") == 1
    expect team.ann.get("/proposals/1").body == first.body

    // Without `based_on`, parts that look the same are still new ones.
    expect team.bo.post("/projects/1/proposals", arrow()).int_at("parts.0.revision") == 5
  })
}

test "a project lists its own proposals, and can't draw on another's" {
  with_server(() => {
    team = open_studio()
    _ = team.dee.post("/projects", studio.coupe)
    _ = team.ann.post("/projects/1/proposals", arrow())
    expect refusal(team.ann.post("/projects/2/proposals", arrow(1))) == `422 unknown_proposal ["1"]`
    expect refusal(team.ann.post("/projects/1/proposals", arrow(9))) == `422 unknown_proposal ["9"]`
    expect team.eve.get("/projects/1/proposals").int_at("items.size") == 1
    expect team.eve.get("/projects/2/proposals").int_at("items.size") == 0
    expect team.eve.get("/projects/3/proposals").status() == 404
  })
}

test "a proposal is judged by its own project's positions and joins" {
  with_server(() => {
    team = open_studio()
    pickup = studio.coupe.replace("seats", "bed")
    _ = team.dee.post("/projects", pickup)
    expect refusal(team.ann.post("/projects/2/proposals", arrow()))
      == `422 unknown_position ["seats"]`
    added = team.ann.post("/projects/2/proposals", arrow().replace("seats", "bed"))
    expect added.json_at("is_complete") == "true"
    expect added.json_at("unchecked_joins.1") == `{"first":"roof","second":"bed"}`
    expect studio.approve(team.eve, 1, ["roof", "bed"]).status() == 201

    picks = ["front", "roof", "bed"].map(position => Pick { position, proposal_id: 1 })
    expect studio.combine(team.dee, picks, project: 2).int_at("unchecked_joins.size") == 1
  })
}

test "a designer who revises a part shares its credit, and one who only copies gets none" {
  with_server(() => {
    team = open_studio()
    _ = team.ann.post("/projects/1/proposals", arrow())
    for_ann = `{"designer_id":3,"name":"ann","positions":["front","roof","seats"]}`
    expect team.bo.post("/projects/1/proposals", arrow(1)).json_at("credits") == "[{for_ann}]"

    revised = team.bo.post("/projects/1/proposals", arrow(1).replace("arrow-roof", "glass-roof"))
    for_bo = `{"designer_id":4,"name":"bo","positions":["roof"]}`
    expect revised.json_at("credits") == "[{for_ann},{for_bo}]"
  })
}
