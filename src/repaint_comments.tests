// Which comments are open in a repeated repaint. These are scenes on the real server.
import json
import keys
import server/scenarios { Reply, TestClient }
import server/test_db
import ./palettes { Choice }
import ./studio { Team, comment_on, finish, ids, part, proposal, resolve, with_server }

with scenarios, Keys, keys.KeyChecks = studio.test_keys()

// Ann's A is navy. Bo's B lends its red, and Cy's C its green.
const a = 1
const red = 2
const green = 3

fn car(color: Str, front: Str, roof: Str, based_on: Int? = none) -> Text {
  parts = [part("front", front, "Body"), part("roof", roof, "Body")]
  proposal([finish("Body", color)], parts, based_on)
}

fn with_rivals(scene: fn(Team, TestClient)) {
  with_server(() => {
    (team, cy) = (studio.open_studio(studio.buggy), studio.hire("cy", "designer"))
    _ = team.ann.post("/projects/1/proposals", car("#000080", "front-a", "roof-a"))
    _ = team.bo.post("/projects/1/proposals", car("#800000", "front-b", "roof-b"))
    _ = cy.post("/projects/1/proposals", car("#008000", "front-c", "roof-c"))
    scene(team, cy)
  })
}

// Saves the car in the lender's color, and checks its preview against the reply.
fn paint(team: Team, id: Int, lender: Int) -> Int {
  choices = [Choice { proposal_id: id, name: "Body", action: :use_from(lender) }]
  body = json.object().text("title", "Painted").put("based_on", id).put("finish_choices", choices)
  studio.preview_and_save(team.dee, body.finish()).int_at("id")
}

fn show(team: Team, id: Int) -> Reply { team.dee.get("/proposals/{id}") }
fn open_in(team: Team, id: Int) -> List<Int> { ids(show(team, id), "open_comments") }

fn revisions(team: Team, id: Int) -> List<Int> {
  shown = show(team, id)
  [shown.int_at("parts.0.revision"), shown.int_at("parts.1.revision")]
}

test "a resolution counts for a car's revisions even if the comment isn't open there, and only once" {
  with_rivals((team, _) => {
    _ = comment_on(team.eve, a, ["roof"])
    r = paint(team, a, red)
    expect resolve(team.eve, r, 1).status() == 204
    (h, g) = (paint(team, r, green), paint(team, a, green))
    expect revisions(team, h) == revisions(team, g)
    expect open_in(team, g) == [1] and open_in(team, h) == []

    expect resolve(team.eve, h, 1).status() == 204
    expect open_in(team, g) == [] and open_in(team, a) == [1]
    for id in [h, g, r] { expect resolve(team.dee, id, 1).status() == 204 }
    expect test_db.rows("select count(*) from resolution") == [["2"]]
  })
}
