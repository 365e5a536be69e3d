// The rival proposals that scenes on the real server start from.
import server/scenarios { TestClient }
import ./studio { Team, approve, arrow, coupe_in, finish, part, proposal, submit, with_server }

// Ann's Arrow is proposal 1, and Bo's Bolt is 2. Bolt's Midnight is `color`, and Arrow's is navy.
pub fn with_arrow_and_bolt(color: Str, scene: fn(Team)) {
  with_server(() => {
    team = studio.open_studio()
    _ = submit(team.ann, arrow())
    _ = submit(team.bo, arrow().replace("arrow", "bolt").replace("#000080", color))
    scene(team)
  })
}

// A complete buggy, whose "Body" has this color, and whose parts have these models.
pub fn buggy_with(color: Str, front: Str, roof: Str, based_on: Int? = none) -> Text {
  parts = [part("front", front, "Body"), part("roof", roof, "Body")]
  proposal([finish("Body", color)], parts, based_on)
}

// Ann's navy A is proposal 1, Bo's red B is 2 and Cy's green C is 3. The scene is also given Cy.
pub fn with_three_buggies(scene: fn(Team, TestClient)) {
  with_server(() => {
    (team, cy) = (studio.open_studio(studio.buggy), studio.hire("cy", "designer"))
    _ = submit(team.ann, buggy_with("#000080", "front-a", "roof-a"))
    _ = submit(team.bo, buggy_with("#800000", "front-b", "roof-b"))
    _ = submit(cy, buggy_with("#008000", "front-c", "roof-c"))
    scene(team, cy)
  })
}

// Ann's A is proposal 1, Bo's B is 2 and Cy's C is 3, and 4 is in another project. Eve has approved
// A's parts (1 to 4) and joins (5 to 7), then B's parts (8 to 10) and joins (11 and 12). She has a
// comment on A's roof.
pub fn with_reviewed_coupes(scene: fn(Team)) {
  with_server(() => {
    team = studio.open_studio()
    all: [Str] = ["front", "roof", "seats", "spoiler"]
    _ = submit(team.ann, coupe_in("#000080", all, "a"))
    _ = submit(team.bo, coupe_in("#800000", all[..3], "b"))
    _ = submit(studio.hire("cy", "designer"), coupe_in("#008000", ["roof"], "c"))
    _ = team.dee.post("/projects", studio.coupe)
    _ = team.ann.post("/projects/2/proposals", coupe_in("#ffffff", all, "d"))
    for (id, positions) in [(1, all), (2, all[..3])] {
      for position in positions { _ = approve(team.eve, id, [position]) }
      for other in positions {
        if other != "roof" { _ = approve(team.eve, id, ["roof", other]) }
      }
    }

    _ = studio.comment_on(team.eve, 1, ["roof"])
    scene(team)
  })
}

// The fields that ask for that A, with B's seats and no spoiler.
pub const a_with_bos_seats: Str =
  `"based_on": 1, "picks": [{"position": "seats", "proposal_id": 2}], "leave_out": ["spoiler"]`
