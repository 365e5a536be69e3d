// People work in several projects at once. These are scenes on the real server.
import json
import keys
import tasks
import server/scenarios
import ./studio { Team, buggy, buggy_in, finish, part, proposal, with_server }

with scenarios, Keys, keys.KeyChecks = studio.test_keys()

const lender_count = 8

// Project 1 is a buggy. Project 2 has 50 positions, and proposal 1 fills them. The next few lend it
// their colors.
fn with_large_car(scene: fn(Team)) {
  with_server(() => {
    team = studio.open_studio(buggy)
    positions = List.filled_by(50, at => Text("p{at}"))
    _ = team.dee.post(
      "/projects",
      json.object().text("name", "Bus").put("required", positions).finish(),
    )
    parts = positions.map(position => part(position, "model", "Body"))
    _ = team.ann.post("/projects/2/proposals", proposal([finish("Body", "#000080")], parts))
    for n in 0..lender_count {
      _ = team.ann.post(
        "/projects/2/proposals",
        proposal([finish("Body", "#00000{n}")], parts[..1]),
      )
    }

    scene(team)
  })
}

// Sends that many repaints at once, while Bo submits to the other project every 200 ms.
fn expect_all_saved(team: Team, repaints: Int) {
  _ = tasks.map_index(1 + repaints, at => {
    if at > 0 {
      request = studio.painting(1, 2 + at % lender_count)
      expect team.dee.post("/projects/2/combinations", request.json()).status() == 201
      return
    }

    for _ in 0..40 {
      began = Clock.monotonic()
      expect team.bo.post("/projects/1/proposals", buggy_in("Navy", "#000080")).status() == 201
      expect Clock.monotonic() - began < 1s
      scenarios.wait(200ms)
    }
  })
}

test "large repaints are saved while a designer submits to another project, and don't hold him up" {
  set_time_limit(2m)
  repaints = each(1, 8, 40)  // The last is more than the server has connections.
  with_large_car(team => expect_all_saved(team, repaints))
}
