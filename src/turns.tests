// People work in several projects at once. These are scenes on the real server.
import json
import keys
import tasks
import server/scenarios
import server/test_db
import ./studio { Team, buggy, buggy_in, finish, part, proposal, with_server }
import ./writes { Write, with_two_projects }

with scenarios, Keys, keys.KeyChecks = studio.test_keys()

const lender_count = 8

// Project 1 is a buggy. Project 2 has 50 positions, and proposal 1 fills them. The next few lend it
// their colors.
fn with_large_car(scene: fn(Team)) {
  with_server(() => {
    team = studio.open_studio(buggy)
    positions = List.filled_by(50, at => Text("p{at}"))
    _ = team.dee.post(
      "/projects",
      json.object().text("name", "Bus").put("required", positions).finish(),
    )
    parts = positions.map(position => part(position, "model", "Body"))
    _ = team.ann.post("/projects/2/proposals", proposal([finish("Body", "#000080")], parts))
    for n in 0..lender_count {
      _ = team.ann.post(
        "/projects/2/proposals",
        proposal([finish("Body", "#00000{n}")], parts[..1]),
      )
    }

    scene(team)
  })
}

// Sends that many repaints at once, while Bo submits to the other project every 200 ms.
fn expect_all_saved(team: Team, repaints: Int) {
  _ = tasks.map_index(1 + repaints, at => {
    if at > 0 {
      request = studio.painting(1, 2 + at % lender_count)
      expect team.dee.post("/projects/2/combinations", request.json()).status() == 201
      return
    }

    for _ in 0..40 {
      began = Clock.monotonic()
      expect team.bo.post("/projects/1/proposals", buggy_in("Navy", "#000080")).status() == 201
      expect Clock.monotonic() - began < 1s
      scenarios.wait(200ms)
    }
  })
}

test "large repaints are saved while a designer submits to another project, and don't hold him up" {
  set_time_limit(2m)
  repaints = each(1, 8, 40)  // The last is more than the server has connections.
  with_large_car(team => expect_all_saved(team, repaints))
}

// A transaction that's run again takes another id. So if there's a gap, one of these lost to
// another, and could have kept losing until it failed.
test "no write has to be run again because of another, in its own project or any other" {
  set_time_limit(2m)
  kinds = [each(Write.all), each(Write.all)]
  with_two_projects(() => {
    clients = kinds.map(write => studio.hire("busy", write.role))
    replies = tasks.map_index(6, at => kinds[at % 2].send(clients[at % 2], at % 2 + 1, at / 2))
    expect replies.all(reply => reply.status() < 300)
    expect test_db.rows("""
      select sum(last_value) - (select count(*) from proposal) - (select count(*) from approval)
        - (select count(*) from comment)
      from pg_sequences
      where sequencename in ('proposal_id_seq', 'approval_id_seq', 'comment_id_seq')
      """)
      == [["0"]]
  })
}
