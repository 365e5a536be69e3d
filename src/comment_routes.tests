import keys
import tasks
import server/scenarios
import ./rivals
import ./studio { arrow, comment_on, ids, open_studio, refusal, resolve, with_server }

with scenarios, Keys, keys.KeyChecks = studio.test_keys()

test "a comment follows a revised part, and is resolved only from that revision on" {
  with_server(() => {
    team = open_studio()
    _ = team.ann.post("/projects/1/proposals", arrow())
    added = comment_on(team.eve, 1, ["roof"])
    expect added.status() == 201
      and team.bo.get("/proposals/1").json_at("open_comments.0") == added.body

    revised = team.ann.post("/projects/1/proposals", arrow(1).replace("arrow-roof", "tall-roof"))
    expect revised.json_at("open_comments.0.is_outdated") == "true"
    expect resolve(team.eve, 2, 1).status() == 204
    expect ids(team.ann.get("/proposals/2"), "open_comments").is_empty()
    expect ids(team.ann.get("/proposals/1"), "open_comments") == [1]
  })
}

test "only its author or a director resolves a comment, and both may at once" {
  with_server(() => {
    team = open_studio()
    _ = team.ann.post("/projects/1/proposals", arrow())
    _ = comment_on(team.eve, 1, ["roof", "front"])
    for other in [team.ann, team.fay] { expect resolve(other, 1, 1).status() == 403 }
    expect ids(team.ann.get("/proposals/1"), "open_comments") == [1]

    closers = [team.eve, team.dee]
    expect tasks.map_index(2, at => resolve(closers[at], 1, 1).status()) == [204, 204]
    expect ids(team.ann.get("/proposals/1"), "open_comments").is_empty()
  })
}

test "a comment has to be about something that the proposal has" {
  with_server(() => {
    team = open_studio()
    for _ in 0..2 { _ = team.ann.post("/projects/1/proposals", arrow()) }
    expect refusal(comment_on(team.bo, 1, ["spoiler"])) == `422 empty_position ["spoiler"]`
    expect comment_on(team.bo, 3, ["roof"]).status() == 404
    expect comment_on(team.bo, 1, ["roof"]).status() == 201
    expect resolve(team.bo, 2, 1).status() == 404 and resolve(team.bo, 1, 2).status() == 404
  })
}

test "a comment that a car never had gets 404 before 403, and one that's resolved still gets 403" {
  rivals.with_three_buggies((team, _) => {
    _ = comment_on(team.eve, 1, ["roof"])
    expect resolve(team.bo, 2, 1).status() == 404 and resolve(team.bo, 1, 1).status() == 403
    expect resolve(team.eve, 1, 1).status() == 204
    expect resolve(team.bo, 1, 1).status() == 403 and resolve(team.dee, 1, 1).status() == 204
  })
}
