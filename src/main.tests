// Tries every route as every kind of caller. Each route's own scenes are beside its module.
import server/access_test { Customer }
import server/request_search
import server/scenarios
import server/test_db
import ./studio { Combination, hire, with_server }

with scenarios, Keys, KeyChecks = studio.test_keys()

// To try a case of `action`, the access test writes a combination of its own with just one pick,
// which is the set-up's first. That has to make a whole car, and have the finish that's chosen.
const only_a_front: Str = `{"name": "Buggy", "required": ["front"], "optional": ["roof", "seats"], "joins": [{"first": "front", "second": "roof"}, {"first": "roof", "second": "seats"}]}`

// Passes through each route once, so that the test below has a request that works for it.
fn set_up_team(name: Str) -> Customer {
  director = hire("{name} director", "director")
  designer = hire("{name} designer", "designer")
  engineer = hire("{name} engineer", "engineer")
  project = director.post("/projects", only_a_front).int_at("id")
  id = designer.post("/projects/{project}/proposals", studio.arrow()).int_at("id")
  _ = studio.approve(engineer, id, ["roof", "seats"])
  _ = studio.approve(engineer, id, ["roof"], depends_on: ["front", "seats"])
  _ = engineer.delete("/approvals/{studio.approve(engineer, id, ["front"]).int_at("id")}")
  director_id = studio.comment_on(director, id, ["roof"]).int_at("author_id")
  _ = studio.resolve(director, id, studio.comment_on(director, id, ["front"]).int_at("id"))

  picks = ["front", "roof", "seats"].map(position => studio.pick(position, id))
  for choice in [studio.rename(id, "midnight", "sand"), studio.use_from(id, "midnight", id)] {
    request = Combination { title: name, picks, finish_choices: [choice] }
    expect studio.preview_and_save(director, request.json(), project).status() == 201
  }

  varied = Combination { title: name, based_on: id, leave_out: ["roof", "seats"] }
  expect studio.preview_and_save(director, varied.json(), project).status() == 201

  Customer {
    people: [director, engineer, designer],
    never_changes: [
      ([director, engineer, designer], "select id, role, token_hash::text from account"),
      ([engineer, designer], "select id from project"),
      ([engineer], "select id from proposal"),
      ([designer], "select id from proposal where finish_choices is not null"),
      ([designer], "select id, withdrawn_by from approval"),
      ([director], "select id from approval"),
      ([director], "select id from proposal where finish_choices is null"),
      (
        [engineer, designer],
        """
          select comment_id, resolution.proposal_id from resolution
          join comment on comment.id = comment_id where author_id = {director_id}
          """,
      ),
    ],
  }
}

// This finds each route by itself, including any that's added later. The studio shares its data, so
// what's tested is the roles, and that a stranger gets nothing.
test "no route lets a role do another's job" {
  set_time_limit(5m)
  access_test.run(with_server, set_up_team, [:shared("/*")], read_rows: test_db.rows)
}

// The admin isn't one of the team, so nobody here can add an account or a token.
test "no run of requests breaks a rule or gets a 500" (seed: request_search.Seed) {
  set_time_limit(5m)
  for_admin: [Str] = ["POST /accounts", "POST /accounts/:id/token"]
  request_search.run(with_server, seed, set_up_team, except: for_admin, requests: 200)
}
