// Who may call what. The other routes' scenes are beside their modules.
import server/access_test { Customer }
import server/request_search
import server/scenarios { TestClient, anonymous }
import server/test_db
import ./studio { Combination, admin, coupe, hire, with_server }

with scenarios, Keys, KeyChecks = studio.test_keys()

test "only an admin hands out tokens, and a new token ends the last one" {
  with_server(() => {
    dee = hire("dee", "director")
    expect dee.post("/projects", coupe).status() == 201
    expect anonymous().post("/projects", coupe).status() == 401
    expect dee.post("/accounts/2/token", "").status() == 403
    expect admin().post("/accounts/2/token", "").status() == 201
    expect dee.post("/projects", coupe).status() == 401
  })
}

test "colleagues see each other's names and roles, and nothing more" {
  with_server(() => {
    listed = hire("ann", "designer").get("/accounts")
    expect listed.json_at("items.1") == `{"id":2,"name":"ann","role":"designer"}`
    expect anonymous().get("/accounts").status() == 401
  })
}

// To try a case of `action`, the access test writes a combination of its own with just one pick,
// which is the set-up's first. That has to make a whole car, and have the finish that's chosen.
const only_a_front: Str = `{"name": "Buggy", "required": ["front"], "optional": ["roof", "seats"], "joins": [{"first": "front", "second": "roof"}, {"first": "roof", "second": "seats"}]}`

// Passes through each route once, so that the test below has a request that works for it.
fn set_up_team(name: Str) -> Customer {
  director = hire("{name} director", "director")
  designer = hire("{name} designer", "designer")
  engineer = hire("{name} engineer", "engineer")
  project = director.post("/projects", only_a_front).int_at("id")
  id = designer.post("/projects/{project}/proposals", studio.arrow()).int_at("id")
  _ = studio.approve(engineer, id, ["roof", "seats"])
  _ = studio.approve(engineer, id, ["roof"], depends_on: ["front", "seats"])
  _ = engineer.delete("/approvals/{studio.approve(engineer, id, ["front"]).int_at("id")}")
  director_id = studio.comment_on(director, id, ["roof"]).int_at("author_id")
  _ = studio.resolve(director, id, studio.comment_on(director, id, ["front"]).int_at("id"))

  picks = ["front", "roof", "seats"].map(position => studio.pick(position, id))
  for choice in [studio.rename(id, "midnight", "sand"), studio.use_from(id, "midnight", id)] {
    request = Combination { title: name, picks, finish_choices: [choice] }
    expect studio.preview_and_save(director, request.json(), project).status() == 201
  }

  varied = Combination { title: name, based_on: id, leave_out: ["roof", "seats"] }
  expect studio.preview_and_save(director, varied.json(), project).status() == 201

  Customer {
    people: [director, engineer, designer],
    never_changes: [
      ([director, engineer, designer], "select id, role, token_hash::text from account"),
      ([engineer, designer], "select id from project"),
      ([engineer], "select id from proposal"),
      ([designer], "select id from proposal where finish_choices is not null"),
      ([designer], "select id, withdrawn_by from approval"),
      ([director], "select id from approval"),
      ([director], "select id from proposal where finish_choices is null"),
      (
        [engineer, designer],
        """
          select comment_id, resolution.proposal_id from resolution
          join comment on comment.id = comment_id where author_id = {director_id}
          """,
      ),
    ],
  }
}

// This finds each route by itself, including any that's added later. The studio shares its data, so
// what's tested is the roles, and that a stranger gets nothing.
test "no route lets a role do another's job" {
  set_time_limit(5m)
  access_test.run(with_server, set_up_team, [:shared("/*")], read_rows: test_db.rows)
}

// The admin isn't one of the team, so nobody here can add an account or a token.
test "no run of requests breaks a rule or gets a 500" (seed: request_search.Seed) {
  set_time_limit(5m)
  for_admin: [Str] = ["POST /accounts", "POST /accounts/:id/token"]
  request_search.run(with_server, seed, set_up_team, except: for_admin, requests: 200)
}

test "a new ADMIN_TOKEN shuts out whoever had the last one" {
  with_server(() => {
    expect admin().post("/accounts/1/token", "").text_at("code") == "token_is_a_setting"
    Keys.put("ADMIN_TOKEN", "the admin's next token".bytes)
    scenarios.start([])
    expect admin().get("/accounts").status() == 401
  })
}

// The accounts are the first admin, whose token is a setting, a second admin and an engineer.
type AccountId = Int where 1 <= it <= 3
type Renewal = by_route(AccountId) | by_setting
type Renewals = List<Renewal> where it.size <= 6

test "each account has just one token that works, which is its latest" (renewals: Renewals) {
  set_time_limit(2m)
  with_server(() => {
    var holders: List<List<TestClient>> = [
      [admin()],
      [hire("al", "admin")],
      [hire("eve", "engineer")],
    ]
    for at, renewal in renewals {
      (id, token) = match renewal {
        :by_route(id) => {
          reply = (holders[0].last() else panic("it has one")).post("/accounts/{id}/token", "")
          expect reply.status() == if id == 1 { 409 } else { 201 }
          if id == 1 { continue }
          (Int(id), reply.text_at("token"))
        }
        :by_setting => {
          token = "the admin's token number {at}"
          Keys.put("ADMIN_TOKEN", token.bytes)
          scenarios.start([])
          (1, token)
        }
      }

      holders[id - 1].push(studio.with_token("holder {at}", token))
    }

    for clients in holders {
      for at, client in clients {
        expect client.get("/accounts").status() == if at == clients.size - 1 { 200 } else { 401 }
      }
    }
  })
}
