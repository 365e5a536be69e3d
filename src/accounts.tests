// Accounts and their tokens. These are scenes on the real server.
import keys
import sql
import server/scenarios { TestClient, anonymous }
import ./older_builds { with_data_of }
import ./studio { admin, coupe, hire, with_server }

with scenarios, Keys, keys.KeyChecks = studio.test_keys()

test "only an admin hands out tokens, and a new token ends the last one" {
  with_server(() => {
    dee = hire("dee", "director")
    expect dee.post("/projects", coupe).status() == 201
    expect anonymous().post("/projects", coupe).status() == 401
    expect dee.post("/accounts/2/token", "").status() == 403
    expect admin().post("/accounts/2/token", "").status() == 201
    expect dee.post("/projects", coupe).status() == 401
  })
}

test "colleagues see each other's names and roles, and nothing more" {
  with_server(() => {
    listed = hire("ann", "designer").get("/accounts")
    expect listed.json_at("items.1") == `{"id":2,"name":"ann","role":"designer"}`
    expect anonymous().get("/accounts").status() == 401
  })
}

test "a token that an older build stored for the first admin stops working, and no other does" {
  stored: Sql = """
    update account set token_hash = sha256('spare') where id = 1;
    insert into account (name, role, token_hash) values ('al', 'admin', sha256('al'))
    """
  with_data_of(:before_reviews, [stored], () => {
    expect studio.with_token("spare", "spare").get("/accounts").status() == 401
    expect studio.with_token("al", "al").get("/accounts").status() == 200
  })
}

test "a new ADMIN_TOKEN shuts out whoever had the last one" {
  with_server(() => {
    expect admin().post("/accounts/1/token", "").text_at("code") == "token_is_a_setting"
    Keys.put("ADMIN_TOKEN", "the admin's next token".bytes)
    scenarios.start([])
    expect admin().get("/accounts").status() == 401
  })
}

// The accounts are the first admin, whose token is a setting, a second admin and an engineer.
type AccountId = Int where 1 <= it <= 3
type Renewal = by_route(AccountId) | by_setting
type Renewals = List<Renewal> where it.size <= 6

test "each account has just one token that works, which is its latest" (renewals: Renewals) {
  set_time_limit(2m)
  with_server(() => {
    var holders: List<List<TestClient>> = [
      [admin()],
      [hire("al", "admin")],
      [hire("eve", "engineer")],
    ]
    for at, renewal in renewals {
      (id, token) = match renewal {
        :by_route(id) => {
          reply = (holders[0].last() else panic("it has one")).post("/accounts/{id}/token", "")
          expect reply.status() == if id == 1 { 409 } else { 201 }
          if id == 1 { continue }
          (Int(id), reply.text_at("token"))
        }
        :by_setting => {
          token = "the admin's token number {at}"
          Keys.put("ADMIN_TOKEN", token.bytes)
          scenarios.start([])
          (1, token)
        }
      }

      holders[id - 1].push(studio.with_token("holder {at}", token))
    }

    for clients in holders {
      for at, client in clients {
        expect client.get("/accounts").status() == if at == clients.size - 1 { 200 } else { 401 }
      }
    }
  })
}
