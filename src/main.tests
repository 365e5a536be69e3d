// Who may call what. The other routes' scenes are beside their modules.
import server/scenarios { anonymous }
import ./studio { admin, coupe, hire, with_server }

with scenarios, Keys, KeyChecks = studio.test_keys()

test "only an admin hands out tokens, and a new token ends the last one" {
  with_server(() => {
    dee = hire("dee", "director")
    expect dee.post("/projects", coupe).status() == 201
    expect anonymous().post("/projects", coupe).status() == 401
    expect dee.post("/accounts/2/token", "").status() == 403
    expect admin().post("/accounts/2/token", "").status() == 201
    expect dee.post("/projects", coupe).status() == 401
  })
}

test "colleagues see each other's names and roles, and nothing more" {
  with_server(() => {
    listed = hire("ann", "designer").get("/accounts")
    expect listed.json_at("items.1") == `{"id":2,"name":"ann","role":"designer"}`
    expect anonymous().get("/accounts").status() == 401
  })
}
