import keys
import server/scenarios
import ./studio { admin, coupe, hire, refusal, with_server }

with scenarios, Keys, keys.KeyChecks = studio.test_keys()

test "a director opens a project, and nobody else can" {
  with_server(() => {
    added = hire("dee", "director").post("/projects", coupe)
    expect added.status() == 201
    expect added.json_at("required") == `["front","roof","seats"]`
    expect added.json_at("joins.2") == `{"first":"roof","second":"spoiler"}`
    for other in [hire("ann", "designer"), hire("eve", "engineer"), admin()] {
      expect other.post("/projects", coupe).status() == 403
    }
  })
}

test "a layout that contradicts itself is refused" {
  with_server(() => {
    dee = hire("dee", "director")
    for (from, to, expected) in [
      (`["spoiler"]`, `["roof"]`, `422 repeated_position ["roof"]`),
      (`"second": "seats"`, `"second": "boot"`, `422 unknown_position ["boot"]`),
      (`"second": "seats"`, `"second": "roof"`, `422 repeated_position ["roof"]`),
      (`"second": "seats"`, `"second": "front"`, `422 repeated_join ["roof","front"]`),
    ] {
      expect refusal(dee.post("/projects", coupe.replace(from, to))) == expected
    }

    expect dee.post("/projects", `{"name": "Empty", "required": []}`).status() == 400
  })
}
