import keys
import server/scenarios
import ./studio { admin, coupe, hire, refusal, with_server }

with scenarios, Keys, keys.KeyChecks = studio.test_keys()

test "a director opens a project, and nobody else can" {
  with_server(() => {
    added = hire("dee", "director").post("/projects", coupe)
    expect added.status() == 201
    expect added.json_at("required") == `["front","roof","seats"]`
    expect added.json_at("joins.2") == `{"first":"roof","second":"spoiler"}`
    for other in [hire("ann", "designer"), hire("eve", "engineer"), admin()] {
      expect other.post("/projects", coupe).status() == 403
    }
  })
}

test "a layout that contradicts itself is refused" {
  with_server(() => {
    dee = hire("dee", "director")
    for (from, to, expected) in [
      (`["spoiler"]`, `["roof"]`, `422 repeated_position ["roof"]`),
      (`"second": "seats"`, `"second": "boot"`, `422 unknown_position ["boot"]`),
      (`"second": "seats"`, `"second": "roof"`, `422 repeated_position ["roof"]`),
      (`"second": "seats"`, `"second": "front"`, `422 repeated_join ["roof","front"]`),
    ] {
      expect refusal(dee.post("/projects", coupe.replace(from, to))) == expected
    }

    expect dee.post("/projects", `{"name": "Empty", "required": []}`).status() == 400
  })
}

test "anyone in the studio reads the projects, a page at a time" {
  with_server(() => {
    (dee, ann) = (hire("dee", "director"), hire("ann", "designer"))
    added = dee.post("/projects", coupe)
    _ = dee.post("/projects", `{"name": "Van", "required": ["box"]}`)
    expect ann.get("/projects/1").body == added.body
    expect ann.get("/projects/3").status() == 404

    next = ann.get("/projects?limit=1").text_at("next")
    expect ann.get("/projects?after={next}").text_at("items.0.name") == "Van"
  })
}
