// Loading a proposal's parts as they were saved. These are scenes on the real server.
import keys
import sql
import server/scenarios
import ./older_builds { with_data_of }
import ./studio { comment_on, open_studio, with_server }
import ./writes { outcome }

with scenarios, Keys, keys.KeyChecks = studio.test_keys()

test "a part's own history and designers are shown, and come along when it's picked" {
  with_server(() => {
    team = open_studio(`{"name": "Canopy", "required": ["roof"], "joins": []}`)
    roof =
      studio.proposal([studio.finish("Body", "#000080")], [studio.part("roof", "targa", "Body")])
    for _ in 0..2 { _ = team.ann.post("/projects/1/proposals", roof) }
    _ = comment_on(team.eve, 2, ["roof"])
    expect outcome([
      "insert into proposal (project_id, title, author_id) values (1, 'Own', 3)",
      "insert into part values (3, 'roof', 1, 1, '\{2}', '\{3,4}')",
      "insert into finish values (3, 'body', '#000080', 'gloss')",
      "insert into surface values (3, 'roof', 'skin', 'steel', 'body')",
    ]) == "saved"

    picked = team.dee.post("/projects/1/combinations", `{"title": "Best of all", "based_on": 3}`)
    for shown in [team.dee.get("/proposals/3"), picked] {
      expect shown.int_at("parts.0.revision") == 1 and studio.ids(shown, "open_comments") == [1]
      expect studio.texts(shown, "credits", ".name") == ["ann", "bo"]
    }

    first = team.dee.get("/proposals/1")
    expect first.int_at("open_comments.size") == 0 and first.int_at("credits.size") == 1
  })
}

// The tests' database sorts text by its bytes, and most real ones sort it as a dictionary does.
test "an unchanged part keeps its revision, however the database sorts its surfaces' names" {
  // A column can't be altered once a rule reads it, so the server runs the later steps afterward.
  as_dictionary: Sql = `alter table surface alter name type text collate "und-x-icu"`
  with_data_of(:before_reviews, [as_dictionary], () => {
    team = open_studio()
    finishes = [studio.finish("Red", "#ff0000")]
    surfaces = ["arch", "Zinc strip"].map(name => studio.surface(name, "steel", "Red"))
    parts = [studio.part_with("roof", "targa", surfaces)]
    _ = team.ann.post("/projects/1/proposals", studio.proposal(finishes, parts))
    again = team.bo.post("/projects/1/proposals", studio.proposal(finishes, parts, based_on: 1))
    expect again.int_at("parts.0.revision") == 1 and again.int_at("credits.size") == 1
  })
}
