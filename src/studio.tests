// Helpers for the tests that run the real server beside an empty database.
import json { Json }
import keys { FakeKeys }
import unicode
import server/db { Schema }
import server/scenarios { Reply, TestClient, as_user }
import server/test_db
import ./combinations { Pick }
import ./database
import ./main
import ./palettes { Choice }

const admin_token: Str = "the admin's token for tests"

// The test database accepts any client, so its password is empty.
pub fn test_keys() -> FakeKeys {
  FakeKeys.with_keys([("DATABASE_URL", "".bytes), ("ADMIN_TOKEN", admin_token.bytes)])
}

pub fn with_server(scene: fn()) { test_db.run(main.main, database.Migrations.steps, scene) }

pub fn with_token(name: Str, token: Str) -> TestClient {
  as_user(name).with_header("authorization", "Bearer {token}")
}

pub fn admin() -> TestClient { with_token("admin", admin_token) }

pub fn hire(name: Str, role: Str) -> TestClient {
  body = json.object().text("name", name).text("role", role).finish()
  id = admin().post("/accounts", body).int_at("id")
  with_token(name, admin().post("/accounts/{id}/token", "").text_at("token"))
}

pub const coupe: Str = `{"name": "Coupe", "required": ["front", "roof", "seats"], "optional": ["spoiler"], "joins": [{"first": "front", "second": "roof"}, {"first": "roof", "second": "seats"}, {"first": "roof", "second": "spoiler"}]}`

pub const buggy: Str = `{"name": "Buggy", "required": ["front", "roof"], "joins": [{"first": "front", "second": "roof"}]}`

// Dee directs, Ann and Bo design, and Eve and Fay are engineers. Their ids are 2 to 6.
pub data Team { dee: TestClient, ann: TestClient, bo: TestClient, eve: TestClient, fay: TestClient }

// Hires the team, and opens project 1.
pub fn open_studio(project: Str = coupe) -> Team {
  team = Team {
    dee: hire("dee", "director"),
    ann: hire("ann", "designer"),
    bo: hire("bo", "designer"),
    eve: hire("eve", "engineer"),
    fay: hire("fay", "engineer"),
  }

  expect team.dee.post("/projects", project).status() == 201
  team
}

// ## Designing

pub fn finish(name: Str, color: Str, texture: Str = "gloss") -> Text {
  json.object().text("name", name).text("color", color).text("texture", texture).finish()
}

pub fn surface(name: Str, material: Str, finish_name: Str) -> Text {
  json.object().text("name", name).text("material", material).text("finish", finish_name).finish()
}

pub fn part_with(position: Str, model: Str, surfaces: [Text]) -> Text {
  json.object()
    .text("position", position)
    .text("name", "Part")
    .text("model", model)
    .put("surfaces", array(surfaces))
    .finish()
}

pub fn part(position: Str, model: Str, finish_name: Str) -> Text {
  part_with(position, model, [surface("skin", "steel", finish_name)])
}

pub fn proposal(finishes: [Text], parts: [Text], based_on: Int? = none) -> Text {
  json.object()
    .text("title", "Proposal")
    .put("based_on", based_on)
    .put("finishes", array(finishes))
    .put("parts", array(parts))
    .finish()
}

pub fn array(items: [Text]) -> json.Tree {
  json.try_decode<json.Tree>("[{items.join(",")}]") else panic("each item is JSON")
}

// A complete coupe, whose body is a navy that it calls Midnight.
pub fn arrow(based_on: Int? = none) -> Text {
  proposal(
    [finish("Midnight", "#000080"), finish("Tan", "#d2b48c")],
    [
      part("front", "arrow-front", "Midnight"),
      part("roof", "arrow-roof", "Midnight"),
      part("seats", "arrow-seats", "Tan"),
    ],
    based_on,
  )
}

// A complete buggy, with one finish.
pub fn buggy_in(name: Str, color: Str) -> Text {
  proposal([finish(name, color)], [part("front", "nose", name), part("roof", "canopy", name)])
}

// A coupe, or some of one, whose body has this color. Each part's model is its position and the
// `style`, as in "roof-1".
pub fn coupe_in(color: Str, positions: [Str], style: Str = "1", based_on: Int? = none) -> Text {
  parts = positions.map(position => {
    part(position, "{position}-{style}", if position == "seats" { "Trim" } else { "Body" })
  })

  proposal([finish("Body", color), finish("Trim", "#222222")], parts, based_on)
}

// Adds a proposal to project 1, and returns its id.
pub fn submit(designer: TestClient, body: Str) -> Int {
  designer.post("/projects/1/proposals", body).int_at("id")
}

// ## Reviewing

pub fn approve(client: TestClient, id: Int, about: [Text], depends_on: [Text] = []) -> Reply {
  body = json.object().put("about", about).put("depends_on", depends_on).finish()
  client.post("/proposals/{id}/approvals", body)
}

pub fn comment_on(client: TestClient, id: Int, about: [Text]) -> Reply {
  body = json.object().put("about", about).text("text", "Too low.").finish()
  client.post("/proposals/{id}/comments", body)
}

pub fn resolve(client: TestClient, id: Int, comment_id: Int) -> Reply {
  client.post("/proposals/{id}/comments/{comment_id}/resolve", "")
}

// ## Combining

// The body of a request to save or preview a combination.
pub data Combination is Json {
  title: Text = "Best of all",
  based_on: Int? = none,
  picks: List<Pick> = [],
  leave_out: List<Text> = [],
  finish_choices: List<Choice> = [],
}

pub fn Combination.json(self) -> Text { json.encode(self) }

pub fn pick(position: Str, proposal_id: Int) -> Pick { Pick { position, proposal_id } }

pub fn front_and_roof(front_id: Int, roof_id: Int) -> List<Pick> {
  [pick("front", front_id), pick("roof", roof_id)]
}

pub fn rename(proposal_id: Int, name: Str, new_name: Str) -> Choice {
  Choice { proposal_id, name, action: :rename_to(new_name) }
}

pub fn use_from(proposal_id: Int, name: Str, lender_id: Int) -> Choice {
  Choice { proposal_id, name, action: :use_from(lender_id) }
}

// Asks for the base, with the color that the lender has for "Body".
pub fn painting(base_id: Int, lender_id: Int) -> Combination {
  Combination { based_on: base_id, finish_choices: [use_from(base_id, "Body", lender_id)] }
}

// Previews and saves that.
pub fn paint(director: TestClient, base_id: Int, lender_id: Int) -> Reply {
  preview_and_save(director, painting(base_id, lender_id).json())
}

// Saves a combination that has no base, without previewing it.
pub fn combine(
  client: TestClient,
  picks: [Pick],
  choices: [Choice] = [],
  project: Int = 1,
) -> Reply {
  request = Combination { picks, finish_choices: choices }
  client.post("/projects/{project}/combinations", request.json())
}

// Saves a combination. Its preview has to have given the same refusal, or else the same reply
// without the id, the author, the date and the revisions that are new.
pub fn preview_and_save(director: TestClient, body: Str, project: Int = 1) -> Reply {
  last_revision =
    test_db.rows("select max(id) from revision")[0][0]?.to_int() else panic("there are parts")
  preview = director.post("/projects/{project}/combinations/preview", body)
  saved = director.post("/projects/{project}/combinations", body)
  if saved.status() != 201 {
    expect preview.status() == saved.status() and preview.body == saved.body
    return saved
  }

  var expected = saved.body.replace("\{\"id\":{saved.int_at("id")},\"project_id\"", `{"project_id"`)
  expected = expected.replace(
    "\"author_id\":{saved.int_at("author_id")},\"created_at\":{saved.json_at("created_at")},",
    "",
  )

  for at in 0..saved.int_at("parts.size") {
    revision = saved.int_at("parts.{at}.revision")
    if revision > last_revision { expected = expected.replace("\"revision\":{revision},", "") }
  }

  expect preview.status() == 200 and preview.body == expected
  saved
}

// Likewise, for a title and these fields. They're sent as they're written, so they may be
// malformed.
pub fn save_fields(director: TestClient, fields: Str) -> Reply {
  preview_and_save(director, "\{\"title\": \"Best of all\", {fields}}")
}

// ## Reading replies

// A refusal in one line, as in `422 unknown_position ["boot"]`.
pub fn refusal(reply: Reply) -> Text {
  "{reply.status()} {reply.text_at("code")} {reply.json_at("details.names")}"
}

// The ids of the records in one of a reply's lists.
pub fn ids(reply: Reply, list: Str) -> List<Int> {
  List.filled_by(reply.int_at("{list}.size"), at => reply.int_at("{list}.{at}.id"))
}

pub fn texts(reply: Reply, list: Str, field: Str) -> List<Text> {
  List.filled_by(reply.int_at("{list}.size"), at => reply.text_at("{list}.{at}{field}"))
}

// A number that each part has, such as its "revision".
pub fn of_parts(shown: Reply, field: Str) -> List<Int> {
  List.filled_by(shown.int_at("parts.size"), at => shown.int_at("parts.{at}.{field}"))
}

// ## Characters

// What a reader would take for a space, which includes the Braille cell that has no dots.
pub fn leaves_a_gap(char: Char) -> Bool { char.is_space() or char == '\u{2800}' }

// What a reader wouldn't see at all. NUL is left out, since it's refused.
pub fn shows_nothing(char: Char) -> Bool {
  is_control = unicode.category(char) == :control and char != '\0'
  unicode.is_default_ignorable(char) or (is_control and not leaves_a_gap(char))
}
