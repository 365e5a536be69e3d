// Text that people type can't be blank, in any request.
import json
import keys
import sql
import server/scenarios
import ./older_builds { with_data_of }
import ./studio { buggy, buggy_in, front_and_roof, open_studio, with_server }

with scenarios, Keys, keys.KeyChecks = studio.test_keys()

fn is_refused_for(reply: scenarios.Reply, field: Str) -> Bool {
  reply.status() == 400 and reply.text_at("field") == field
}

test "a blank model, comment, title or finish's name is refused" {
  with_server(() => {
    team = open_studio(buggy)
    body = buggy_in("Navy", "#000080")
    for (text, blank, field) in [
      ("nose", " ", "parts[0].model"),
      ("Proposal", "\u{200b}", "title"),
      ("Proposal", "\u{2800}", "title"),
      ("Proposal", `\u0001`, "title"),
      ("Navy", "\u{ad}", "finishes[0].name"),
    ] {
      expect is_refused_for(
        team.ann.post("/projects/1/proposals", body.replace(text, blank)),
        field,
      )
    }

    expect team.ann.post("/projects/1/proposals", body).int_at("id") == 1
    comment = `{"about": ["roof"], "text": "\t\n"}`
    expect is_refused_for(team.eve.post("/proposals/1/comments", comment), "text")
  })
}

// For each string in the tree, returns its path, and the tree with `blank` in its place.
fn blanked(tree: json.Tree, blank: Str, path: Str = "") -> List<(Text, json.Tree)> {
  var found = List<(Text, json.Tree)>()
  match tree {
    :text(_) => found.push((path.trim_prefix("."), :text(blank)))
    :list(items) => for at, item in items {
      for (field, changed) in blanked(item, blank, "{path}[{at}]") {
        var others = copy items
        others[at] = changed
        found.push((field, :list(others)))
      }
    }
    :object(fields) => for at, name in fields.names {
      for (field, changed) in blanked(fields.values[at], blank, "{path}.{name}") {
        var others = copy tree
        _ = others.put(name, changed)
        found.push((field, others))
      }
    }
    else => {}
  }

  found
}

test "no string in any request can be blank" {
  blank = each(
    "",
    " ",
    "\t\n",
    "\u{a0}\u{3000}",
    "\u{200b}",
    " \u{ad} \u{feff}\u{e0041}",
    "\u{2800}\u{7f}",
  )
  with_server(() => {
    team = open_studio(buggy.replace(`"joins"`, `"optional": ["spoiler"], "joins"`))
    combination = `{"title": "Both", "picks": [{"position": "front", "proposal_id": 1}, {"position": "roof", "proposal_id": 1}], "leave_out": ["spoiler"], "finish_choices": [{"proposal_id": 1, "name": "Navy", "action": {"rename_to": "Ink"}}]}`
    requests: List<(scenarios.TestClient, Text, Text)> = [
      (studio.admin(), "/accounts", `{"name": "Cy", "role": "designer"}`),
      (team.dee, "/projects", studio.coupe),
      (team.ann, "/projects/1/proposals", buggy_in("Navy", "#000080")),
      (team.dee, "/projects/1/combinations", combination),
      (team.eve, "/projects/1/combinations/preview", combination),
      (team.eve, "/proposals/1/approvals", `{"about": ["roof"], "depends_on": ["front"]}`),
      (team.eve, "/proposals/1/comments", `{"about": ["roof"], "text": "Too low."}`),
    ]

    var accepted = List<Text>()
    for (client, path, body) in requests {
      expect client.post(path, body).status() == if path.ends_with("preview") { 200 } else { 201 }
      for (field, changed) in blanked(json.decode<json.Tree>(body), blank) {
        if not is_refused_for(client.post(path, changed.json()), field) { accepted.push(field) }
      }
    }

    expect accepted == []
  })
}

test "a name of one character is refused just if that's a space or is invisible" {
  set_time_limit(2m)
  for code in 0..=0x10ffff {
    char = Char.of(u32(code)) else continue
    expect is_name(" {char}\u{200b}") != (studio.leaves_a_gap(char) or studio.shows_nothing(char))
  }
}

// An older build saved this, with blank text wherever it could.
const with_blank_text: Sql = """
  insert into project (name, required, optional, joins) values (chr(173), '\{front,roof}', '\{}', '[]');
  insert into account (name, role) values (chr(173), 'designer');
  insert into proposal (project_id, title, author_id) values (1, chr(173), 2);
  insert into revision (position, name, model, earlier, designers)
  select unnest(required), chr(173), ' ', '\{}', '\{2}' from project;
  insert into part select 1, position, id from revision;
  insert into finish values (1, chr(173), '#000080', chr(173));
  insert into surface select 1, position, chr(173), chr(173), chr(173) from part;
  insert into comment (project_id, proposal_id, author_id, about, text)
  values (1, 1, 2, '[\{"position": "roof", "revision": 2}]', ' ')
  """

test "blank text that's already saved is still shown, and its parts can be picked" {
  with_data_of(:before_database_rules, [with_blank_text], () => {
    dee = studio.hire("dee", "director")
    for path in ["/accounts", "/projects", "/projects/1/proposals"] {
      expect dee.get(path).status() == 200
    }

    made = studio.combine(dee, front_and_roof(1, 1))
    expect made.status() == 201
    for shown in [dee.get("/proposals/1"), made] {
      expect shown.text_at("parts.0.model") == " " and shown.int_at("parts.0.revision") == 1
      expect shown.text_at("open_comments.0.text") == " "
    }
  })
}
