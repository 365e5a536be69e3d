// Which comments are open in a repeated repaint. These are scenes on the real server.
import keys
import sql
import tasks
import server/scenarios { Reply, TestClient }
import server/test_db
import ./older_builds { with_data_of }
import ./rivals { buggy_with, with_three_buggies }
import ./studio { Combination, Team, comment_on, ids, of_parts, paint, resolve }

with scenarios, Keys, keys.KeyChecks = studio.test_keys()

// The proposals that each scene starts with. The last two lend their colors.
const a = 1
const red = 2
const green = 3

// Submits a version of A, or of one of its versions, with this roof.
fn revise(designer: TestClient, base: Int, roof: Str) -> Int {
  studio.submit(designer, buggy_with("#000080", "front-a", roof, base))
}

fn show(team: Team, id: Int) -> Reply { team.dee.get("/proposals/{id}") }
fn open_in(team: Team, id: Int) -> List<Int> { ids(show(team, id), "open_comments") }

fn revisions(team: Team, id: Int) -> List<Int> { of_parts(show(team, id), "revision") }

test "a repeated repaint has the comments of the car that first made it, even later ones" {
  with_three_buggies((team, cy) => {
    v = revise(team.bo, a, "roof-2")
    _ = comment_on(team.eve, v, ["roof"])
    _ = comment_on(team.eve, v, ["front", "roof"])
    g = paint(team.dee, v, green).int_at("id")
    subjects: List<List<Text>> = [["front"], ["roof"], ["front", "roof"]]
    for about in subjects { _ = studio.approve(team.eve, g, about) }
    w = revise(cy, a, "roof-2")
    k = paint(team.dee, w, green).int_at("id")

    shown = show(team, k)
    expect revisions(team, k) == revisions(team, g) and ids(shown, "approvals") == [1, 2, 3]
    expect ids(shown, "open_comments") == [1, 2] and ids(shown, "dropped_comments") == []
    expect [0, 1].all(at => shown.json_at("open_comments.{at}.is_outdated") == "true")
    expect studio.texts(shown, "credits", ".name") == ["ann", "cy"]
    expect shown.int_at("parts.1.source_id") == w and open_in(team, w) == []

    _ = comment_on(team.eve, v, ["roof"])
    expect open_in(team, g) == [1, 2, 3] and open_in(team, k) == [1, 2, 3]
    expect resolve(team.eve, k, 1).status() == 204
    expect open_in(team, g) == [2, 3] and open_in(team, k) == [2, 3]
    expect open_in(team, v) == [1, 2, 3]

    // The first doesn't follow the later one.
    _ = comment_on(team.eve, w, ["roof"])
    expect open_in(team, g) == [2, 3] and open_in(team, k) == [2, 3, 4]
    expect resolve(team.eve, g, 4).status() == 404
  })
}

test "undoing a fix and repainting reopens its comment, also in whatever is made from that" {
  with_three_buggies((team, _) => {
    _ = comment_on(team.eve, a, ["roof"])
    g = paint(team.dee, a, green).int_at("id")
    f = revise(team.ann, a, "roof-2")
    _ = resolve(team.eve, f, 1)
    u = revise(team.ann, f, "roof-a")
    k = paint(team.dee, u, green).int_at("id")
    expect revisions(team, k) == revisions(team, g)

    version = team.ann.post("/projects/1/proposals", buggy_with("#008000", "front-a", "roof-3", k))
    for id in [k, paint(team.dee, k, red).int_at("id"), version.int_at("id")] {
      expect open_in(team, id) == [1]
    }

    for id in [f, u, paint(team.dee, f, green).int_at("id")] { expect open_in(team, id) == [] }
  })
}

test "a comment is only listed as dropped if it's open in a proposal that a part was picked from" {
  with_three_buggies((team, cy) => {
    v = revise(team.bo, a, "roof-2")
    _ = comment_on(team.eve, v, ["front", "roof"])
    _ = paint(team.dee, v, green)
    w = revise(cy, a, "roof-2")
    k = paint(team.dee, w, green).int_at("id")
    expect open_in(team, k) == [1]

    picks = [studio.pick("front", green)]
    x = studio.preview_and_save(team.dee, Combination { based_on: k, picks }.json())
    y = studio.preview_and_save(team.dee, Combination { ..studio.painting(w, green), picks }.json())
    expect of_parts(x, "revision") == of_parts(y, "revision")
    expect ids(x, "open_comments") == [] and ids(y, "open_comments") == []
    expect ids(x, "dropped_comments") == [1] and ids(y, "dropped_comments") == []
    expect x.json_at("dropped_comments.0.changed") == `["front"]`
  })
}

// The first of those scenes, as the build before this rule saved it, as far as K. The proposals are
// A, V, G, W and K. A proposal's rows have to be added in one transaction, as `do` is.
const with_hidden_comments: Sql = """
  do $$ begin
    insert into account (name, role) select unnest('\{ann,bo,cy}'::text[]), 'designer';
    insert into project (name, required, optional, joins)
    values ('Buggy', '\{front,roof}', '\{}', '[\{"first": "front", "second": "roof"}]');
    insert into proposal (project_id, title, author_id, based_on, finish_choices) values
      (1, 'A', 2, null, null), (1, 'V', 3, null, null), (1, 'G', 1, 2, '[]'),
      (1, 'W', 4, null, null), (1, 'K', 1, 4, '[]');
    insert into revision (position, name, model, earlier, designers) values
      ('front', 'Part', 'front-a', '\{}', '\{2}'), ('roof', 'Part', 'roof-a', '\{}', '\{2}'),
      ('roof', 'Part', 'roof-2', '\{2}', '\{2,3}'),
      ('front', 'Part', 'front-a', '\{1}', '\{2}'), ('roof', 'Part', 'roof-2', '\{2,3}', '\{2,3}'),
      ('roof', 'Part', 'roof-2', '\{2}', '\{2,4}');
    insert into part values
      (1, 'front', 1, null, null, null), (1, 'roof', 2, null, null, null),
      (2, 'front', 1, 1, null, null), (2, 'roof', 3, 1, null, null),
      (3, 'front', 4, 2, null, null), (3, 'roof', 5, 2, null, null),
      (4, 'front', 1, 1, null, null), (4, 'roof', 6, 1, null, null),
      (5, 'front', 4, 4, null, null), (5, 'roof', 5, 4, '\{2,6}', '\{2,4}');
    insert into finish
    select id, 'body', case when id in (3, 5) then '#008000' else '#000080' end, 'gloss'
    from proposal;
    insert into surface select proposal_id, position, 'skin', 'steel', 'body' from part;
    insert into comment (project_id, proposal_id, author_id, about, text) values
      (1, 2, 1, '[\{"position": "roof", "revision": 3}]', 'The weld cracks.'),
      (1, 2, 1, '[\{"position": "front", "revision": 1}, \{"position": "roof", "revision": 3}]', 'A gap.');
    insert into approval (project_id, proposal_id, engineer_id, about, depends_on)
    values (1, 3, 1, '[\{"position": "roof", "revision": 5}]', '[]');
  end $$
  """

test "a repeated repaint that's already saved gains those comments, and keeps all else" {
  // The rule on shared revisions expects one proposal at a time.
  inserts: List<Sql> = [
    "alter table part disable trigger user",
    with_hidden_comments,
    "alter table part enable trigger user",
  ]

  with_data_of(:before_repaint_index, inserts, () => {
    team = studio.open_studio()
    expect [1, 2, 3, 4, 5].map(id => open_in(team, id).size) == [0, 2, 2, 0, 2]
    shown = show(team, 5)
    expect revisions(team, 5) == [4, 5] and ids(shown, "approvals") == [1]
    expect studio.texts(shown, "credits", ".name") == ["ann", "cy"]
  })
}

test "a resolution counts for a car's revisions even if the comment isn't open there, and only once" {
  with_three_buggies((team, _) => {
    _ = comment_on(team.eve, a, ["roof"])
    r = paint(team.dee, a, red).int_at("id")
    expect resolve(team.eve, r, 1).status() == 204
    (h, g) = (paint(team.dee, r, green).int_at("id"), paint(team.dee, a, green).int_at("id"))
    expect revisions(team, h) == revisions(team, g)
    expect open_in(team, g) == [1] and open_in(team, h) == []

    expect resolve(team.eve, h, 1).status() == 204
    expect open_in(team, g) == [] and open_in(team, a) == [1]
    for id in [h, g, r] { expect resolve(team.dee, id, 1).status() == 204 }
    expect test_db.rows("select count(*) from resolution") == [["2"]]
  })
}

test "resolutions that are sent at once, on cars with the same revisions, are kept once" {
  with_three_buggies((team, _) => {
    _ = comment_on(team.eve, a, ["roof"])
    cars = List.filled_by(4, _ => paint(team.dee, a, green).int_at("id"))
    expect tasks.map_index(4, at => resolve(team.eve, cars[at], 1).status()) == [204, 204, 204, 204]
    expect test_db.rows("select count(*) from resolution") == [["1"]]
  })
}
