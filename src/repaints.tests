// A director makes a repaint again. These are scenes on the real server, and most start from a car
// that was painted green and approved.
import keys
import sql
import tasks
import server/scenarios
import server/test_db
import ./older_builds { with_data_of }
import ./rivals
import ./studio { Combination, Team, approve, coupe_in, ids, of_parts, paint, painting, part, pick }
import ./studio { submit, texts, use_from, with_server }

with scenarios, Keys, keys.KeyChecks = studio.test_keys()

const all: [Str] = ["front", "roof", "seats", "spoiler"]
const navy: Str = "#000080"
const green: Str = "#008000"

// The proposals that each scene starts with, and the revisions of the last.
const a = 1
const b = 2
const c = 3
const g = 4
const revisions_of_g: List<Int> = [9, 10, 3, 11]

// Ann's A is navy, Bo's B is red, Cy's C is a green roof, and G is A in that green. Eve has
// approved G's parts (1 to 4) and joins (5 to 7).
fn with_green_car(scene: fn(Team)) {
  with_server(() => {
    team = studio.open_studio()
    _ = submit(team.ann, coupe_in(navy, all))
    _ = submit(team.bo, coupe_in("#800000", all[..3], "b"))
    _ = submit(studio.hire("cy", "designer"), coupe_in(green, ["roof"], "c"))
    expect of_parts(paint(team.dee, a, c), "revision") == revisions_of_g
    for position in all { _ = approve(team.eve, g, [position]) }
    for other in ["front", "seats", "spoiler"] { _ = approve(team.eve, g, ["roof", other]) }
    scene(team)
  })
}

// ## The same repaint

test "another director makes the same repaint after a restart, and shares its approvals" {
  with_green_car(team => {
    scenarios.kill()
    scenarios.start([])
    made = paint(studio.hire("di", "director"), a, c)
    expect made.status() == 201 and made.int_at("id") == 5
    expect of_parts(made, "revision") == revisions_of_g
    expect of_parts(made, "source_id") == [a, a, a, a]
    expect ids(made, "approvals") == [1, 2, 3, 4, 5, 6, 7]
    expect made.json_at("unchecked_parts") == "[]" and made.json_at("unchecked_joins") == "[]"
    expect texts(made, "credits", ".name") == ["ann"]
    expect made.json_at("changed_positions") == `["front","roof","spoiler"]`

    _ = team.eve.delete("/approvals/2")
    for id in [g, 5] {
      expect team.dee.get("/proposals/{id}").json_at("unchecked_parts") == `["roof"]`
    }
  })
}

test "with Bo's seats, only the seats and their join are left to check" {
  with_green_car(team => {
    request = Combination { ..painting(a, c), picks: [pick("seats", b)] }
    made = studio.preview_and_save(team.dee, request.json())
    expect of_parts(made, "revision") == [9, 10, 7, 11]
      and ids(made, "approvals") == [1, 2, 4, 5, 7]
    expect made.json_at("unchecked_parts") == `["seats"]`
    expect made.json_at("unchecked_joins") == `[{"first":"roof","second":"seats"}]`
  })
}

test "it doesn't matter what the finish is called, or who lends it" {
  with_green_car(team => {
    version = submit(team.ann, coupe_in(navy, all, based_on: a).replace("Body", "Paint"))
    d = submit(team.bo, coupe_in(green, ["roof"]).replace("Body", "Paint"))
    made = studio.preview_and_save(team.dee, painting(version, d).json().replace("Body", "Paint"))
    expect of_parts(made, "revision") == revisions_of_g and made.int_at("approvals.size") == 7
    expect texts(made, "finishes", ".name") == ["paint", "trim"]
  })
}

test "a part that's repainted to match its base hasn't changed from it" {
  with_green_car(team => {
    request = Combination {
      based_on: g,
      picks: [pick("roof", a)],
      finish_choices: [use_from(a, "Body", g)],
    }

    made = studio.preview_and_save(team.dee, request.json())
    expect of_parts(made, "revision") == revisions_of_g
    expect of_parts(made, "source_id") == [g, a, g, g]
    expect made.int_at("approvals.size") == 7 and made.json_at("changed_positions") == "[]"
  })
}

test "directors who make a new repaint at the same time all get the same revisions" {
  with_green_car(team => {
    directors = [team.dee, studio.hire("di", "director")]
    made = tasks.map_index(6, at => {
      directors[at % 2].post("/projects/1/combinations", painting(a, b).json())
    })

    expect Set.of(made.map(reply => reply.int_at("id"))).size == 6
    expect Set.of(made.map(reply => of_parts(reply, "revision"))).size == 1
    expect test_db.rows("select count(*) from revision") == [["14"]]
  })
}

test "parts that were repainted in different cars have their own approvals, and not their join's" {
  rivals.with_three_buggies((team, _) => {
    with_one_of_cys = ["roof", "front"].map(position => {
      request = Combination { ..painting(a, c), picks: [pick(position, c)] }
      studio.preview_and_save(team.dee, request.json())
    })

    [x, y] = with_one_of_cys else panic("there are two")
    _ = approve(team.eve, x.int_at("id"), ["front"])
    _ = approve(team.eve, y.int_at("id"), ["roof"])
    for car in with_one_of_cys { _ = approve(team.eve, car.int_at("id"), ["front", "roof"]) }

    made = paint(team.dee, a, c)
    expect of_parts(made, "revision")
      == [x.int_at("parts.0.revision"), y.int_at("parts.1.revision")]
    expect ids(made, "approvals") == [1, 2] and ids(made, "dropped_approvals") == []
    expect made.json_at("unchecked_parts") == "[]"
    expect made.json_at("unchecked_joins") == `[{"first":"front","second":"roof"}]`
  })
}

// ## From another color

test "a car that goes from green to red and back has its approvals again, and every open comment" {
  with_green_car(team => {
    on_green = studio.comment_on(team.fay, g, ["roof"]).int_at("id")
    red = paint(team.dee, g, b).int_at("id")
    _ = studio.resolve(team.fay, red, on_green)
    on_red = studio.comment_on(team.fay, red, ["roof"]).int_at("id")
    before = [g, red].map(id => team.dee.get("/proposals/{id}").body)

    back = paint(team.dee, red, c)
    expect of_parts(back, "revision") == revisions_of_g and back.int_at("approvals.size") == 7
    expect ids(back, "open_comments") == [on_green, on_red]
    expect [0, 1].map(at => back.json_at("open_comments.{at}.is_outdated")) == ["false", "true"]

    // The red car still has what that comment is about.
    expect studio.resolve(team.fay, back.int_at("id"), on_red).status() == 204
    expect ids(team.dee.get("/proposals/{back.int_at("id")}"), "open_comments") == [on_green]
    expect [g, red].map(id => team.dee.get("/proposals/{id}").body) == before
  })
}

test "Bo's white version keeps his credit and its comments when it's painted G's green" {
  with_green_car(team => {
    white = submit(team.bo, coupe_in("#ffffff", all, based_on: a))
    _ = studio.comment_on(team.fay, white, ["roof"])
    before = team.dee.get("/proposals/{g}").body
    made = paint(team.dee, white, c)
    expect of_parts(made, "revision") == revisions_of_g and made.int_at("approvals.size") == 7

    // So does whatever is made from it, even for a comment that comes later.
    id = made.int_at("id")
    version = submit(team.ann, coupe_in("#000000", all, based_on: id))
    _ = studio.comment_on(team.fay, white, ["front", "roof"])
    for shown in [id, version].map(each => team.dee.get("/proposals/{each}")) {
      expect texts(shown, "credits", ".name") == ["ann", "bo"]
      expect ids(shown, "open_comments") == [1, 2] and ids(shown, "dropped_comments") == []
    }

    expect team.dee.get("/proposals/{g}").body == before
  })
}

test "Ann's car gets the comments of Bo's version from a repaint of that version, but not his credit" {
  with_green_car(team => {
    white = submit(team.bo, coupe_in("#ffffff", all, based_on: a))
    _ = studio.comment_on(team.fay, white, ["roof"])
    first = paint(team.dee, white, b)
    made = paint(team.dee, a, b)
    expect of_parts(made, "revision") == of_parts(first, "revision")
    expect texts(made, "credits", ".name") == ["ann"] and ids(made, "open_comments") == [1]
  })
}

// ## Any other change

test "a copy that's sent afresh is another part, so its repaint is new" {
  with_green_car(team => {
    made = paint(team.dee, submit(team.bo, coupe_in(navy, all)), c)
    expect of_parts(made, "revision") == [16, 17, 14, 18] and ids(made, "approvals") == []
  })
}

test "a color that only a designer gave the part is a new repaint, even if a combination picked it" {
  with_green_car(team => {
    red = submit(team.ann, coupe_in("#800000", all, based_on: a))
    _ = studio.preview_and_save(team.dee, Combination { based_on: red }.json())
    expect of_parts(paint(team.dee, a, b), "revision") == [15, 16, 3, 17]
    expect of_parts(paint(team.dee, g, a), "revision") == [18, 19, 3, 20]
  })
}

test "every surface has to match, and there can't be fewer" {
  with_green_car(team => {
    skin = studio.surface("skin", "steel", "Body")
    rail = studio.surface("Rail", "steel", "Trim")
    plain = coupe_in(navy, all, based_on: a)
    with_rail = plain.replace(
      part("roof", "roof-1", "Body"),
      studio.part_with("roof", "roof-1", [skin, rail]),
    )
    roofs = [with_rail, with_rail.replace("#222222", "#333333"), plain, with_rail].map(body => {
      paint(team.dee, submit(team.ann, body), b).int_at("parts.1.revision")
    })

    expect Set.of(roofs).size == 3 and roofs[3] == roofs[0]
  })
}

test "another texture is another repaint, which can be made again too" {
  with_green_car(team => {
    e = submit(team.bo, coupe_in(green, ["roof"]).replace("gloss", "matte"))
    for _ in 0..2 {
      made = paint(team.dee, a, e)
      expect of_parts(made, "revision") == [13, 14, 3, 15] and ids(made, "approvals") == [3]
    }
  })
}

test "a roof with another model, name or surfaces is a new revision in the same green" {
  skin = studio.surface("skin", "steel", "Body")
  roof = studio.part_with("roof", "roof-1", [skin])
  other = each(
    roof.replace("roof-1", "roof-2"),
    roof.replace("Part", "Targa"),
    roof.replace("skin", "hide"),
    roof.replace("steel", "wood"),
    studio.part_with("roof", "roof-1", [skin, skin.replace("skin", "rail")]),
  )

  with_green_car(team => {
    version = submit(team.ann, coupe_in(navy, all, based_on: a).replace(roof, other))
    made = paint(team.dee, version, c)
    expect of_parts(made, "revision") == [9, 13, 3, 11] and ids(made, "approvals") == [1, 3, 4]
    expect made.json_at("unchecked_parts") == `["roof"]`
      and made.int_at("unchecked_joins.size") == 3
  })
}

test "a designer's version in the same green has new revisions" {
  with_green_car(team => {
    version = team.ann.post("/projects/1/proposals", coupe_in(green, all, based_on: a))
    expect of_parts(version, "revision") == [12, 13, 3, 14] and ids(version, "approvals") == [3]
  })
}

test "a repaint is found again whatever its text has, and however its surfaces were listed" {
  with_green_car(team => {
    odd: [Str] = ["NULL", "\"\\, \{}", "Zoë \u{1f697}\u{1}"]
    surfaces = odd.map(text => studio.surface(text, text, "Body"))
    roofs = [surfaces, surfaces.reversed()].map(listed => {
      roof = studio.part_with("roof", odd[1], listed)
      body = coupe_in(navy, all, based_on: a).replace(part("roof", "roof-1", "Body"), roof)
      paint(team.dee, submit(team.ann, body), c).int_at("parts.1.revision")
    })

    expect roofs == [13, 13]
  })
}

// ## What an older build saved

// Proposal 1 is A and 2 is C. A proposal's rows have to be added in one transaction, as `do` is.
const with_navy_car_and_green_roof: Sql = """
  do $$ begin
    insert into project (name, required, optional, joins)
    values ('Coupe', '\{front,roof,seats}', '\{spoiler}', '[]');
    insert into proposal (project_id, title, author_id) values (1, 'A', 1), (1, 'C', 1);
    insert into revision (position, name, model, earlier, designers)
    select unnest('\{front,roof,seats,spoiler,roof}'::text[]), 'Part', 'model', '\{}', '\{1}';
    insert into part select case id when 5 then 2 else 1 end, position, id from revision;
    insert into finish values
      (1, 'body', '#000080', 'gloss'), (1, 'trim', '#222222', 'gloss'),
      (2, 'body', '#008000', 'gloss');
    insert into surface
    select proposal_id, position, 'skin', 'steel',
      case position when 'seats' then 'trim' else 'body' end
    from part;
  end $$
  """

// The green request was saved as G, which is 3, and again as H, whose roof is approved. Saves can
// overlap, so here the later one has the lower revisions.
const with_twins: Sql = """
  do $$ begin
    insert into proposal (project_id, title, author_id, based_on, finish_choices)
    select 1, unnest('\{G,H}'::text[]), 1, 1,
      '[\{"proposal_id": 1, "name": "body", "action": \{"use_from": 2}}]';
    insert into revision (position, name, model, earlier, designers)
    select position, name, model, array[id], designers from generate_series(1, 2) n, revision
    where id in (1, 2, 4) order by n, id;
    insert into part
    select 3, position, id, 1 from revision where id in (9, 10, 3, 11)
    union select 4, position, id, 1 from revision where id in (6, 7, 3, 8);
    insert into finish
    select id, name, replace(color, '#000080', '#008000'), texture
    from generate_series(3, 4) id, finish where proposal_id = 1;
    insert into surface
    select id, position, name, material, finish_name
    from generate_series(3, 4) id, surface where proposal_id = 1;
    insert into approval (project_id, proposal_id, engineer_id, about, depends_on)
    values (1, 4, 1, '[\{"position": "roof", "revision": 7}]', '[]');
  end $$
  """

test "combinations that made one repaint with different revisions keep them, and the oldest's is taken" {
  with_data_of(:before_repeated_repaints, [with_navy_car_and_green_roof, with_twins], () => {
    dee = studio.hire("dee", "director")
    shown = [3, 4].map(id => dee.get("/proposals/{id}"))
    expect of_parts(shown[0], "revision") == revisions_of_g and ids(shown[0], "approvals") == []
    expect of_parts(shown[1], "revision") == [6, 7, 3, 8] and ids(shown[1], "approvals") == [1]

    expect of_parts(paint(dee, 1, 2), "revision") == revisions_of_g
    expect [3, 4].map(id => dee.get("/proposals/{id}").body) == shown.map(reply => reply.body)

    // H is that green already, so nothing is recolored.
    expect of_parts(paint(dee, 4, 2), "revision") == [6, 7, 3, 8]
  })
}
