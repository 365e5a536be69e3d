// A director starts a combination from a base. These are scenes on the real server.
import keys
import sql
import server/scenarios
import ./older_builds { with_data_of }
import ./rivals { a_with_bos_seats, with_reviewed_coupes }
import ./studio { ids, of_parts, refusal, save_fields, texts }

with scenarios, Keys, keys.KeyChecks = studio.test_keys()

test "a base alone gives all of its parts, with their approvals and comments" {
  with_reviewed_coupes(team => {
    made = save_fields(team.dee, `"based_on": 1`)
    expect made.status() == 201
    expect of_parts(made, "revision") == [1, 2, 3, 4]
      and of_parts(made, "source_id") == [1, 1, 1, 1]
    expect ids(made, "approvals") == [1, 2, 3, 4, 5, 6, 7]
    expect ids(made, "open_comments") == [1]
    expect made.json_at("open_comments.0.is_outdated") == "false"
    expect made.int_at("based_on") == 1 and made.json_at("changed_positions") == "[]"
  })
}

test "a director takes Ann's car, with Bo's seats and no spoiler" {
  with_reviewed_coupes(team => {
    made = save_fields(team.dee, a_with_bos_seats)
    expect made.status() == 201 and texts(made, "credits", ".name") == ["ann", "bo"]
    expect made.json_at("credits.0.positions") == `["front","roof"]`
    expect made.json_at("credits.1.positions") == `["seats"]`
    expect ids(made, "approvals") == [1, 2, 5, 10] and made.json_at("unchecked_parts") == "[]"
    expect made.json_at("unchecked_joins") == `[{"first":"roof","second":"seats"}]`
    expect ids(made, "dropped_approvals") == [6, 7, 12]
    expect made.json_at("changed_positions") == `["seats","spoiler"]`

    scenarios.kill()
    scenarios.start([])
    expect team.eve.get("/proposals/5").body == made.body
  })
}

const all_of_b: Str = `"picks": [{"position": "front", "proposal_id": 2}, {"position": "roof", "proposal_id": 2}, {"position": "seats", "proposal_id": 2}]`

test "a base, its picks and what's left out have to make one whole car" {
  with_reviewed_coupes(team => {
    spoiler: Str = `"picks": [{"position": "spoiler", "proposal_id": 1}]`
    cases: List<(Text, Text)> = [
      (`"based_on": 1, "leave_out": ["roof"]`, `422 missing_part ["roof"]`),
      (`"based_on": 1, "leave_out": ["wing"]`, `422 unknown_position ["wing"]`),
      (`"based_on": 1, "leave_out": ["spoiler"], ` + spoiler, `422 repeated_position ["spoiler"]`),
      (`"based_on": 1, "leave_out": ["spoiler", "spoiler"]`, `422 repeated_position ["spoiler"]`),
      (`"based_on": 1, ` + spoiler.replace("1", "2"), `422 empty_position ["spoiler"]`),
      (`"based_on": 3`, `422 missing_part ["front","seats"]`),
      (`"based_on": 4, ` + all_of_b, `422 unknown_proposal ["4"]`),
      (`"based_on": 99`, `422 unknown_proposal ["99"]`),
      (`"leave_out": ["spoiler"]`, `422 missing_part ["front","roof","seats"]`),
      (`"leave_out": ["roof"], ` + all_of_b, `422 repeated_position ["roof"]`),
    ]

    for (fields, expected) in cases { expect refusal(save_fields(team.dee, fields)) == expected }
    made = save_fields(team.dee, `"based_on": 2, "leave_out": ["spoiler"]`)
    expect made.status() == 201 and of_parts(made, "revision") == [5, 6, 7]
    expect made.json_at("changed_positions") == "[]"
  })
}

test "a position has changed if just one car fills it, and not if only its finish's name differs" {
  with_reviewed_coupes(team => {
    ink: Str =
      `"finish_choices": [{"proposal_id": 2, "name": "Body", "action": {"rename_to": "Ink"}}]`
    made = save_fields(
      team.dee,
      `"based_on": 2, "picks": [{"position": "spoiler", "proposal_id": 1}], ` + ink,
    )
    expect made.json_at("changed_positions") == `["spoiler"]`

    // This base supplies no part.
    made_of_b = save_fields(team.dee, `"based_on": 3, ` + all_of_b)
    expect made_of_b.int_at("based_on") == 3
    expect made_of_b.json_at("changed_positions") == `["front","roof","seats"]`
  })
}

test "only a combination that has a base is shown with it, and only in full" {
  with_reviewed_coupes(team => {
    _ = save_fields(team.dee, `"based_on": 1`)
    for shown in [
      save_fields(team.dee, all_of_b),
      team.bo.post("/projects/1/proposals", studio.arrow(based_on: 1)),
      team.bo.get("/projects/1/proposals"),
    ] {
      expect shown.status() < 300
      expect not shown.body.contains("based_on") and not shown.body.contains("changed_positions")
    }
  })
}

const with_old_combination: Sql = """
  insert into project (name, required, optional, joins) values ('Nose', '\{front}', '\{}', '[]');
  insert into proposal (project_id, title, author_id, finish_choices) values
    (1, 'Arrow', 1, null),
    (1, 'Mix', 1, '[\{"proposal_id": 1, "name": "navy", "action": \{"rename_to": "ink"}}]');
  insert into revision (position, name, model, earlier, designers)
  values ('front', 'Nose', 'nose', '\{}', '\{1}');
  insert into part values (1, 'front', 1, null), (2, 'front', 1, 1);
  insert into finish values (1, 'navy', '#000080', 'gloss'), (2, 'ink', '#000080', 'gloss');
  insert into surface select proposal_id, 'front', 'skin', 'steel', name from finish
  """

test "a combination that an older build saved has no base, and can be one" {
  with_data_of(:before_database_rules, [with_old_combination], () => {
    team = studio.open_studio()
    shown = team.dee.get("/proposals/2")
    expect shown.text_at("finish_choices.0.name") == "navy" and not shown.body.contains("based_on")
    made = save_fields(team.dee, `"based_on": 2`)
    expect of_parts(made, "source_id") == [2] and made.text_at("finishes.0.name") == "ink"
  })
}
