// A director borrows a finish from any proposal. These are scenes on the real server.
import keys
import server/scenarios
import ./rivals { with_reviewed_coupes }
import ./studio { Combination, approve, coupe_in, ids, of_parts, paint, painting, pick, refusal }
import ./studio { rename, save_fields, texts, use_from }

with scenarios, Keys, keys.KeyChecks = studio.test_keys()

test "a director paints Ann's car in Cy's green, and then starts from the green car" {
  with_reviewed_coupes(team => {
    _ = approve(team.fay, 3, ["roof"])
    _ = studio.comment_on(team.fay, 3, ["roof"])
    green = paint(team.dee, 1, 3)
    expect green.status() == 201 and of_parts(green, "revision") == [13, 14, 3, 15]
    expect texts(green, "finishes", ".color") == ["#008000", "#222222"]
    expect ids(green, "approvals") == [3] and ids(green, "dropped_approvals") == [1, 2, 4, 5, 6, 7]
    expect ids(green, "open_comments") == [1] and ids(green, "dropped_comments") == []
    expect green.json_at("open_comments.0.is_outdated") == "true"
    expect texts(green, "credits", ".name") == ["ann"]

    approval_id = approve(team.eve, 5, ["roof"]).int_at("id")
    next =
      save_fields(team.dee, `"based_on": 5, "picks": [{"position": "seats", "proposal_id": 2}]`)
    expect of_parts(next, "revision") == [13, 14, 7, 15]
    expect of_parts(next, "source_id") == [5, 5, 2, 5]
    expect ids(next, "approvals") == [10, approval_id]
    expect next.json_at("changed_positions") == `["seats"]`
  })
}

test "a lender has to be in the project and have the finish, and the choice has to be about a picked part" {
  with_reviewed_coupes(team => {
    for (choice, expected) in [
      (use_from(1, "Trim", 3), `422 unused_finish ["trim"]`),
      (use_from(3, "Body", 1), `422 unused_finish ["body"]`),
      (use_from(4, "Body", 1), `422 unused_finish ["body"]`),
      (use_from(1, "Body", 4), `422 unknown_proposal ["4"]`),
      (use_from(1, "Body", 99), `422 unknown_proposal ["99"]`),
    ] {
      request = Combination { based_on: 1, finish_choices: [choice] }
      expect refusal(studio.preview_and_save(team.dee, request.json())) == expected
    }
  })
}

test "a finish that isn't there is refused with the proposal that lacks it" {
  with_reviewed_coupes(team => {
    d = studio.submit(team.bo, coupe_in("#ffffff", ["roof"], "d").replace("Body", "Paint"))
    not_lent = paint(team.dee, 1, d)
    expect refusal(not_lent) == `422 unused_finish ["body"]`
    expect not_lent.text_at("error") == "the lender has no finish of that name"
    expect not_lent.int_at("details.proposal_id") == d

    request = Combination { based_on: 1, finish_choices: [rename(1, "Paint", "Ink")] }
    not_picked = studio.preview_and_save(team.dee, request.json())
    expect refusal(not_picked) == `422 unused_finish ["paint"]`
    expect not_picked.text_at("error").contains("no part that was picked")
    expect not_picked.int_at("details.proposal_id") == 1
  })
}

test "a proposal that supplies the seats can lend the color of its other parts" {
  with_reviewed_coupes(team => {
    request = Combination { ..painting(1, 2), picks: [pick("seats", 2)], leave_out: ["spoiler"] }
    made = studio.preview_and_save(team.dee, request.json())
    expect texts(made, "finishes", ".color") == ["#800000", "#222222"]
    expect made.json_at("credits.1.positions") == `["seats"]`
  })
}
