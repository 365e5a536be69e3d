// Which refusal a combination gets if it has several faults. These are scenes on the real server.
import keys
import server/scenarios { Reply }
import ./rivals { with_three_buggies }
import ./studio { Combination, Team, ids, pick, refusal, rename, use_from }

with scenarios, Keys, keys.KeyChecks = studio.test_keys()

const a = 1
const b = 2
const c = 3

// Its preview has to get the same reply.
fn send(team: Team, request: Combination) -> Reply {
  studio.preview_and_save(team.dee, request.json())
}

test "a blank name is refused after an unknown base, and before a missing part" {
  with_three_buggies((team, _) => {
    blank = Combination { finish_choices: [rename(a, "\u{ad}", "Ink")] }
    expect refusal(send(team, Combination { ..blank, based_on: 99 }))
      == `422 unknown_proposal ["99"]`

    refused = send(team, Combination { ..blank, based_on: a, leave_out: ["roof"] })
    expect refused.status() == 400 and refused.text_at("field") == "finish_choices[0].name"
  })
}

test "an unknown lender is refused after a missing part, and before an earlier choice's fault" {
  with_three_buggies((team, _) => {
    request = studio.painting(a, 99)
    expect refusal(send(team, Combination { ..request, leave_out: ["roof"] }))
      == `422 missing_part ["roof"]`

    finish_choices = [rename(a, "Paint", "Ink")] + request.finish_choices
    expect refusal(send(team, Combination { ..request, finish_choices }))
      == `422 unknown_proposal ["99"]`
  })
}

test "a NUL is refused after a clash, and nothing is saved" {
  with_three_buggies((team, _) => {
    request = Combination { title: "N\0L", based_on: a, picks: [pick("roof", b)] }
    expect refusal(send(team, request)) == `409 finish_clash ["body"]`

    settled = Combination { ..request, finish_choices: [rename(b, "Body", "Ink")] }
    expect send(team, settled).status() == 400
    expect ids(team.dee.get("/projects/1/proposals"), "items") == [a, b, c]
  })
}

test "of several unknown proposals, the base is named first, and then each in the request's order" {
  with_three_buggies((team, _) => {
    finish_choices = [use_from(a, "Body", 96), use_from(b, "Body", 95)]
    unknown = Combination { picks: studio.front_and_roof(98, 97), finish_choices }
    for (request, named) in [
      (Combination { ..unknown, based_on: 99 }, 99),
      (unknown, 98),
      (Combination { ..unknown, picks: studio.front_and_roof(a, 97) }, 97),
      (Combination { ..unknown, picks: studio.front_and_roof(a, b) }, 96),
    ] {
      expect refusal(send(team, request)) == "422 unknown_proposal [\"{named}\"]"
    }
  })
}
