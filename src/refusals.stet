// Why the studio's rules refuse a request, and how the client is told.
import error
import json { Json }
import server/http
import ./finishes { FinishUse }

// A client is sent the status, the code and the message, and never the reason's own name. Two
// reasons share a code if only their advice differs.
pub table Reason    | status: u16 | code: Literal       | message: Literal {
  repeated_position | 422         | "repeated_position" | "a position is named more than once"
  unknown_position  | 422         | "unknown_position"  | "the project has no such position"
  repeated_join     | 422         | "repeated_join"     | "a join is listed more than once"
  repeated_surface  | 422         | "repeated_surface"  | "a part has two surfaces with one name"
  repeated_finish   | 422         | "repeated_finish"   | "a finish is named more than once"
  unknown_finish    | 422         | "unknown_finish"    | "there's no finish with that name"
  unknown_proposal  | 422         | "unknown_proposal"  | "the project has no such proposal"
  empty_position    | 422         | "empty_position"    | "the proposal has no part in that position"
  not_neighbors     | 422         | "not_neighbors"     | "those positions aren't neighbors"
  unused_finish     | 422         | "unused_finish"     | "no part that was picked from that proposal has that finish"
  finish_not_lent   | 422         | "unused_finish"     | "the lender has no finish of that name"
  missing_part      | 422         | "missing_part"      | "no part was picked for a required position"
  finish_clash      | 409         | "finish_clash"      | "different finishes share a name, so rename or replace one"
  saved_clash       | 409         | "finish_clash"      | "different finishes share a name within one saved proposal, so a designer's new version has to rename one"
}

// `names` has the positions, finishes or proposals that are at fault. `proposal_id` is the proposal
// that lacks a finish, or a lender whose clash has yet to be listed by `lenders.with_clash_listed`.
pub data Refusal {
  reason: Reason,
  names: List<Text> = [],
  proposal_id: Int? = none,
  clashes: List<FinishUse> = [],
}

data Details is Json { names: List<Text>, proposal_id: Int?, clashes: List<FinishUse>? }

// The details are the client's own text, so they're attached, which keeps them out of the log.
pub fn Refusal.error(self) -> error.Error {
  clashes = if @clashes.is_empty() { none } else { some(@clashes) }
  details = json.encode(Details { names: @names, proposal_id: @proposal_id, clashes })
  plain = error.new(@reason.status, "{@reason.message}", code: "{@reason.code}")
  error.with_attachment(plain, "details", details.into_bytes())
}

// Makes the response to every failure.
pub fn respond(request: http.Request, failure: error.Error) -> http.Response {
  (_, details) = failure.attachments().first() else return http.json_errors(request, failure)
  body = json.object()
    .put("error", failure.public_message())
    .put("code", failure.client_code())
    .put("details", json.decode<json.Tree>(details) catch _ { panic("the details are JSON") })

  http.json(failure.status, body.finish())
}
