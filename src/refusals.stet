// Why the studio's rules refuse a request, and how the client is told.
import error
import json { Json }
import server/http
import ./finishes { FinishUse }

pub table Reason    | status: u16 | message: Literal {
  repeated_position | 422         | "a position is named more than once"
  unknown_position  | 422         | "the project has no such position"
  repeated_join     | 422         | "a join is listed more than once"
  repeated_surface  | 422         | "a part has two surfaces with one name"
  repeated_finish   | 422         | "a finish is named more than once"
  unknown_finish    | 422         | "there's no finish with that name"
  unknown_proposal  | 422         | "the project has no such proposal"
  empty_position    | 422         | "the proposal has no part in that position"
  not_neighbors     | 422         | "those positions aren't neighbors"
  unused_finish     | 422         | "no part that was picked from that proposal has that finish"
  finish_not_lent   | 422         | "the lender has no finish of that name"
  missing_part      | 422         | "no part was picked for a required position"
  finish_clash      | 409         | "different finishes share a name, so rename or replace one"
  saved_clash       | 409         | "different finishes share a name within one saved proposal, so a designer's new version has to rename one"
}

// A reply's `code` is its reason's name, apart from two that only have their own message.
fn Reason.code(self) -> Reason {
  match self {
    :finish_not_lent => :unused_finish
    :saved_clash => :finish_clash
    else => self
  }
}

// `names` has the positions, finishes or proposals that are at fault. `proposal_id` is the proposal
// that lacks a finish.
pub data Refusal {
  reason: Reason,
  names: List<Text> = [],
  proposal_id: Int? = none,
  clashes: List<FinishUse> = [],
}

data Details is Json { names: List<Text>, proposal_id: Int?, clashes: List<FinishUse>? }

// The details are the client's own text, so they're attached, which keeps them out of the log.
pub fn Refusal.error(self) -> error.Error {
  clashes = if @clashes.is_empty() { none } else { some(@clashes) }
  details = json.encode(Details { names: @names, proposal_id: @proposal_id, clashes })
  plain = error.new(@reason.status, "{@reason.message}", code: "{@reason.code()}")
  error.with_attachment(plain, "details", details.into_bytes())
}

// Makes the response to every failure.
pub fn respond(request: http.Request, failure: error.Error) -> http.Response {
  (_, details) = failure.attachments().first() else return http.json_errors(request, failure)
  body = json.object()
    .put("error", failure.public_message())
    .put("code", failure.client_code())
    .put("details", json.decode<json.Tree>(details) catch _ { panic("the details are JSON") })

  http.json(failure.status, body.finish())
}
