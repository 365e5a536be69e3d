// Anyone in the studio comments on parts and joins.
import error
import json { Json }
import server/db { Tx }
import server/http { Created, SignedIn }
import server/row
import server/verbs { Verbs }
import ./access
import ./names { Subject }
import ./pins
import ./proposals { Proposal }
import ./reports { CommentView }
import ./reviews
import ./shares

pub fn add_routes(edit router: http.Router<Text>) {
  router.change("POST /proposals/:id/comments", add_comment)
  router.change("POST /proposals/:id/comments/:comment_id/resolve", resolve_comment)
}

type Remark = Text
  where it.char_count() <= 2000 and not names.is_blank(it),
    "must have 1 to 2,000 characters, and not be blank"

data NewComment is Json { about: Subject, text: Remark }

fn add_comment(
  caller: SignedIn<Text>,
  edit tx: Tx,
  id: Int,
  new: NewComment,
) -> Created<CommentView> {
  proposal = proposals.load(edit tx, id)
  positions = new.about.map(position => Text(position))
  about = pins.subject(proposal.layout, proposal.car, positions) catch refusal {
    fail refusal.error()
  }

  author_id = access.account_id(caller)
  added = row.required(tx.execute_one<Int>("""
    insert into {access.comments_for(caller)} (project_id, proposal_id, author_id, about, text)
    values ({proposal.heading.project_id}, {id}, {author_id}, {json.AsText(about)}, {new.text})
    returning id
    """))

  shares.check(edit tx, :comments, proposal.heading.project_id, author_id)
  Created(CommentView {
    id: added,
    author_id,
    proposal_id: id,
    about,
    text: new.text,
    is_outdated: false,
  })
}

// Settles the comment for this proposal's revisions. That's needed even if it isn't open here,
// since another car may have reached them by a way on which it is.
fn resolve_comment(caller: SignedIn<Text>, edit tx: Tx, id: Int, comment_id: Int) {
  Proposal { heading, car, .. } = proposals.load(edit tx, id)

  // Two can't both resolve it for these revisions.
  access.wait_for_turn(edit tx, heading.project_id)
  comment = error.found(reviews.find_comment(edit tx, comment_id))
  lineages = reviews.load_lineages(edit tx, heading.project_id, [comment])
  if not comment.applies_to(car, lineages) { fail error.not_found() }
  closer = access.closer(caller, comment.author_id)
  about = pins.at(car, comment.about.map(pin => pin.position)) catch _ {
    panic("a car that a comment applies to has its parts")
  }

  if comment.resolutions.has(about) { return }
  tx.execute("""
    insert into {access.resolutions_for(closer)} (comment_id, proposal_id, resolved_by, about)
    values ({comment_id}, {id}, {closer.id}, {json.AsText(about)})
    """)

  shares.check(edit tx, :resolutions, heading.project_id, closer.id)
}
