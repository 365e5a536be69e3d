// Who is calling, and what they may write. Everyone in the studio may read everything. A statement
// takes each table from one of these functions, so a write needs the caller that it asks for.

import error
import json { Json }
import keys
import sql { Row }
import server/auth
import server/db { Tx }
import server/http { SignedIn, Staff }
import server/row_ids
import server/tables
import server/verbs { NoDatabase }

// ## Callers

// The library knows a role by its number, and takes the last for its staff. The others have no
// rank: a director can't approve, and an engineer can't design.
pub type Role = designer | engineer | director | admin
pub Role is Json
pub Role is Row

// The first migration adds this account.
pub const first_admin_id = 1

data TokenOwner is Row { id: Int, role: Role }

// The first admin's token is a setting. Every other is stored, as its hash.
pub fn sign_in(request: http.SignInRequest, admin_token: keys.Key) -> auth.SignIn<Text> {
  proof = auth.verify_key("ADMIN_TOKEN", request.bearer(), admin_token) catch e {
    return auth.key_unavailable(e)
  }

  if proof is not none {
    return auth.by_proof_lookup(proof, _ => :found("{first_admin_id}", Int(Role.admin)))
  }

  auth.by_hash(request.bearer(), hash => {
    owner = Accounts.whole().find_by_token<TokenOwner>("token_hash", hash) else return :unknown
    :found("{owner.id}", Int(owner.role))
  })
}

pub fn account_id(caller: SignedIn<Text>) -> Int {
  caller.id.to_int() else panic("sign_in gives each caller a number")
}

// Returns the caller's id, if they have this role.
fn id_in_role(caller: SignedIn<Text>, role: Role) -> Int {
  claim succeeds == (caller.role == Int(role))

  if caller.role != Int(role) { fail error.forbidden("this needs the role {role}") }
  account_id(caller)
}

pub check Director { pub id: Int }

pub Director is verbs.Caller<Text> {
  checks = ["director"]
  fn admit(take by: SignedIn<Text>, _given: (), edit _tx: NoDatabase) -> Director {
    Director { id: id_in_role(by, :director) }
  }
}

pub check Designer { pub id: Int }

pub Designer is verbs.Caller<Text> {
  checks = ["designer"]
  fn admit(take by: SignedIn<Text>, _given: (), edit _tx: NoDatabase) -> Designer {
    Designer { id: id_in_role(by, :designer) }
  }
}

pub check Engineer { pub id: Int }

pub Engineer is verbs.Caller<Text> {
  checks = ["engineer"]
  fn admit(take by: SignedIn<Text>, _given: (), edit _tx: NoDatabase) -> Engineer {
    Engineer { id: id_in_role(by, :engineer) }
  }
}

// Someone who may close what `author_id` wrote: that person, or a director.
pub check Closer { pub id: Int }

pub fn closer(caller: SignedIn<Text>, author_id: Int) -> Closer {
  claim succeeds == (caller.id.to_int() == author_id or caller.role == Int(Role.director))
  claim if succeeds { caller.id.to_int() == result.id }

  id = account_id(caller)
  if id != author_id and caller.role != Int(Role.director) {
    fail error.forbidden("only its author or a director may do that")
  }

  Closer { id }
}

// Someone who may add a proposal.
pub check Author { pub id: Int }

pub fn Designer.author(self) -> Author { Author { id: @id } }
pub fn Director.author(self) -> Author { Author { id: @id } }

// ## Tables

pub type Accounts {}

// What everyone may know of an account, which leaves out its token.
pub data Colleague is Json, Row { id: Int, name: Text, role: Role }

Accounts is tables.Unowned {
  name = "account"
  Public = Colleague
}

pub fn colleagues() -> sql.Rows<Colleague> { Accounts.readable() }

pub fn accounts_for_staff(staff: Staff<Text>) -> sql.Writable<Accounts, sql.Everyone> {
  Accounts.whole().for_staff(staff)
}

pub type Projects {}
Projects is tables.Shared { name = "project" }

// A change that replies with a row's text has to have the row's `Id`, which this line allows.
pub Projects is row_ids.Table {
  Key = Int
  fn column() -> row_ids.Column { Projects.whole().ids_in("id") }
}

pub fn projects() -> sql.Rows<Projects> { Projects.rows().read_only() }
pub fn projects_for(_: Director) -> sql.Writable<Projects, sql.Everyone> { Projects.rows() }

// A project's writes take turns. This waits for one, and keeps it until the commit, so later
// statements see all that was saved before. Saved proposals never change, so read those first, and
// keep the turn short.
pub fn wait_for_turn(edit tx: Tx, project_id: Int) {
  _ = tx.one<Int>("select id from {Projects.rows()} where id = {project_id} for no key update")
}

pub type Proposals {}
Proposals is tables.Shared { name = "proposal" }

pub fn proposals() -> sql.Rows<Proposals> { Proposals.rows().read_only() }
pub fn proposals_for(_: Author) -> sql.Writable<Proposals, sql.Everyone> { Proposals.rows() }

pub type Revisions {}
Revisions is tables.Shared { name = "revision" }

pub fn revisions() -> sql.Rows<Revisions> { Revisions.rows().read_only() }
pub fn revisions_for(_: Author) -> sql.Writable<Revisions, sql.Everyone> { Revisions.rows() }

pub type Parts {}
Parts is tables.Shared { name = "part" }

pub fn parts() -> sql.Rows<Parts> { Parts.rows().read_only() }
pub fn parts_for(_: Author) -> sql.Writable<Parts, sql.Everyone> { Parts.rows() }

pub type Finishes {}
Finishes is tables.Shared { name = "finish" }

pub fn finishes() -> sql.Rows<Finishes> { Finishes.rows().read_only() }
pub fn finishes_for(_: Author) -> sql.Writable<Finishes, sql.Everyone> { Finishes.rows() }

pub type Surfaces {}
Surfaces is tables.Shared { name = "surface" }

pub fn surfaces() -> sql.Rows<Surfaces> { Surfaces.rows().read_only() }
pub fn surfaces_for(_: Author) -> sql.Writable<Surfaces, sql.Everyone> { Surfaces.rows() }

// The database keeps this index itself.
pub type Repaints {}
Repaints is tables.Shared { name = "repaint" }

pub fn repaints() -> sql.Rows<Repaints> { Repaints.rows().read_only() }

pub type Approvals {}

Approvals is tables.Shared {
  name = "approval"
  fixed = ["engineer_id", "about", "depends_on"]
}

pub fn approvals() -> sql.Rows<Approvals> { Approvals.rows().read_only() }
pub fn approvals_for(_: Engineer) -> sql.Writable<Approvals, sql.Everyone> { Approvals.rows() }

pub fn approvals_to_withdraw(_: Closer) -> sql.Writable<Approvals, sql.Everyone> {
  Approvals.rows()
}

pub type Comments {}
Comments is tables.Shared { name = "comment" }

pub fn comments() -> sql.Rows<Comments> { Comments.rows().read_only() }
pub fn comments_for(_: SignedIn<Text>) -> sql.Writable<Comments, sql.Everyone> { Comments.rows() }

pub type Resolutions {}
Resolutions is tables.Shared { name = "resolution" }

pub fn resolutions() -> sql.Rows<Resolutions> { Resolutions.rows().read_only() }
pub fn resolutions_for(_: Closer) -> sql.Writable<Resolutions, sql.Everyone> { Resolutions.rows() }
