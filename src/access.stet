// Who is calling, and what they may write. Everyone in the studio may read everything. A statement
// takes each table from one of these functions, so a write needs the caller that it asks for.

import error
import json { Json }
import keys
import sql { Row }
import server/auth
import server/http { SignedIn, Staff }
import server/row_ids
import server/tables
import server/verbs { NoDatabase }

// ## Callers

// The library knows a role by its number, and takes the last for its staff. The others have no
// rank: a director can't approve, and an engineer can't design.
pub type Role = designer | engineer | director | admin
pub Role is Json
pub Role is Row

// The first migration adds this account.
const admin_id: Str = "1"

data TokenOwner is Row { id: Int, role: Role }

// The admin's token is a setting. Every other is stored, as its hash.
pub fn sign_in(request: http.SignInRequest, admin_token: keys.Key) -> auth.SignIn<Text> {
  proof = auth.verify_key("ADMIN_TOKEN", request.bearer(), admin_token) catch e {
    return auth.key_unavailable(e)
  }

  if proof is not none {
    return auth.by_proof_lookup(proof, _ => :found(copy admin_id, Int(Role.admin)))
  }

  auth.by_hash(request.bearer(), hash => {
    owner = Accounts.whole().find_by_token<TokenOwner>("token_hash", hash) else return :unknown
    :found("{owner.id}", Int(owner.role))
  })
}

pub fn account_id(caller: SignedIn<Text>) -> Int {
  caller.id.to_int() else panic("sign_in gives each caller a number")
}

// Returns the caller's id, if they have this role.
fn id_in_role(caller: SignedIn<Text>, role: Role) -> Int {
  claim succeeds == (caller.role == Int(role))

  if caller.role != Int(role) { fail error.forbidden("this needs the role {role}") }
  account_id(caller)
}

pub check Director { pub id: Int }

pub Director is verbs.Caller<Text> {
  checks = ["director"]
  fn admit(take by: SignedIn<Text>, _given: (), edit _tx: NoDatabase) -> Director {
    Director { id: id_in_role(by, :director) }
  }
}

// ## Tables

pub type Accounts {}

// What everyone may know of an account, which leaves out its token.
pub data Colleague is Json, Row { id: Int, name: Text, role: Role }

Accounts is tables.Unowned {
  name = "account"
  Public = Colleague
}

pub fn colleagues() -> sql.Rows<Colleague> { Accounts.readable() }

pub fn accounts_for_staff(staff: Staff<Text>) -> sql.Writable<Accounts, sql.Everyone> {
  Accounts.whole().for_staff(staff)
}

pub type Projects {}
Projects is tables.Shared { name = "project" }

// A change that replies with a row's text has to have the row's `Id`, which this line allows.
pub Projects is row_ids.Table {
  Key = Int
  fn column() -> row_ids.Column { Projects.whole().ids_in("id") }
}

pub fn projects() -> sql.Rows<Projects> { Projects.rows().read_only() }
pub fn projects_for(_: Director) -> sql.Writable<Projects, sql.Everyone> { Projects.rows() }
