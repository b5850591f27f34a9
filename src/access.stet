// Who is calling, and which rows they may reach. A statement can only take a table from one of
// these functions.

import json { Json }
import keys
import sql { Row }
import server/auth
import server/http { SignedIn, Staff }
import server/row_ids
import server/tables
import server/verbs

// ## Callers

// In order of rank, since the library knows a role by its number. Each may do all that those before
// it may. The admin is what the library calls staff.
pub type Role = contributor | reviewer | admin
pub Role is Json
pub Role is Row

pub type Reviewer = verbs.HasRole<Text, 1>

expect Int(Role.reviewer) == 1

pub fn is_reviewer(caller: SignedIn<Text>) -> Bool { caller.role >= Int(Role.reviewer) }

// The first migration adds this account, which is an admin.
const admin_id: Str = "1"

data TokenOwner is Row { id: Int, role: Role }

// The admin's token is a setting. Every other is stored, as its hash.
pub fn sign_in(request: http.SignInRequest, admin_token: keys.Key) -> auth.SignIn<Text> {
  proof = auth.verify_key("ADMIN_TOKEN", request.bearer(), admin_token) catch e {
    return auth.key_unavailable(e)
  }

  if proof is not none {
    return auth.by_proof_lookup(proof, _ => :found(copy admin_id, Int(Role.admin)))
  }

  auth.by_hash(request.bearer(), hash => {
    owner = Accounts.whole().find_by_token<TokenOwner>("token_hash", hash) else return :unknown
    :found("{owner.id}", Int(owner.role))
  })
}

// ## Tables

pub type Accounts {}

Accounts is tables.OfMember {
  name = "account"
  member_column = "id"
}

pub fn accounts(admin: Staff<Text>) -> sql.Writable<Accounts, sql.Everyone> {
  Accounts.whole().for_staff(admin)
}

// There is one dictionary, and everyone who has an account works on all of it.
pub type Senses {}

Senses is tables.Shared { name = "sense" }

pub Senses is row_ids.Table {
  Key = Int
  fn column() -> row_ids.Column { Senses.whole().ids_in("id") }
}

pub fn senses(_: SignedIn<Text>) -> sql.Rows<Senses> { Senses.rows().read_only() }

// A contributor's statement can't put a reviewer's mark on a sense, or reach a sense that has one.
pub fn senses_to_edit(caller: SignedIn<Text>) -> sql.Writable<Senses, sql.Everyone> {
  if is_reviewer(caller) { return Senses.rows() }
  Senses.rows().restrict_to("not is_known and picture is null")
}

pub fn senses_to_review(_: Reviewer) -> sql.Writable<Senses, sql.Everyone> { Senses.rows() }

// The words of every definition.
pub type Words {}

Words is tables.Shared { name = "word" }

pub Words is row_ids.Table {
  Key = Int
  fn column() -> row_ids.Column { Words.whole().ids_in("id") }
}

pub fn words(_: SignedIn<Text>) -> sql.Writable<Words, sql.Everyone> { Words.rows() }
