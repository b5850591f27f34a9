// Who is calling, and which rows they may reach. A statement can only take a table from one of
// these functions.

import error
import json { Json }
import keys
import sql { Row }
import server/auth
import server/db { Tx }
import server/http { SignedIn, Staff }
import server/row_ids
import server/tables
import server/verbs
import ./senses { Sense }

// ## Callers

// In order of rank, since the library knows a role by its number. Each may do all that those before
// it may. The admin is what the library calls staff.
pub type Role = contributor | reviewer | admin
pub Role is Json
pub Role is Row

// An account, and the stored token that it signed in with. That's none for ADMIN_TOKEN.
pub type Login { account_id: Int, token_hash: [u8; 32]? }

// The first migration adds this account, which is an admin.
const admin_id = 1

data TokenOwner is Row { id: Int, role: Role }

// The admin's token is a setting. Every other is stored, as its hash.
pub fn sign_in(request: http.SignInRequest, admin_token: keys.Key) -> auth.SignIn<Login> {
  proof = auth.verify_key("ADMIN_TOKEN", request.bearer(), admin_token) catch e {
    return auth.key_unavailable(e)
  }

  if proof is not none {
    admin = Login { account_id: admin_id, token_hash: none }
    return auth.by_proof_lookup_with_id(proof, _ => :found(admin, Int(Role.admin)), account_of)
  }

  auth.by_hash_with_id(request.bearer(), find_login, account_of)
}

fn find_login(hash: [u8; 32]) -> auth.LookupResult<Login> {
  owner = Accounts.whole().find_by_token<TokenOwner>("token_hash", hash) else return :unknown
  :found(Login { account_id: owner.id, token_hash: hash }, Int(owner.role))
}

fn account_of(login: Login) -> Text { "{login.account_id}" }

// Anyone with an account may read. To write takes one of the callers below, which hold their token.
pub type Reader = SignedIn<Login>

pub check Contributor { pub readonly reader: Reader }

pub Contributor is verbs.Caller<Login> {
  checks = ["live token"]
  fn admit(take by: Reader, _: (), edit tx: Tx) -> Contributor {
    hold_token(edit tx, by)
    Contributor { reader: by }
  }
}

fn Contributor.is_reviewer(self) -> Bool { @reader.role >= Int(Role.reviewer) }

// Relabelling, deleting or merging away a marked sense would move its marks or lose them, and
// that's for a reviewer to decide.
pub fn Contributor.require_may_change(self, sense: Sense) {
  @require_reviewer_if(() => sense.is_marked())
}

// A reviewer goes ahead either way, so `is_relied_on` is only called for anyone else.
pub fn Contributor.require_reviewer_if(self, is_relied_on: fn() -> Bool fails error.Error) {
  if not @is_reviewer() and is_relied_on() {
    fail error.forbidden("Others rely on this sense, so ask a reviewer.", code: "needs_reviewer")
  }
}

pub check Reviewer {}

pub Reviewer is verbs.Caller<Login> {
  checks = ["live token"]
  role = Int(Role.reviewer)
  fn admit(take by: Reader, _: (), edit tx: Tx) -> Reviewer {
    hold_token(edit tx, by)
    Reviewer {}
  }
}

pub check Admin { staff: Staff<Login> }

pub Admin is verbs.Caller<Login> {
  checks = ["live token"]
  fn admit(take by: Staff<Login>, _: (), edit tx: Tx) -> Admin {
    hold_token(edit tx, http.caller_of_staff(by))
    Admin { staff: by }
  }
}

// A token may have ended since `sign_in` found it. This looks again in the write's own transaction,
// and its lock makes whoever ends the token wait for that write.
fn hold_token(edit tx: Tx, caller: Reader) {
  hash = caller.id.token_hash else return
  account = Accounts.writable(caller.owner())
  held = tx.one<Int>("select id from {account} where token_hash = {hash} for share")
  if held is none { fail error.new(401, "That token has ended.") }
}

// ## Tables

pub type Accounts {}

Accounts is tables.OfMember {
  name = "account"
  member_column = "id"
}

pub fn accounts(admin: Staff<Login>) -> sql.Rows<Accounts> {
  Accounts.whole().for_staff(admin).read_only()
}

pub fn accounts_to_edit(admin: Admin) -> sql.Writable<Accounts, sql.Everyone> {
  Accounts.whole().for_staff(admin.staff)
}

// There is one dictionary, and everyone who has an account works on all of it.
pub type Senses {}

Senses is tables.Shared { name = "sense" }

pub Senses is row_ids.Table {
  Key = Int
  fn column() -> row_ids.Column { Senses.whole().ids_in("id") }
}

pub fn senses(_: Reader) -> sql.Rows<Senses> { Senses.rows().read_only() }

// A contributor's statement can't put a reviewer's mark on a sense, or reach a sense that has one.
pub fn senses_to_edit(caller: Contributor) -> sql.Writable<Senses, sql.Everyone> {
  if caller.is_reviewer() { return Senses.rows() }
  Senses.rows().restrict_to("from_year is null and picture is null")
}

pub fn senses_to_review(_: Reviewer) -> sql.Writable<Senses, sql.Everyone> { Senses.rows() }

// Makes any correction of this sense's label wait for the transaction, which starts again if one
// has been saved since it began. It changes nothing, so a contributor may hold a sense that's
// marked.
pub fn hold_label(_: Contributor, edit tx: Tx, id: row_ids.Id<Senses>) {
  _ = tx.one<Int>("select id from {Senses.rows()} where id = {id} for key share")
}

// The words of every definition.
pub type Words {}

Words is tables.Shared { name = "word" }

pub Words is row_ids.Table {
  Key = Int
  fn column() -> row_ids.Column { Words.whole().ids_in("id") }
}

pub fn words(_: Reader) -> sql.Rows<Words> { Words.rows().read_only() }

pub fn words_to_edit(_: Contributor) -> sql.Writable<Words, sql.Everyone> { Words.rows() }
