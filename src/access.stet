// Who is calling, and which rows they may reach. The service keeps one merchant's books, so rows
// have no owner, and what a caller may do depends on their role alone.

import error
import json { Json }
import keys
import sql { Row }
import server/auth
import server/db { Tx }
import server/http { SignedIn, Staff }
import server/row_ids
import server/tables
import server/verbs

// ## Callers

// In order of rank, since the library knows a role by its number.
pub type Role = clerk | accountant
pub Role is Json
pub Role is Row

// Whom a request's token stood for when its headers arrived. Only a stored token has a hash.
pub type Bearer { account_id: Int, token_hash: [u8; 32]? }

pub type Router = http.Router<Bearer>

// A clerk or an accountant.
pub check Employee { pub readonly account_id: Int }

pub Employee is verbs.Caller<Bearer> {
  checks = ["current token"]
  fn admit(take by: SignedIn<Bearer>, _given: (), edit tx: Tx) -> Employee {
    refuse_ended_token(edit tx, by)
    Employee { account_id: by.id.account_id }
  }
}

pub check Accountant { pub readonly account_id: Int }

pub Accountant is verbs.Caller<Bearer> {
  checks = ["current token"]
  fn admit(take by: Staff<Bearer>, _given: (), edit tx: Tx) -> Accountant {
    refuse_ended_token(edit tx, http.caller_of_staff(by))
    Accountant { account_id: by.id.account_id }
  }
}

// Whoever has ADMIN_TOKEN, which is the only token that stands for the admin's account.
pub check Admin { staff: Staff<Bearer> }

pub Admin is verbs.Caller<Bearer> {
  checks = ["current token", "admin"]
  fn admit(take by: Staff<Bearer>, _given: (), edit tx: Tx) -> Admin {
    refuse_ended_token(edit tx, http.caller_of_staff(by))
    if by.id.account_id != admin_id { fail error.forbidden("only the admin manages accounts") }
    Admin { staff: by }
  }
}

// A caller can hold back a request's body, so the token is checked again in its transaction.
fn refuse_ended_token(edit tx: Tx, by: SignedIn<Bearer>) {
  hash = by.id.token_hash else return
  current = tx.one<Int>("select id from {Accounts.readable(by.owner())} where token_hash = {hash}")
  if current is none { fail error.new(401, "that token has ended", "token_ended") }
}

// The first migration adds this account, which is an accountant's.
pub const admin_id = 1

data TokenOwner is Row { id: Int, role: Role }

// The admin's token is a setting. Every other is stored, as its hash.
pub fn sign_in(request: http.SignInRequest, admin_token: keys.Key) -> auth.SignIn<Bearer> {
  proof = auth.verify_key("ADMIN_TOKEN", request.bearer(), admin_token) catch e {
    return auth.key_unavailable(e)
  }

  if proof is not none {
    return auth.by_proof_lookup_with_id(
      proof,
      _ => :found(Bearer { account_id: admin_id, token_hash: none }, Int(Role.accountant)),
      account_of,
    )
  }

  auth.by_hash_with_id(request.bearer(), find_bearer, account_of)
}

fn find_bearer(take hash: [u8; 32]) -> auth.LookupResult<Bearer> {
  owner = Accounts.whole().find_by_token<TokenOwner>("token_hash", hash) else return :unknown
  :found(Bearer { account_id: owner.id, token_hash: hash }, Int(owner.role))
}

// Idempotency keys go by this, so a retry counts once even if it has the account's next token.
fn account_of(bearer: Bearer) -> Text { "{bearer.account_id}" }

// ## Tables

pub type Accounts {}

Accounts is tables.OfMember {
  name = "account"
  member_column = "id"
}

pub fn accounts(admin: Admin) -> sql.Writable<Accounts, sql.Everyone> {
  Accounts.whole().for_staff(admin.staff)
}

pub type Pools {}
Pools is tables.Shared { name = "pool" }

pub Pools is row_ids.Table {
  Key = Int
  fn column() -> row_ids.Column { Pools.whole().ids_in("id") }
}

pub fn pools() -> sql.Rows<Pools> { Pools.rows().read_only() }
pub fn pools_to_change(_: Accountant) -> sql.Writable<Pools, sql.Everyone> { Pools.rows() }

pub type Fabrics {}
Fabrics is tables.Shared { name = "fabric" }

pub Fabrics is row_ids.Table {
  Key = Int
  fn column() -> row_ids.Column { Fabrics.whole().ids_in("id") }
}

pub fn fabrics() -> sql.Rows<Fabrics> { Fabrics.rows().read_only() }
pub fn fabrics_to_change(_: Accountant) -> sql.Writable<Fabrics, sql.Everyone> { Fabrics.rows() }

pub type Entries {}
Entries is tables.Shared { name = "entry" }

pub Entries is row_ids.Table {
  Key = Int
  fn column() -> row_ids.Column { Entries.whole().ids_in("id") }
}

pub fn entries() -> sql.Rows<Entries> { Entries.rows().read_only() }
pub fn entries_to_change(_: Employee) -> sql.Writable<Entries, sql.Everyone> { Entries.rows() }

pub type YearEnds {}
YearEnds is tables.Shared { name = "year_end" }
pub fn year_ends(_: Accountant) -> sql.Writable<YearEnds, sql.Everyone> { YearEnds.rows() }

pub type Layers {}
Layers is tables.Shared { name = "layer" }
pub fn layers(_: Accountant) -> sql.Writable<Layers, sql.Everyone> { Layers.rows() }

pub type Releases {}
Releases is tables.Shared { name = "released" }
pub fn releases(_: Accountant) -> sql.Writable<Releases, sql.Everyone> { Releases.rows() }

// A clerk's sale is checked against the stock that the last closed year ended with.
pub type Lines {}
Lines is tables.Shared { name = "stock_line" }
pub fn lines() -> sql.Rows<Lines> { Lines.rows().read_only() }
pub fn lines_to_change(_: Accountant) -> sql.Writable<Lines, sql.Everyone> { Lines.rows() }
