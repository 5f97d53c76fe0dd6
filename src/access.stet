// Who is calling, and which rows they may reach. The service keeps one merchant's books, so rows
// have no owner, and what a caller may do depends on their role alone.

import json { Json }
import keys
import sql { Row }
import server/auth
import server/http { SignedIn, Staff }
import server/row_ids
import server/tables

// ## Callers

// In order of rank, since the library knows a role by its number.
pub type Role = clerk | accountant
pub Role is Json
pub Role is Row

pub type Accountant = Staff<Text>

// A clerk or an accountant.
pub type Employee = SignedIn<Text>

pub fn account_id(caller_id: Str) -> Int {
  caller_id.to_int() else panic("sign_in gives an account's number")
}

// The first migration adds this account, which is an accountant's.
const admin_id: Str = "1"

data TokenOwner is Row { id: Int, role: Role }

// The admin's token is a setting. Every other is stored, as its hash.
pub fn sign_in(request: http.SignInRequest, admin_token: keys.Key) -> auth.SignIn<Text> {
  proof = auth.verify_key("ADMIN_TOKEN", request.bearer(), admin_token) catch e {
    return auth.key_unavailable(e)
  }

  if proof is not none {
    return auth.by_proof_lookup(proof, _ => :found(copy admin_id, Int(Role.accountant)))
  }

  auth.by_hash(request.bearer(), hash => {
    owner = Accounts.whole().find_by_token<TokenOwner>("token_hash", hash) else return :unknown
    :found("{owner.id}", Int(owner.role))
  })
}

// ## Tables

pub type Accounts {}

Accounts is tables.OfMember {
  name = "account"
  member_column = "id"
}

pub fn accounts(accountant: Accountant) -> sql.Writable<Accounts, sql.Everyone> {
  Accounts.whole().for_staff(accountant)
}

pub type Pools {}

Pools is tables.Shared {
  name = "pool"
  fixed = ["first_year"]
}

pub Pools is row_ids.Table {
  Key = Int
  fn column() -> row_ids.Column { Pools.whole().ids_in("id") }
}

pub fn pools() -> sql.Rows<Pools> { Pools.rows().read_only() }
pub fn pools_to_change(_: Accountant) -> sql.Writable<Pools, sql.Everyone> { Pools.rows() }

pub type Fabrics {}
Fabrics is tables.Shared { name = "fabric" }

pub Fabrics is row_ids.Table {
  Key = Int
  fn column() -> row_ids.Column { Fabrics.whole().ids_in("id") }
}

pub fn fabrics() -> sql.Rows<Fabrics> { Fabrics.rows().read_only() }
pub fn fabrics_to_change(_: Accountant) -> sql.Writable<Fabrics, sql.Everyone> { Fabrics.rows() }

pub type Entries {}
Entries is tables.Shared { name = "entry" }

pub Entries is row_ids.Table {
  Key = Int
  fn column() -> row_ids.Column { Entries.whole().ids_in("id") }
}

pub fn entries() -> sql.Rows<Entries> { Entries.rows().read_only() }
pub fn entries_to_change(_: Employee) -> sql.Writable<Entries, sql.Everyone> { Entries.rows() }

pub type YearEnds {}
YearEnds is tables.Shared { name = "year_end" }
pub fn year_ends(_: Accountant) -> sql.Writable<YearEnds, sql.Everyone> { YearEnds.rows() }

pub type Layers {}
Layers is tables.Shared { name = "layer" }
pub fn layers(_: Accountant) -> sql.Writable<Layers, sql.Everyone> { Layers.rows() }

pub type Releases {}
Releases is tables.Shared { name = "released" }
pub fn releases(_: Accountant) -> sql.Writable<Releases, sql.Everyone> { Releases.rows() }

// A clerk's sale is checked against the stock that the last closed year ended with.
pub type Lines {}
Lines is tables.Shared { name = "stock_line" }
pub fn lines() -> sql.Rows<Lines> { Lines.rows().read_only() }
pub fn lines_to_change(_: Accountant) -> sql.Writable<Lines, sql.Everyone> { Lines.rows() }
