// The calls that the tests in this folder make to the server. Their clock starts on 2027-03-01.
import json
import server/scenarios { Reply, TestClient, as_user }
import ../main { admin_token }

// ## Accounts

pub fn with_token(name: Str, token: Str) -> TestClient {
  as_user(name).with_header("authorization", "Bearer {token}")
}

pub fn accountant() -> TestClient { with_token("admin", admin_token) }

pub fn hire(name: Str, role: Str = "clerk") -> TestClient {
  body = json.object().put("name", name).put("role", role).finish()
  id = accountant().post("/accounts", body).int_at("id")
  with_token(name, accountant().post("/accounts/{id}/token", "").text_at("token"))
}

// ## Pools and fabrics

pub fn add_pool(name: Str, first_year: Int) -> Int {
  body = json.object().put("name", name).put("first_year", first_year).finish()
  accountant().post("/pools", body).int_at("id")
}

pub fn set_first_year(pool: Int, year: Int, by: TestClient = accountant()) -> Reply {
  by.put("/pools/{pool}/first_year", json.object().put("first_year", year).finish())
}

pub fn add_fabric(name: Str, pool: Int) -> Int {
  body = json.object().put("name", name).put("pool_id", pool).finish()
  accountant().post("/fabrics", body).int_at("id")
}

pub fn regroup(fabric: Int, pool: Int) -> Reply {
  accountant().put("/fabrics/{fabric}/pool", json.object().put("pool_id", pool).finish())
}

pub fn set_quality(fabric: Int, quality: Str?, by: TestClient = accountant()) -> Reply {
  sent = if quality is some(name) { json.quote(name) } else { "null" }
  by.put("/fabrics/{fabric}/quality", "\{\"quality\":{sent}}")
}

pub fn group(fabrics: [Int], quality: Str?) {
  for fabric in fabrics { expect set_quality(fabric, quality).status() == 200 }
}

pub fn follow_rise(pool: Int, follows: Bool = true, by: TestClient = accountant()) -> Reply {
  by.put("/pools/{pool}/pricing", json.object().put("follow_rise", follows).finish())
}

// ## Opening figures, and pools to start from

// A layer's year, base and value.
pub type OldLayer = (Int, Int, Int)

// A fabric's id, its metres and its price.
pub type Holding = (Int, Int, Text)

pub const one_layer: OldLayer = (1974, 10, 10)
pub const one_holding: Holding = (1, 5, "40")
pub const usual_layers: List<OldLayer> = [(1974, 1000, 1000), (1990, 500, 1500)]

pub fn open_with(
  layers: [OldLayer],
  stock: [Holding],
  pool: Int = 1,
  by: TestClient = accountant(),
) -> Reply {
  sent = layers.map(((year, base, value)) => "\{\"year\":{year},\"base\":{base},\"value\":{value}}")
  held = stock.map(((fabric, metres, price)) => {
    "\{\"fabric_id\":{fabric},\"metres\":{metres},\"price\":{price}}"
  })

  by.put("/pools/{pool}/opening", "\{\"layers\":[{sent.join(",")}],\"stock\":[{held.join(",")}]}")
}

// Makes pool 1 with no opening figures, and returns its one fabric.
pub fn new_wool(first_year: Int) -> Int { add_fabric("Tweed", add_pool("Wool", first_year)) }

// Makes pool 1 with opening figures, and returns its first fabric. It has a fabric for each
// holding, unless `fabrics` asks for more.
pub fn old_wool(
  stock: [Holding] = [(1, 300, "40")],
  first_year: Int = 2026,
  fabrics: Int? = none,
  layers: [OldLayer] = usual_layers,
) -> Int {
  first = new_wool(first_year)
  for n in 2..=(fabrics else stock.size) { _ = add_fabric("Pattern {n}", 1) }
  expect open_with(layers, stock).status() == 200
  first
}

// Returns its two fabrics. Its index is 8, and its layers are sent out of order.
pub fn old_wool_in_three_layers() -> (Int, Int) {
  layers = [(2020, 100, 700), (1974, 1000, 1000), (1990, 400, 1200)]
  (old_wool([(1, 200, "40"), (2, 160, "25")], layers: layers), 2)
}

// ## Entries

pub const in_february: Str = "2025-02-01"
pub const in_june: Str = "2026-06-01"

pub fn receive(
  fabric: Int,
  date: Str,
  metres: Str,
  price: Str,
  by: TestClient = accountant(),
  confirmed: Bool = false,
) -> Reply {
  fields = "\"fabric_id\":{fabric},\"date\":\"{date}\",\"metres\":{metres},\"price\":{price}"
  by.post("/receipts", "\{{fields}{if confirmed { `,"confirm_price":true` } else { "" }}}")
}

pub fn sell(fabric: Int, date: Str, metres: Str, by: TestClient = accountant()) -> Reply {
  by.post("/sales", "\{\"fabric_id\":{fabric},\"date\":\"{date}\",\"metres\":{metres}}")
}

// Returns the id of a sale that has to be taken.
pub fn sold(fabric: Int, date: Str, metres: Str) -> Int { sell(fabric, date, metres).int_at("id") }

pub fn take_back(sale: Int, date: Str, metres: Str, by: TestClient = accountant()) -> Reply {
  by.post("/returns", "\{\"sale_id\":{sale},\"date\":\"{date}\",\"metres\":{metres}}")
}

pub fn remove(entry: Int) -> Reply { accountant().delete("/entries/{entry}") }

pub fn remove_with_returns(entry: Int, by: TestClient = accountant()) -> Reply {
  by.delete("/entries/{entry}?with_returns=true")
}

// The ids of the entries from some year on.
pub fn entries_from(year: Int) -> List<Int> {
  listed(accountant().get("/entries?from={year}-01-01"), "items", "id")
    .map(id => json.decode<Int>(id))
}

pub fn on_hand(fabric: Int) -> Text { accountant().get("/fabrics/{fabric}").json_at("metres") }

// ## Years

pub fn preview(pool: Int, buying: Int? = none) -> Reply {
  query = if buying is some(fabric) { "?fabric_id={fabric}" } else { "" }
  accountant().get("/pools/{pool}/preview{query}")
}

pub fn warnings(min_age: Int? = none) -> Reply {
  accountant().get(if min_age is some(age) { "/warnings?min_age={age}" } else { "/warnings" })
}

// The body that agrees to a preview's figures.
pub fn agreeing_to(
  seen: Reply,
  fields: [Str] = ["value", "released_profit", "fingerprint"],
) -> Text {
  members = fields.map(field => "\"{field}\":{seen.json_at(field)}")
  "\{{members.join(",")}}"
}

pub fn close_with(pool: Int, year: Int, agreed: Str, by: TestClient = accountant()) -> Reply {
  by.post("/pools/{pool}/years/{year}/close", agreed)
}

// Closes the year of a preview that was seen earlier.
pub fn close_as(seen: Reply, by: TestClient = accountant()) -> Reply {
  close_with(seen.int_at("pool_id"), seen.int_at("year"), agreeing_to(seen), by)
}

pub fn close(pool: Int, year: Int) -> Reply { close_with(pool, year, agreeing_to(preview(pool))) }

pub fn closed_year(pool: Int, year: Int) -> Reply { accountant().get("/pools/{pool}/years/{year}") }

pub fn total_for(year: Int) -> Reply { accountant().get("/years/{year}") }

// ## Reading replies

// The status and the code of a refusal, as in "409 year_closed".
pub fn refusal(reply: Reply) -> Text { "{reply.status()} {reply.text_at("code")}" }

// The id of a new entry, or 0 if it was refused.
pub fn id_in(reply: Reply) -> Int {
  if reply.status() == 201 { reply.int_at("id") } else { 0 }
}

// Some fields of a reply, as in "2500.00 9.6000".
pub fn figures(reply: Reply, fields: Str, under: Str = "") -> Text {
  fields.words().map(field => reply.json_at("{under}{field}")).join(" ")
}

// The path of each item in a list, as in "layers.0".
pub fn paths_in(reply: Reply, list: Str) -> List<Text> {
  List.filled_by(reply.int_at("{list}.size"), i => "{list}.{i}")
}

// Some fields of each item in a list.
pub fn listed(reply: Reply, list: Str, fields: Str) -> List<Text> {
  paths_in(reply, list).map(item => figures(reply, fields, "{item}."))
}

// A report's layers, as in "1974=1000.00 1990=600.00".
pub fn layers_in(report: Reply) -> Text {
  listed(report, "layers", "year value").map(layer => layer.replace(" ", "=")).join(" ")
}

// The part of a preview that a closed year has too.
pub fn report_in(seen: Reply) -> Text { seen.body.cut_text(`,"purchases":`).0 + "}" }
