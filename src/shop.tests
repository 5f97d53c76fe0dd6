// Helpers for the tests that run the real server beside an empty database. Their clock starts on
// 2027-03-01.
import json
import server/scenarios { Reply, TestClient, as_user }

pub const admin_token: Str = "the admin's token for tests"

pub fn with_token(name: Str, token: Str) -> TestClient {
  as_user(name).with_header("authorization", "Bearer {token}")
}

pub fn accountant() -> TestClient { with_token("admin", admin_token) }

pub fn hire(name: Str, role: Str = "clerk") -> TestClient {
  body = json.object().put("name", name).put("role", role).finish()
  id = accountant().post("/accounts", body).int_at("id")
  with_token(name, accountant().post("/accounts/{id}/token", "").text_at("token"))
}

pub fn add_pool(name: Str, first_year: Int) -> Int {
  body = json.object().put("name", name).put("first_year", first_year).finish()
  accountant().post("/pools", body).int_at("id")
}

pub fn set_first_year(pool: Int, year: Int, by: TestClient = accountant()) -> Reply {
  by.put("/pools/{pool}/first_year", json.object().put("first_year", year).finish())
}

pub fn add_fabric(name: Str, pool: Int) -> Int {
  body = json.object().put("name", name).put("pool_id", pool).finish()
  accountant().post("/fabrics", body).int_at("id")
}

pub fn set_quality(fabric: Int, quality: Str?, by: TestClient = accountant()) -> Reply {
  sent = if quality is some(name) { json.quote(name) } else { "null" }
  by.put("/fabrics/{fabric}/quality", "\{\"quality\":{sent}}")
}

pub fn group(fabrics: [Int], quality: Str?) {
  for fabric in fabrics { expect set_quality(fabric, quality).status() == 200 }
}

pub fn follow_rise(pool: Int, follows: Bool = true, by: TestClient = accountant()) -> Reply {
  by.put("/pools/{pool}/pricing", json.object().put("follow_rise", follows).finish())
}

pub fn receive(
  fabric: Int,
  date: Str,
  metres: Str,
  price: Str,
  by: TestClient = accountant(),
  confirmed: Bool = false,
) -> Reply {
  fields = "\"fabric_id\":{fabric},\"date\":\"{date}\",\"metres\":{metres},\"price\":{price}"
  by.post("/receipts", "\{{fields}{if confirmed { `,"confirm_price":true` } else { "" }}}")
}

pub fn sell(fabric: Int, date: Str, metres: Str, by: TestClient = accountant()) -> Reply {
  by.post("/sales", "\{\"fabric_id\":{fabric},\"date\":\"{date}\",\"metres\":{metres}}")
}

pub fn take_back(sale: Int, date: Str, metres: Str, by: TestClient = accountant()) -> Reply {
  by.post("/returns", "\{\"sale_id\":{sale},\"date\":\"{date}\",\"metres\":{metres}}")
}

pub fn on_hand(fabric: Int) -> Text { accountant().get("/fabrics/{fabric}").json_at("metres") }

pub fn preview(pool: Int) -> Reply { accountant().get("/pools/{pool}/preview") }

pub fn warnings(min_age: Int? = none) -> Reply {
  accountant().get(if min_age is some(age) { "/warnings?min_age={age}" } else { "/warnings" })
}

// The body that agrees to a preview's figures.
pub fn agreeing_to(
  seen: Reply,
  fields: [Str] = ["value", "released_profit", "fingerprint"],
) -> Text {
  members = fields.map(field => "\"{field}\":{seen.json_at(field)}")
  "\{{members.join(",")}}"
}

// Closes the year of a preview that was seen earlier.
pub fn close_as(seen: Reply, by: TestClient = accountant()) -> Reply {
  by.post("/pools/{seen.int_at("pool_id")}/years/{seen.int_at("year")}/close", agreeing_to(seen))
}

pub fn close(pool: Int, year: Int) -> Reply {
  accountant().post("/pools/{pool}/years/{year}/close", agreeing_to(preview(pool)))
}

// A report's layers, as in "1974=1000.00 1990=600.00".
pub fn layers_in(report: Reply) -> Text {
  List
    .filled_by(report.int_at("layers.size"), i => {
      "{report.int_at("layers.{i}.year")}={report.json_at("layers.{i}.value")}"
    })
    .join(" ")
}

// Some fields of a reply, as in "2500.00 9.6000".
pub fn figures(reply: Reply, fields: Str, under: Str = "") -> Text {
  fields.words().map(field => reply.json_at("{under}{field}")).join(" ")
}

// The same for each item of a list.
pub fn listed(reply: Reply, list: Str, fields: Str) -> List<Text> {
  List.filled_by(reply.int_at("{list}.size"), i => figures(reply, fields, "{list}.{i}."))
}

// A layer's year, base and value.
pub type OldLayer = (Int, Int, Int)

// A fabric's id, its metres and its price.
pub type Holding = (Int, Int, Text)

pub const one_layer: OldLayer = (1974, 10, 10)
pub const one_holding: Holding = (1, 5, "40")
pub const usual_layers: List<OldLayer> = [(1974, 1000, 1000), (1990, 500, 1500)]

pub fn open_with(
  layers: [OldLayer],
  stock: [Holding],
  pool: Int = 1,
  by: TestClient = accountant(),
) -> Reply {
  sent = layers.map(((year, base, value)) => "\{\"year\":{year},\"base\":{base},\"value\":{value}}")
  held = stock.map(((fabric, metres, price)) => {
    "\{\"fabric_id\":{fabric},\"metres\":{metres},\"price\":{price}}"
  })

  by.put("/pools/{pool}/opening", "\{\"layers\":[{sent.join(",")}],\"stock\":[{held.join(",")}]}")
}

// Makes pool 1 with no opening figures, and returns its one fabric.
pub fn new_wool(first_year: Int) -> Int { add_fabric("Tweed", add_pool("Wool", first_year)) }

// Makes pool 1 with opening figures, and returns its first fabric. It has a fabric for each
// holding, unless `fabrics` asks for more.
pub fn old_wool(
  stock: [Holding] = [(1, 300, "40")],
  first_year: Int = 2026,
  fabrics: Int? = none,
  layers: [OldLayer] = usual_layers,
) -> Int {
  first = new_wool(first_year)
  for n in 2..=(fabrics else stock.size) { _ = add_fabric("Pattern {n}", 1) }
  expect open_with(layers, stock).status() == 200
  first
}

// Returns its two fabrics. Its index is 8, and its layers are sent out of order.
pub fn old_wool_in_three_layers() -> (Int, Int) {
  layers = [(2020, 100, 700), (1974, 1000, 1000), (1990, 400, 1200)]
  (old_wool([(1, 200, "40"), (2, 160, "25")], layers: layers), 2)
}

// The status and the code of a refusal, as in "409 year_closed".
pub fn refusal(reply: Reply) -> Text { "{reply.status()} {reply.text_at("code")}" }
