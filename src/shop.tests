// Helpers for the tests that run the real server beside an empty database. Their clock starts on
// 2027-03-01.
import json
import server/scenarios { Reply, TestClient, as_user }

pub const admin_token: Str = "the admin's token for tests"

pub fn with_token(name: Str, token: Str) -> TestClient {
  as_user(name).with_header("authorization", "Bearer {token}")
}

pub fn accountant() -> TestClient { with_token("admin", admin_token) }

pub fn hire(name: Str, role: Str = "clerk") -> TestClient {
  body = json.object().put("name", name).put("role", role).finish()
  id = accountant().post("/accounts", body).int_at("id")
  with_token(name, accountant().post("/accounts/{id}/token", "").text_at("token"))
}

pub fn add_pool(name: Str, first_year: Int) -> Int {
  body = json.object().put("name", name).put("first_year", first_year).finish()
  accountant().post("/pools", body).int_at("id")
}

pub fn set_first_year(pool: Int, year: Int, by: TestClient = accountant()) -> Reply {
  by.put("/pools/{pool}/first_year", json.object().put("first_year", year).finish())
}

pub fn add_fabric(name: Str, pool: Int) -> Int {
  body = json.object().put("name", name).put("pool_id", pool).finish()
  accountant().post("/fabrics", body).int_at("id")
}

pub fn set_quality(fabric: Int, quality: Str?, by: TestClient = accountant()) -> Reply {
  sent = if quality is some(name) { json.quote(name) } else { "null" }
  by.put("/fabrics/{fabric}/quality", "\{\"quality\":{sent}}")
}

pub fn group(fabrics: [Int], quality: Str?) {
  for fabric in fabrics { expect set_quality(fabric, quality).status() == 200 }
}

pub fn follow_rise(pool: Int, follows: Bool = true, by: TestClient = accountant()) -> Reply {
  by.put("/pools/{pool}/pricing", json.object().put("follow_rise", follows).finish())
}

pub fn receive(
  fabric: Int,
  date: Str,
  metres: Str,
  price: Str,
  by: TestClient = accountant(),
  confirmed: Bool = false,
) -> Reply {
  fields = "\"fabric_id\":{fabric},\"date\":\"{date}\",\"metres\":{metres},\"price\":{price}"
  by.post("/receipts", "\{{fields}{if confirmed { `,"confirm_price":true` } else { "" }}}")
}

pub fn sell(fabric: Int, date: Str, metres: Str, by: TestClient = accountant()) -> Reply {
  by.post("/sales", "\{\"fabric_id\":{fabric},\"date\":\"{date}\",\"metres\":{metres}}")
}

pub fn take_back(sale: Int, date: Str, metres: Str, by: TestClient = accountant()) -> Reply {
  by.post("/returns", "\{\"sale_id\":{sale},\"date\":\"{date}\",\"metres\":{metres}}")
}

pub fn on_hand(fabric: Int) -> Text { accountant().get("/fabrics/{fabric}").json_at("metres") }

pub fn preview(pool: Int) -> Reply { accountant().get("/pools/{pool}/preview") }

pub fn warnings(min_age: Int? = none) -> Reply {
  accountant().get(if min_age is some(age) { "/warnings?min_age={age}" } else { "/warnings" })
}

// The body that agrees to a preview's figures.
pub fn agreeing_to(
  seen: Reply,
  fields: [Str] = ["value", "released_profit", "fingerprint"],
) -> Text {
  members = fields.map(field => "\"{field}\":{seen.json_at(field)}")
  "\{{members.join(",")}}"
}

// Closes the year of a preview that was seen earlier.
pub fn close_as(seen: Reply, by: TestClient = accountant()) -> Reply {
  by.post("/pools/{seen.int_at("pool_id")}/years/{seen.int_at("year")}/close", agreeing_to(seen))
}

pub fn close(pool: Int, year: Int) -> Reply {
  accountant().post("/pools/{pool}/years/{year}/close", agreeing_to(preview(pool)))
}

// A report's layers, as in "1974=1000.00 1990=600.00".
pub fn layers_in(report: Reply) -> Text {
  List
    .filled_by(report.int_at("layers.size"), i => {
      "{report.int_at("layers.{i}.year")}={report.json_at("layers.{i}.value")}"
    })
    .join(" ")
}

// Some fields of a reply, as in "2500.00 9.6000".
pub fn figures(reply: Reply, fields: Str, under: Str = "") -> Text {
  fields.words().map(field => reply.json_at("{under}{field}")).join(" ")
}

// The same for each item of a list.
pub fn listed(reply: Reply, list: Str, fields: Str) -> List<Text> {
  List.filled_by(reply.int_at("{list}.size"), i => figures(reply, fields, "{list}.{i}."))
}

// Makes pool 1, which opens 2026 with layers from 1974, 1990 and 2020, and an index of 8.
pub fn old_wool() -> (Int, Int) {
  wool = add_pool("Wool", 2026)
  (tweed, serge) = (add_fabric("Tweed", wool), add_fabric("Serge", wool))
  opened = accountant().put(
    "/pools/{wool}/opening",
    """
      \{"layers": [
        \{"year": 2020, "base": 100, "value": 700},
        \{"year": 1974, "base": 1000, "value": 1000},
        \{"year": 1990, "base": 400, "value": 1200}],
       "stock": [
        \{"fabric_id": {tweed}, "metres": 200, "price": 40},
        \{"fabric_id": {serge}, "metres": 160, "price": 25}]}
      """,
  )
  expect opened.status() == 200
  (tweed, serge)
}

// Opens pool 1 with layers from 1974 and 1990, and these metres and prices of its first fabrics.
pub fn open_wool(stock: [(Int, Str)]) -> Reply {
  held = List.filled_by(stock.size, i => {
    "\{\"fabric_id\": {i + 1}, \"metres\": {stock[i].0}, \"price\": {stock[i].1}}"
  })

  accountant().put(
    "/pools/1/opening",
    """
      \{"layers": [
        \{"year": 1974, "base": 1000, "value": 1000},
        \{"year": 1990, "base": 500, "value": 1500}],
       "stock": [{held.join(",")}]}
      """,
  )
}

// Makes pool 1, which opens 2026 with layers from 1974 and 1990, and 300 m of fabric 1 at 40.
pub fn old_tweed() -> Int {
  tweed = add_fabric("Tweed", add_pool("Wool", 2026))
  expect open_wool([(300, "40")]).status() == 200
  tweed
}

// Makes the same pool with fabrics 1 to 4, and any opening stock.
pub fn four_patterns(stock: [(Int, Str)] = [(300, "40")]) {
  wool = add_pool("Wool", 2026)
  for n in 1..=4 { _ = add_fabric("Pattern {n}", wool) }
  expect open_wool(stock).status() == 200
}

// Makes the same pool a year earlier, with 200 m of fabric 1 and 100 m of fabric 2, both at 40.
pub fn wool_from_2025() {
  wool = add_pool("Wool", 2025)
  _ = (add_fabric("Tweed", wool), add_fabric("Serge", wool))
  expect open_wool([(200, "40"), (100, "40")]).status() == 200
}

// The status and the code of a refusal, as in "409 year_closed".
pub fn refusal(reply: Reply) -> Text { "{reply.status()} {reply.text_at("code")}" }
