// Accounts, their tokens, and what each role may do and see.
import tasks
import server/access_test { Customer }
import server/scenarios { Reply, TestClient, anonymous, fill_in_path, served_routes, wait }
import server/test_db
import server/two_worlds
import ../main { with_server }
import ./shop {
  accountant, add_fabric, add_pool, close, close_as, follow_rise, hire, new_wool, old_wool,
  one_holding, one_layer, open_with, receive, refusal, regroup, sell, set_first_year, set_quality,
  take_back, with_token,
}

with main

// ## Accounts and tokens

test "only the admin hands out tokens, and a new token ends the last one" {
  with_server(() => {
    ann = hire("ann")
    expect anonymous().post("/accounts/2/token", "").status() == 401
    expect ann.post("/accounts/2/token", "").status() == 403
    expect accountant().post("/accounts/2/token", "").status() == 201
    expect ann.post("/accounts/2/token", "").status() == 401
  })
}

test "an accountant can't make an account or take a token, and so can be shut out" {
  with_server(() => {
    _ = old_wool()
    (bo, cy) = (hire("Bo", "accountant"), hire("Cy"))
    for employee in [bo, cy] {
      expect employee.post("/accounts", `{"name":"Di","role":"accountant"}`).status() == 403
      for id in 1..=4 {
        expect employee.post("/accounts/{id}/token", "").status() == 403
      }

      expect employee.get("/accounts").status() == 403
    }

    expect bo.get("/pools").status() == 200 and cy.get("/pools").status() == 200
    expect close_as(bo.get("/pools/1/preview"), by: bo).status() == 200
    expect accountant().get("/accounts").json_at("items")
      == `[{"id":1,"name":"admin","role":"accountant"},{"id":2,"name":"Bo","role":"accountant"},`
        + `{"id":3,"name":"Cy","role":"clerk"}]`

    expect accountant().post("/accounts/2/token", "").status() == 201
    expect bo.get("/pools").status() == 401
  })
}

test "the accounts come in pages" {
  with_server(() => {
    _ = (hire("Cy"), hire("Bo"))
    first = accountant().get("/accounts?limit=2")
    expect first.int_at("items.size") == 2 and first.text_at("items.1.name") == "Cy"
    rest = accountant().get("/accounts?after={first.text_at("next")}")
    expect rest.json_at("items") == `[{"id":3,"name":"Bo","role":"clerk"}]`
  })
}

test "the admin's account can't be given a token beside ADMIN_TOKEN" {
  with_server(() => {
    expect hire("bo", "accountant").post("/accounts/1/token", "").status() == 403
    reply = accountant().post("/accounts/1/token", "")
    expect reply.status() == 409 and reply.text_at("code") == "admin_token"
  })
}

// The first is the admin's, the second an accountant's and the third a clerk's.
type AccountId = Int where 1 <= it <= 3
data Handout { by: AccountId, for_account: AccountId }
type Handouts = List<Handout> where it.size <= 6

test "of all the tokens that an account has had, only its latest works" (handouts: Handouts) {
  set_time_limit(5m)
  with_server(() => {
    var latest = [accountant(), hire("bo", "accountant"), hire("cy")], ended = List<TestClient>()
    for handout in handouts {
      reply = latest[handout.by - 1].post("/accounts/{handout.for_account}/token", "")
      expect (reply.status() == 403) == (handout.by != 1)
      if reply.status() == 201 {
        next = with_token("holder {ended.size}", reply.text_at("token"))
        ended.push(replace(edit latest[handout.for_account - 1], next))
      }

      for holder in latest { expect holder.get("/pools").status() == 200 }
      for holder in ended { expect holder.get("/pools").status() == 401 }
    }
  })
}

// Makes a call with a body that's slow to arrive, and meanwhile ends account 2's token. Returns the
// call's reply, and a client that has the account's new token.
fn end_token_during(call: fn(TestClient) -> Reply, holder: TestClient) -> (Reply, TestClient) {
  replies = tasks.map_index(2, i => {
    if i == 0 { return call(holder.with_slow_body(1s)) }
    wait(300ms)
    accountant().post("/accounts/2/token", "")
  })

  (replies[0], with_token("successor", replies[1].text_at("token")))
}

test "a request that's on its way when its token is ended can't take the account back" {
  with_server(() => {
    thief = hire("bo", "accountant")
    (late, successor) = end_token_during(by => by.post("/accounts/2/token", `{       }`), thief)
    expect late.status() == 401
    expect successor.get("/warnings").status() == 200
  })
}

// This finds each route by itself, so it covers those that are added later.
test "no route serves a request whose token was ended while it was on its way" {
  with_server(() => {
    var holder = hire("bo", "accountant"), served = List<Text>()
    for (method, pattern) in served_routes().filter(route => route.1 != "/healthz") {
      path = fill_in_path(pattern, ["2026"])[0]
      (late, successor) = end_token_during(by => by.call(method, path, `{       }`), holder)
      if late.status() != 401 { served.push("{method} {pattern}") }
      holder = successor
    }

    expect served == []
  })
}

// ## Roles

fn set_up_staff(name: Str) -> Customer {
  (boss, clerk) = (hire("{name} accountant", "accountant"), hire("{name} clerk"))
  (pool, other) = (add_pool(name, 2025), add_pool("{name} cotton", 2025))
  fabric = add_fabric(name, pool)
  (twill, drill) = (add_fabric("{name} twill", other), add_fabric("{name} drill", other))
  _ = open_with([one_layer, (1990, 4, 12)], [(twill, 2, "40"), (drill, 2, "25")], other, boss)
  _ = (regroup(fabric, pool), receive(fabric, "2025-02-01", "100", "10", clerk), close(pool, 2025))
  sale = sell(fabric, "2026-02-01", "50", clerk).int_at("id")
  _ = (take_back(sale, "2026-02-01", "0.01", clerk), set_quality(fabric, "Harris", boss))
  _ = (follow_rise(pool, true, boss), set_first_year(add_pool("{name} lace", 2016), 2026, boss))
  _ = boss.delete("/entries/{sell(fabric, "2026-02-01", "1", clerk).int_at("id")}")
  _ = (boss.get("/pools/{pool}/years/2025"), boss.get("/years/2025"))
  _ = boss.get("/pools/{pool}/preview?fabric_id={fabric}")
  Customer {
    people: [accountant(), boss, clerk],
    never_changes: [([boss, clerk], "select id, name, role, token_hash::text from account")],
    refused: [
      (boss, "/accounts/*"),
      (clerk, "POST PUT PATCH DELETE /* except /receipts /sales /returns /entries/*"),
      (clerk, "GET /* except /pools /fabrics/* /entries /healthz"),
    ],
  }
}

// This finds each route by itself, so a new one is taken to be only for accountants.
test "only the admin manages accounts, a clerk only keeps entries, and a stranger can do nothing" {
  set_time_limit(5m)
  access_test.run(with_server, set_up_staff, [:shared("/*")], read_rows: test_db.rows)
}

test "nothing that a clerk or a stranger is sent depends on the layers" {
  set_time_limit(5m)
  two_worlds.run(with_server, worlds => {
    (tweed, clerk) = (new_wool(2025), hire("ann"))
    _ = worlds.secretly_either(
      owner: accountant(),
      outsiders: [clerk, anonymous()],
      () => open_with([one_layer], [one_holding]),
      () => open_with([(1980, 7, 30), (2001, 9, 90)], [one_holding]),
    )

    expect set_first_year(1, 2024, clerk).status() == 403
    expect set_first_year(1, 2024, anonymous()).status() == 401
    expect refusal(receive(tweed, "2025-02-01", "1", "1", clerk)) == "409 unusual_price"
    _ = (receive(tweed, "2025-02-01", "1", "44", clerk), sell(tweed, "2025-03-01", "2", clerk))
    expect close(1, 2025).status() == 200
    sale = sell(tweed, "2026-03-01", "2", clerk).int_at("id")
    expect refusal(sell(tweed, "2026-03-01", "3", clerk)) == "409 not_enough_stock"
    back = take_back(sale, "2026-03-02", "1", clerk).int_at("id")
    expect refusal(take_back(sale, "2026-03-02", "2", clerk)) == "409 over_returned"
    expect clerk.delete("/entries/{back}").status() == 204
    expect anonymous().delete("/entries/{sale}").status() == 401
    expect clerk.delete("/entries/{sale}").status() == 204
  })
}
