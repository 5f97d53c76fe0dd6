// These tests run the real server beside an empty database, on a simulated network and clock.
import keys { FakeKeys }
import server/db { Schema }
import server/scenarios { anonymous }
import server/test_db
import ./shop { accountant, add_fabric, add_pool, admin_token, hire, refusal }

with scenarios

// The test database accepts any client, so its password is empty.
with Keys, KeyChecks =
  FakeKeys.with_keys([("DATABASE_URL", "".bytes), ("ADMIN_TOKEN", admin_token.bytes)])

fn with_server(scene: fn()) { test_db.run(main, database.Migrations.steps, scene) }

// ## Accounts and pools

test "only an accountant hands out tokens, and a new token ends the last one" {
  with_server(() => {
    ann = hire("ann")
    expect anonymous().post("/accounts/2/token", "").status() == 401
    expect ann.post("/accounts/2/token", "").status() == 403
    expect accountant().post("/accounts/2/token", "").status() == 201
    expect ann.post("/accounts/2/token", "").status() == 401
  })
}

test "a pool has a name of its own, and a first year that has begun" {
  with_server(() => {
    _ = add_pool("Wool", 2027)
    add = accountant()
    expect refusal(add.post("/pools", `{"name":"Wool","first_year":2020}`)) == "409 name_taken"
    expect refusal(add.post("/pools", `{"name":"Silk","first_year":2028}`)) == "400 future"
    expect add.post("/pools", `{"name":" ","first_year":2020}`).status() == 400
  })
}

test "an accountant groups fabrics into pools, and a clerk can list them" {
  with_server(() => {
    (wool, silk, clerk) = (add_pool("Wool", 2025), add_pool("Silk", 2025), hire("ann"))
    _ = (add_fabric("Tweed", wool), add_fabric("Satin", silk), add_fabric("Serge", wool))
    expect clerk.get("/pools").text_at("items.1.name") == "Silk"
    expect clerk.get("/fabrics").int_at("items.size") == 3
    expect clerk.get("/fabrics?pool_id={wool}").text_at("items.1.name") == "Serge"

    taken = accountant().post("/fabrics", `{"name":"Tweed","pool_id":2}`)
    expect refusal(taken) == "409 name_taken"
    expect accountant().post("/fabrics", `{"name":"Lace","pool_id":9}`).status() == 404
  })
}
