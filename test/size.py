#!/usr/bin/env python3
# Runs the built program on large books: a pool of 20,000 fabrics with a layer for each year since
# 1800 and 200,000 entries in its open year, beside 200 other pools. Then 16 clerks sell at once,
# and take back at once.
import itertools, sys, threading, time
from collections import Counter
from concurrent.futures import ThreadPoolExecutor

sys.dont_write_bytecode = True
from service import call, close, running, send, sql

FABRICS = 20_000


def timed(name, action):
    start = time.time()
    result = action()
    print(f"{name}: {time.time() - start:.2f} s", flush=True)
    return result


def sell(fabric):
    return send("POST", "/sales", dict(fabric_id=fabric, date="2026-01-01", metres=1))[0]


def take_back(sale):
    return send("POST", "/returns", dict(sale_id=sale, date="2026-01-02", metres=0.25))[0]


def sell_until(is_done, first_fabric):
    statuses = {sell(first_fabric)}
    for n in itertools.count(1):
        if is_done.is_set():
            return statuses
        statuses.add(sell(first_fabric + n % 4000))


with running():
    call("POST", "/pools", dict(name="Large", first_year=2025))
    sql(f"""
        insert into fabric (name, pool_id) select n, 1 from generate_series(1, {FABRICS}) n;
        insert into pool (name, first_year, open_year) select n, 2025, 2025 from generate_series(1, 200) n;
        insert into fabric (name, pool_id) select 'other ' || n, 2 + n % 200 from generate_series(1, 2000) n;
        analyze pool, fabric, entry, stock_line""")
    opening = dict(
        layers=[dict(year=year, base=1000, value=year * 10) for year in range(1800, 2025)],
        stock=[dict(fabric_id=n + 1, metres=100.25, price=12.3456) for n in range(FABRICS)],
    )
    timed("opening", lambda: call("PUT", "/pools/1/opening", opening))
    sql(f"""
        insert into entry (kind, fabric_id, date, metres, price, recorded_by)
        select case when n = 0 then 'receipt' else 'sale' end, id, date '2025-01-01' + n * 30, 10,
          case when n = 0 then 14 end, 1
        from generate_series(1, {FABRICS}) id, generate_series(0, 9) n;
        analyze pool, fabric, entry, stock_line""")
    timed("opening again", lambda: call("PUT", "/pools/1/opening", opening))

    timed("first year", lambda: call("PUT", "/pools/2/first_year", dict(first_year=2026)))
    call("PUT", "/pools/2/first_year", dict(first_year=2025))

    preview = timed("preview", lambda: call("GET", "/pools/1/preview"))
    assert len(preview["fabrics"]) == FABRICS and len(preview["purchases"]) == 180
    warnings = timed("warnings", lambda: call("GET", "/warnings"))
    assert [warning["oldest_layer"] for warning in warnings["items"]] == [1845]

    # Half of the fabrics make one quality, and the rest are in pairs. They all cost the same.
    sql("update fabric set quality = lpad(greatest(id / 2, 5000)::text, 100, 'é') where pool_id = 1")
    call("PUT", "/pools/1/pricing", dict(follow_rise=True))
    ungrouped, preview = preview, timed("by quality", lambda: call("GET", "/pools/1/preview"))
    assert str(preview["rise"]) == "1.1340" and preview["layers"] == ungrouped["layers"]
    warnings = timed("warnings by quality", lambda: call("GET", "/warnings"))
    assert [warning["purchase"]["fabric_id"] for warning in warnings["items"]] == [10_001]

    # The new year's trade goes on while the old one is closed.
    is_closed = threading.Event()
    with ThreadPoolExecutor(4) as clerks:
        trading = [clerks.submit(sell_until, is_closed, 1000 + n * 4000) for n in range(4)]
        try:
            closed = timed("close", lambda: close(1, preview))
        finally:
            is_closed.set()
        statuses = [clerk.result() for clerk in trading]
        assert statuses == [{201}] * 4, statuses
    assert timed("closed year", lambda: call("GET", "/pools/1/years/2025")) == closed
    assert len(timed("total", lambda: call("GET", "/years/2025"))["pools"]) == 201
    bolt = dict(fabric_id=1000, date="2026-01-01", metres=1, price=70)
    timed("100 receipts in the large quality", lambda: [call("POST", "/receipts", bolt) for _ in range(100)])
    assert send("POST", "/receipts", {**bolt, "price": 70.0001})[1]["code"] == "unusual_price"
    assert len(timed("entries", lambda: call("GET", "/entries?from=2025-06-01"))["items"]) == 200

    # Each fabric has 20.25 m left.
    with ThreadPoolExecutor(16) as clerks:
        apart = timed("800 sales", lambda: Counter(clerks.map(sell, range(2, 802))))
        together = timed("200 sales of one fabric", lambda: Counter(clerks.map(sell, [1] * 200)))
    assert apart == {201: 800}, apart
    assert together == {201: 20, 409: 180}, together

    # These are the closed year's sales, of 10 m each.
    sales = call("GET", "/entries?from=2025-06-01")["items"]
    with ThreadPoolExecutor(16) as clerks:
        ids = [sale["id"] for sale in sales]
        apart = timed("199 returns", lambda: Counter(clerks.map(take_back, ids[1:])))
        together = timed("200 of one sale", lambda: Counter(clerks.map(take_back, ids[:1] * 200)))
    assert apart == {201: 199}, apart
    assert together == {201: 40, 409: 160}, together

    # A sale goes with all of its returns, which are of a centimetre each.
    call("POST", "/receipts", {**bolt, "metres": 200})
    sale = call("POST", "/sales", dict(fabric_id=1000, date="2026-01-01", metres=200))["id"]
    sql(f"""
        alter table entry disable trigger user;
        insert into entry (kind, sale_id, fabric_id, date, metres, recorded_by)
        select 'return', {sale}, 1000, '2026-01-02', 0.01, 1 from generate_series(1, 20000);
        alter table entry enable trigger user""")
    held = call("GET", "/fabrics/1000")["metres"]
    start = time.time()
    timed("a sale and 20,000 returns", lambda: call("DELETE", f"/entries/{sale}?with_returns=true"))
    assert time.time() - start < 10 and call("GET", "/fabrics/1000")["metres"] == held
