#!/usr/bin/env python3
# Runs the built program on large books: a pool of 20,000 fabrics with a layer for each year since
# 1800 and 200,000 entries in its open year, beside 200 other pools. It takes them through the steps
# at the end of this file, checking each answer and printing how long it took.
import itertools, sys, threading
from collections import Counter
from concurrent.futures import ThreadPoolExecutor

sys.dont_write_bytecode = True
from large_books import add_entries_unchecked, add_fabrics, open_pool, renew_statistics, timed
from service import call, close, running, send, sql

FABRICS = 20_000
BOLT = dict(fabric_id=1000, date="2026-01-01", metres=1, price=70)


def sell(fabric):
    return send("POST", "/sales", dict(fabric_id=fabric, date="2026-01-01", metres=1))[0]


def take_back(sale):
    return send("POST", "/returns", dict(sale_id=sale, date="2026-01-02", metres=0.25))[0]


def sell_until(is_done, first_fabric):
    statuses = {sell(first_fabric)}
    for n in itertools.count(1):
        if is_done.is_set():
            return statuses
        statuses.add(sell(first_fabric + n % 4000))


def open_large_pool():
    layers = [(year, 1000, year * 10) for year in range(1800, 2025)]
    open_pool(1, layers, range(1, FABRICS + 1), metres=100.25, price=12.3456)


def fill_books():
    """In 2025 each of the large pool's fabrics has one receipt and nine sales, all of 10 m."""
    analyzed = ["pool", "fabric", "entry", "stock_line"]
    call("POST", "/pools", dict(name="Large", first_year=2025))
    add_fabrics(1, range(1, FABRICS + 1))
    sql(f"""
        insert into pool (name, first_year, open_year) select n, 2025, 2025 from generate_series(1, 200) n;
        insert into fabric select {FABRICS} + n, 'other ' || n, 2 + n % 200 from generate_series(1, 2000) n""")
    renew_statistics(analyzed)
    timed("opening", open_large_pool)
    sql(f"""
        insert into entry (kind, fabric_id, date, metres, price, recorded_by)
        select case when n = 0 then 'receipt' else 'sale' end, id, date '2025-01-01' + n * 30, 10,
          case when n = 0 then 14 end, 1
        from generate_series(1, {FABRICS}) id, generate_series(0, 9) n""")
    renew_statistics(analyzed)
    timed("opening again", open_large_pool)


def mend_another_pools_first_year():
    timed("first year", lambda: call("PUT", "/pools/2/first_year", dict(first_year=2026)))
    call("PUT", "/pools/2/first_year", dict(first_year=2025))


def preview_by_fabric():
    preview = timed("preview", lambda: call("GET", "/pools/1/preview"))
    assert len(preview["fabrics"]) == FABRICS and len(preview["purchases"]) == 180
    warnings = timed("warnings", lambda: call("GET", "/warnings"))
    assert [warning["oldest_layer"] for warning in warnings["items"]] == [1845]
    return preview


def preview_by_quality(ungrouped):
    """Half of the fabrics make one quality, and the rest are in pairs. They all cost the same."""
    sql("update fabric set quality = lpad(greatest(id / 2, 5000)::text, 100, 'é') where pool_id = 1")
    call("PUT", "/pools/1/pricing", dict(follow_rise=True))
    preview = timed("by quality", lambda: call("GET", "/pools/1/preview"))
    assert str(preview["rise"]) == "1.1340" and preview["layers"] == ungrouped["layers"]
    warnings = timed("warnings by quality", lambda: call("GET", "/warnings"))
    assert [warning["purchase"]["fabric_id"] for warning in warnings["items"]] == [10_001]
    return preview


def close_during_next_years_sales(preview):
    is_closed = threading.Event()
    with ThreadPoolExecutor(4) as clerks:
        trading = [clerks.submit(sell_until, is_closed, 1000 + n * 4000) for n in range(4)]
        try:
            closed = timed("close", lambda: close(1, preview))
        finally:
            is_closed.set()
        statuses = [clerk.result() for clerk in trading]
        assert statuses == [{201}] * 4, statuses
    assert timed("closed year", lambda: call("GET", "/pools/1/years/2025")) == closed
    assert len(timed("total", lambda: call("GET", "/years/2025"))["pools"]) == 201


def receive_in_large_quality():
    timed("100 receipts in the large quality", lambda: [call("POST", "/receipts", BOLT) for _ in range(100)])
    assert send("POST", "/receipts", {**BOLT, "price": 70.0001})[1]["code"] == "unusual_price"


def at_once(name, action, ids):
    """Has 16 clerks share the ids, and counts the statuses that they get."""
    with ThreadPoolExecutor(16) as clerks:
        statuses = timed(name, lambda: Counter(clerks.map(action, ids)))
    print(f"  {dict(statuses)}")
    return statuses


def sell_at_once():
    """Each fabric has 20.25 m left."""
    assert at_once("800 sales", sell, range(2, 802)) == {201: 800}
    assert at_once("200 sales of one fabric", sell, [1] * 200) == {201: 20, 409: 180}


def take_back_at_once():
    """These are the closed year's sales, of 10 m each."""
    sales = timed("entries", lambda: call("GET", "/entries?from=2025-06-01"))["items"]
    ids = [sale["id"] for sale in sales]
    assert len(ids) == 200
    assert at_once("199 returns", take_back, ids[1:]) == {201: 199}
    assert at_once("200 of one sale", take_back, ids[:1] * 200) == {201: 40, 409: 160}


def remove_sale_with_many_returns():
    """It all came back, a centimetre at a time."""
    call("POST", "/receipts", {**BOLT, "metres": 200})
    sale = call("POST", "/sales", dict(fabric_id=1000, date="2026-01-01", metres=200))["id"]
    add_entries_unchecked(f"""
        insert into entry (kind, sale_id, fabric_id, date, metres, recorded_by)
        select 'return', {sale}, 1000, '2026-01-02', 0.01, 1 from generate_series(1, 20000)""")
    held = call("GET", "/fabrics/1000")["metres"]
    timed("a sale and 20,000 returns", lambda: call("DELETE", f"/entries/{sale}?with_returns=true"), limit=10)
    assert call("GET", "/fabrics/1000")["metres"] == held


with running():
    fill_books()
    mend_another_pools_first_year()
    ungrouped = preview_by_fabric()
    grouped = preview_by_quality(ungrouped)
    close_during_next_years_sales(grouped)
    receive_in_large_quality()
    sell_at_once()
    take_back_at_once()
    remove_sale_with_many_returns()
