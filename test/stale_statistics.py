#!/usr/bin/env python3
# Postgres plans a statement from statistics that it only renews once a tenth of a table has
# changed. After ten years of books a close adds less than that, so they can go a whole year without
# knowing of it. That mustn't make a large pool slow.
import sys, time

sys.dont_write_bytecode = True
from service import call, close, running, sql

FABRICS = 20_000


def seconds(action):
    start = time.time()
    action()
    return time.time() - start


with running():
    call("POST", "/pools", dict(name="Large", first_year=2014))
    sql(f"""
        alter table stock_line set (autovacuum_enabled = false);
        insert into fabric (name, pool_id) select n, 1 from generate_series(1, {FABRICS}) n""")
    stock = [dict(fabric_id=n + 1, metres=100, price=10) for n in range(FABRICS)]
    call("PUT", "/pools/1/opening", dict(layers=[dict(year=1974, base=10, value=10)], stock=stock))
    for year in range(2014, 2025):
        call("POST", "/sales", dict(fabric_id=1, date=f"{year}-03-01", metres=1))
        close(1, call("GET", "/pools/1/preview"))
    sql("analyze pool, fabric, entry, stock_line")
    close(1, call("GET", "/pools/1/preview"))

    stale = seconds(lambda: call("GET", "/pools/1/preview"))
    sql("analyze stock_line")
    fresh = seconds(lambda: call("GET", "/pools/1/preview"))
    assert stale < 5 * fresh + 1, f"the preview took {stale:.2f} s, and not {fresh:.2f} s"
