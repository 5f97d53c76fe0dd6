#!/usr/bin/env python3
# If Postgres's statistics say that every entry is of one fabric, it sees no use in looking entries
# up by fabric. That mustn't make a large pool's close or opening figures slow, or hold up sales.
import sys, time
from concurrent.futures import ThreadPoolExecutor

sys.dont_write_bytecode = True
from service import call, close, running, sql

FABRICS = 20_000
TABLES = ["pool", "fabric", "entry", "year_end", "layer", "released", "stock_line"]
ANALYZE = "analyze " + ", ".join(TABLES)


def quickly(name, action):
    start = time.time()
    result = action()
    seconds = time.time() - start
    print(f"{name}: {seconds:.2f} s", flush=True)
    assert seconds < 10, f"{name} took {seconds:.1f} s"
    return result


def open_pool(pool, fabrics):
    layers = [dict(year=1974, base=1000, value=1000), dict(year=1990, base=500, value=1500)]
    stock = [dict(fabric_id=fabric, metres=100, price=40) for fabric in fabrics]
    return call("PUT", f"/pools/{pool}/opening", dict(layers=layers, stock=stock))


def sell():
    return call("POST", "/sales", dict(fabric_id=1, date="2025-03-01", metres=1))


with running():
    sql(";".join(f"alter table {table} set (autovacuum_enabled = false)" for table in TABLES))
    for name in "Small", "Large":
        call("POST", "/pools", dict(name=name, first_year=2025))
    call("POST", "/fabrics", dict(name="Tweed", pool_id=1))
    open_pool(1, [1])
    for _ in range(60):
        sell()
    sql(ANALYZE)

    large = range(2, FABRICS + 2)
    sql(f"insert into fabric select n, n, 2 from generate_series(2, {large[-1]}) n")
    quickly("opening", lambda: open_pool(2, large))
    sql(f"""
        insert into entry (kind, fabric_id, date, metres, price, recorded_by)
        select 'receipt', 2 + n % {FABRICS}, make_date(2025 + n % 2, 4, 1), 10, 44, 1
        from generate_series(0, 55999) n""")
    preview = quickly("preview", lambda: call("GET", "/pools/2/preview"))
    with ThreadPoolExecutor(1) as accountant:
        closing = accountant.submit(quickly, "close", lambda: close(2, preview))
        for _ in range(20):
            time.sleep(0.1)
            quickly("sale", sell)
        closed = closing.result()
    assert closed == {name: preview[name] for name in closed} and len(closed["fabrics"]) == FABRICS

sql("set client_min_messages = error; drop schema public cascade; create schema public")
with running():
    call("POST", "/pools", dict(name="Large", first_year=2025))
    sql(f"insert into fabric select n, n, 1 from generate_series(1, {FABRICS}) n")
    open_pool(1, range(1, FABRICS + 1))
    sql(f"""
        insert into entry (kind, fabric_id, date, metres, price, recorded_by)
        select 'receipt', 1, date '2025-01-01' + n % 365, 10, 44, 1 from generate_series(1, {FABRICS}) n;
        {ANALYZE}""")
    quickly("opening again", lambda: open_pool(1, range(1, FABRICS + 1)))
