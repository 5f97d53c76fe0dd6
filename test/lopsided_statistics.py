#!/usr/bin/env python3
# If Postgres's statistics say that every entry is of one fabric, it sees no use in looking entries
# up by fabric. That mustn't make a large pool's close or opening figures slow, or hold up sales.
import sys, time
from concurrent.futures import ThreadPoolExecutor

sys.dont_write_bytecode = True
from large_books import add_fabrics, empty_database, freeze_statistics, open_pool, renew_statistics, timed
from service import call, close, running, sql

FABRICS = 20_000
LAYERS = [(1974, 1000, 1000), (1990, 500, 1500)]
LIMIT = 10  # seconds


def sell():
    return call("POST", "/sales", dict(fabric_id=1, date="2025-03-01", metres=1))


def close_when_only_another_pool_had_entries():
    freeze_statistics()
    for name in "Small", "Large":
        call("POST", "/pools", dict(name=name, first_year=2025))
    call("POST", "/fabrics", dict(name="Tweed", pool_id=1))
    open_pool(1, LAYERS, [1], price=40)
    for _ in range(60):
        sell()
    renew_statistics()

    large = range(2, FABRICS + 2)
    add_fabrics(2, large)
    timed("opening", lambda: open_pool(2, LAYERS, large, price=40), LIMIT)
    sql(f"""
        insert into entry (kind, fabric_id, date, metres, price, recorded_by)
        select 'receipt', 2 + n % {FABRICS}, make_date(2025 + n % 2, 4, 1), 10, 44, 1
        from generate_series(0, 55999) n""")
    preview = timed("preview", lambda: call("GET", "/pools/2/preview"), LIMIT)
    with ThreadPoolExecutor(1) as accountant:
        closing = accountant.submit(timed, "close", lambda: close(2, preview), LIMIT)
        for _ in range(20):
            time.sleep(0.1)
            timed("sale", sell, LIMIT)
        closed = closing.result()
    assert closed == {name: preview[name] for name in closed} and len(closed["fabrics"]) == FABRICS


def reopen_when_one_fabric_has_every_entry():
    call("POST", "/pools", dict(name="Large", first_year=2025))
    large = range(1, FABRICS + 1)
    add_fabrics(1, large)
    open_pool(1, LAYERS, large, price=40)
    sql(f"""
        insert into entry (kind, fabric_id, date, metres, price, recorded_by)
        select 'receipt', 1, date '2025-01-01' + n % 365, 10, 44, 1 from generate_series(1, {FABRICS}) n""")
    renew_statistics()
    timed("opening again", lambda: open_pool(1, LAYERS, large, price=40), LIMIT)


for check in close_when_only_another_pool_had_entries, reopen_when_one_fabric_has_every_entry:
    empty_database()
    with running():
        check()
