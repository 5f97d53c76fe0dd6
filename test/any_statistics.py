#!/usr/bin/env python3
# Takes a large pool through two years, once for each point at which Postgres might last have
# renewed its statistics. Every request has to be about as quick as it is when they're up to date,
# and get the same reply.
import sys

sys.dont_write_bytecode = True
from large_books import (
    add_entries_unchecked,
    add_fabrics,
    empty_database,
    freeze_statistics,
    open_pool,
    renew_statistics,
    stopwatch,
)
from service import close, running, send, sql

SMALL, LARGE, ONLY = range(1, 501), range(501, 20_501), range(20_501, 20_502)
POINTS = ["no fabrics", "one fabric", "small pool", "fabrics", "entries", "opening", "close"]


class Run:
    def __init__(self, last_renewal):
        self.renewals, self.requests = POINTS[: POINTS.index(last_renewal) + 1], []

    def call(self, method, path, body=None):
        (status, reply), seconds = stopwatch(lambda: send(method, path, body))
        assert status < 300, (self.renewals[-1], method, path, status, reply)
        self.requests.append((f"{method} {path}", reply, seconds))
        return reply

    def renew(self, point):
        if point in self.renewals:
            renew_statistics()

    def reach(self, point, pool=1, fabric=SMALL[0]):
        self.renew(point)
        # After five uses of a statement, Postgres may keep one plan for it. That goes for those in
        # triggers and foreign keys too.
        for _ in range(6):
            self.call("POST", "/sales", dict(fabric_id=fabric, date="2026-01-01", metres=1))
            self.call("GET", f"/pools/{pool}/preview")
            self.open(3, ONLY)

    def open(self, pool, fabrics):
        open_pool(pool, [(1974, 1000, 1000)], fabrics, call=self.call)

    def close(self, pool):
        close(pool, self.call("GET", f"/pools/{pool}/preview"), call=self.call)


def sell_each_fabric(year):
    add_entries_unchecked(f"""
        insert into entry (kind, fabric_id, date, metres, recorded_by)
        select 'sale', id, make_date({year}, 1 + id::int % 12, 1), 1, 1
        from fabric where pool_id = 2 order by id""")


def keep_books(last_renewal):
    empty_database()
    run = Run(last_renewal)
    with running():
        freeze_statistics()
        for name, first_year in ("Small", 2000), ("Large", 2025), ("Tiny", 2000):
            run.call("POST", "/pools", dict(name=name, first_year=first_year))
        run.renew("no fabrics")

        add_fabrics(3, ONLY)
        run.open(3, ONLY)
        for _ in range(20):
            run.call("POST", "/sales", dict(fabric_id=ONLY[0], date="2026-01-01", metres=1))
        run.reach("one fabric", 3, ONLY[0])

        add_fabrics(1, SMALL)
        run.open(1, SMALL)
        run.call("POST", "/sales", dict(fabric_id=1, date="2000-01-01", metres=1))
        run.close(1)
        run.reach("small pool")

        add_fabrics(2, LARGE)
        sql("update fabric set quality = id / 10 where id > 10000 and pool_id = 2")
        run.reach("fabrics")
        run.call("PUT", f"/fabrics/{LARGE[0]}/quality", dict(quality="Harris"))
        run.call("PUT", "/pools/2/pricing", dict(follow_rise=True))
        sell_each_fabric(2025)
        run.reach("entries")
        for year in 2015, 2025:
            run.call("PUT", "/pools/2/first_year", dict(first_year=year))
        run.open(2, LARGE)
        run.reach("opening")
        sell_each_fabric(2026)
        run.open(2, LARGE)
        assert len(run.call("GET", "/warnings")["items"]) == 2
        run.close(2)
        run.reach("close")

        run.call("GET", "/warnings")
        sale = run.call("POST", "/sales", dict(fabric_id=LARGE[0], date="2026-01-01", metres=1))
        back = run.call("POST", "/returns", dict(sale_id=sale["id"], date="2026-01-01", metres=1))
        for fabric in LARGE[0], LARGE[-1]:
            run.call("POST", "/receipts", dict(fabric_id=fabric, date="2026-01-01", metres=1, price=10))
        run.call("GET", f"/fabrics/{LARGE[0]}")
        run.call("GET", "/entries?from=2026-01-01")
        run.call("DELETE", f"/entries/{back['id']}")
        run.call("DELETE", f"/entries/{sale['id']}")
        run.close(2)
        run.call("GET", "/pools/2/years/2026")
    return run.requests


fresh, slow = keep_books(POINTS[-1]), []
for point in POINTS[:-1]:
    for (request, right, usual), (_, reply, seconds) in zip(fresh, keep_books(point)):
        assert reply == right, (point, request)
        if seconds > 5 * usual + 2:
            slow.append(f"since {point}: {request} took {seconds:.1f} s, and not {usual:.1f} s")
assert not slow, "\n".join(slow)
