#!/usr/bin/env python3
# Postgres plans a statement from statistics that it only renews once a tenth of a table has
# changed. After ten years of books a close adds less than that, so they can go a whole year without
# knowing of it. That mustn't make a large pool slow.
import sys

sys.dont_write_bytecode = True
from large_books import add_fabrics, freeze_statistics, open_pool, renew_statistics, stopwatch
from service import call, close, running

FABRICS = range(1, 20_001)


def preview():
    return call("GET", "/pools/1/preview")


with running():
    call("POST", "/pools", dict(name="Large", first_year=2014))
    freeze_statistics(["stock_line"])
    add_fabrics(1, FABRICS)
    open_pool(1, [(1974, 10, 10)], FABRICS)
    for year in range(2014, 2025):
        call("POST", "/sales", dict(fabric_id=1, date=f"{year}-03-01", metres=1))
        close(1, preview())
    renew_statistics(["pool", "fabric", "entry", "stock_line"])
    close(1, preview())

    _, stale = stopwatch(preview)
    renew_statistics(["stock_line"])
    _, fresh = stopwatch(preview)
    assert stale < 5 * fresh + 1, f"the preview took {stale:.2f} s, and not {fresh:.2f} s"
