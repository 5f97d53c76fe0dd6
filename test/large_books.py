# Fills the database with large books, controls its statistics, and times requests.
import time
from service import call, sql

TABLES = ["pool", "fabric", "entry", "year_end", "layer", "released", "stock_line"]


def stopwatch(action):
    """Returns the action's result, and the seconds that it took."""
    start = time.time()
    return action(), time.time() - start


def timed(name, action, limit=None):
    """Prints how long the action took, and fails if that's over the limit. Returns its result."""
    result, seconds = stopwatch(action)
    print(f"{name}: {seconds:.2f} s", flush=True)
    assert limit is None or seconds < limit, f"{name} took {seconds:.1f} s"
    return result


def empty_database():
    sql("set client_min_messages = error; drop schema public cascade; create schema public")


def freeze_statistics(tables=TABLES):
    sql(";".join(f"alter table {table} set (autovacuum_enabled = false)" for table in tables))


def renew_statistics(tables=TABLES):
    sql("analyze " + ", ".join(tables))


def add_fabrics(pool, ids):
    sql(f"insert into fabric select n, n, {pool} from generate_series({ids[0]}, {ids[-1]}) n")


def add_entries_unchecked(statement):
    """Skips the rules' triggers, which would only make this slow."""
    sql(f"alter table entry disable trigger user; {statement}; alter table entry enable trigger user")


def open_pool(pool, layers, fabrics, metres=100, price=10, call=call):
    """A layer is its year, its base and its value. Each fabric has the same length and price."""
    opening = dict(
        layers=[dict(year=year, base=base, value=value) for year, base, value in layers],
        stock=[dict(fabric_id=fabric, metres=metres, price=price) for fabric in fabrics],
    )
    return call("PUT", f"/pools/{pool}/opening", opening)
