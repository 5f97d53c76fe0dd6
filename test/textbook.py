#!/usr/bin/env python3
# Keeps 50 years of random books for each of 11 pools, in the built program and beside it by the
# textbook's method. Each year it also tries a purchase that the preview names. random_trade.py
# draws the trade, and link_chain.py has the method.
import random, sys
from decimal import Decimal
from fractions import Fraction

sys.dont_write_bytecode = True
from link_chain import Textbook
from random_trade import FIRST_YEAR, Shop, ShopWithQualities, ShopWithReturns
from service import call, close, running, send


def receive(textbook, year, fabric, date, metres, price):
    """Records a receipt, which has to be confirmed just if it's unusual."""
    receipt = dict(fabric_id=fabric, date=date, metres=metres, price=price)
    if textbook.is_unusual(price, year.kin[fabric]):
        status, reply = send("POST", "/receipts", receipt)
        assert (status, reply.get("code")) == (409, "unusual_price"), (receipt, reply)
        receipt["confirm_price"] = True
    return call("POST", "/receipts", receipt)


def record(pool, textbook, year):
    """Sends the year's settings and entries to the program."""
    if year.new_quality:
        fabric, name = year.new_quality
        call("PUT", f"/fabrics/{fabric}/quality", dict(quality=name))
        call("PUT", f"/pools/{pool}/pricing", dict(follow_rise=year.follow_rise))
    for entry in year.entries:
        if entry.kind == "receipt":
            reply = receive(textbook, year, entry.fabric, entry.date, entry.metres, entry.price)
        elif entry.kind == "sale":
            reply = call("POST", "/sales", dict(fabric_id=entry.fabric, date=entry.date, metres=entry.metres))
        else:
            reply = call("POST", "/returns", dict(sale_id=entry.sale.id, date=entry.date, metres=entry.metres))
        entry.id = reply["id"]


def work_by_hand(textbook, year):
    """Prices and closes the year in the textbook. Returns its rise and each fabric's prices."""
    bolts = {f: [(e.metres, e.price) for e in entries] for f, entries in year.by_fabric("receipt").items()}
    rise, priced = textbook.price(year.kin, year.opening, bolts, year.by_fabric("return"), year.follow_rise)
    textbook.close(year.number, year.opening, {f: Fraction(m) for f, m in year.closing.items()}, priced)
    return rise, priced


def check_prices(preview, rise, priced):
    shown = {
        line["fabric_id"]: (line["last_price"], line["price"], line["estimated"])
        for line in preview["fabrics"]
    }
    assert (preview["rise"], shown) == (rise, priced), (preview["pool_id"], preview["year"])


def check_fabric_to_buy(preview, year, priced):
    fall = lambda fabric: sum(Fraction(year.opening[f] - year.closing[f]) for f in year.kin[fabric])
    worst = max(priced, key=lambda f: (fall(f) * priced[f][0], -f))
    assert preview["purchases"][0]["fabric_id"] == max(f for f in year.kin[worst] if f in priced)


def check_purchase(rng, pool, textbook, year, before, preview):
    """Checks that a purchase keeps its layers, and that a centimetre less doesn't."""
    fabric = rng.choice(preview["fabrics"])["fabric_id"]
    options = call("GET", f"/pools/{pool}/preview?fabric_id={fabric}")["purchases"]
    assert [o["keeps_year"] for o in options] == [r["year"] for r in preview["releases"]]
    option = rng.choice(options)
    wanted = [layer for layer in before if layer["year"] <= option["keeps_year"]]
    for metres in (option["metres"], option["metres"] - Decimal("0.01")):
        if metres > 0:
            entry = receive(textbook, year, fabric, option["receive_by"], metres, option["price"])
            left = call("GET", f"/pools/{pool}/preview")["layers"]
            assert (left[: len(wanted)] == wanted) == (metres == option["metres"]), (option, left)
            call("DELETE", f"/entries/{entry['id']}")


def check_close(pool, preview):
    closed = close(pool, preview)
    assert {**closed, **{name: preview[name] for name in ("purchases", "fingerprint")}} == preview
    assert call("GET", f"/pools/{pool}/years/{preview['year']}") == closed
    return closed


def check_layers(closed, textbook, year, before):
    layers = closed["layers"]
    assert closed["year"] == year.number and closed["value"] == sum(layer["value"] for layer in layers)
    assert year.mood != "same" or layers == before
    assert [layer["year"] for layer in layers] == [y for y, _, _ in textbook.layers]
    for layer, (_, base, index) in zip(layers, textbook.layers):
        # The program rounds the base to a cent each year, and the textbook never does.
        drift = Fraction(year.number - FIRST_YEAR + 1, 100) * max(index, 1)
        assert abs(Fraction(layer["value"]) - base * index) <= drift, (closed["pool_id"], year.number, layer)


def keep_books(seed, kind_of_shop):
    pool = call("POST", "/pools", dict(name=f"Pool {seed}", first_year=FIRST_YEAR))["id"]
    names = [f"Fabric {seed}.{n}" for n in range(kind_of_shop.FABRIC_COUNT)]
    fabrics = [call("POST", "/fabrics", dict(name=name, pool_id=pool))["id"] for name in names]
    rng, textbook, layers = random.Random(seed), Textbook(), []
    shop, releasing_years, only_returned = kind_of_shop(rng, fabrics), 0, 0

    for number in range(FIRST_YEAR, FIRST_YEAR + 50):
        year = shop.draw(number)
        record(pool, textbook, year)
        rise, priced = work_by_hand(textbook, year)

        preview = call("GET", f"/pools/{pool}/preview")
        check_prices(preview, rise, priced)
        if preview["releases"]:
            check_fabric_to_buy(preview, year, priced)
            check_purchase(rng, pool, textbook, year, layers, preview)
            releasing_years += 1
        closed = check_close(pool, preview)
        check_layers(closed, textbook, year, layers)

        layers, receipts = closed["layers"], year.by_fabric("receipt")
        only_returned += sum(not year.opening[f] and not receipts[f] for f in priced)

    # The trade has to have reached the cases that it's meant to.
    assert releasing_years >= 5 and (only_returned >= 3) == (kind_of_shop is ShopWithReturns)


with running():
    for seed, kind_of_shop in enumerate([Shop] * 4 + [ShopWithQualities] * 4 + [ShopWithReturns] * 3):
        keep_books(seed, kind_of_shop)
