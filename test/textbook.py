#!/usr/bin/env python3
# Keeps 50 years of random books in the built program, and beside it by the textbook's link-chain
# method in exact fractions. Each year it also tries the purchase that the preview names.
import random, sys
from decimal import Decimal
from fractions import Fraction

sys.dont_write_bytecode = True
from service import call, close, running


class Textbook:
    def __init__(self):
        self.index, self.prices, self.layers = Fraction(1), {}, []  # A layer is [year, base, index].

    def close(self, year, stock, prices):
        current = sum(stock[f] * prices[f] for f in prices)
        prior = sum(stock[f] * self.prices.get(f, prices[f]) for f in prices)
        self.index = self.index * current / prior if self.layers and prior else Fraction(1)
        self.prices = prices
        change = current / self.index - sum(base for _, base, _ in self.layers)
        if change > 0:
            self.layers.append([year, change, self.index])
        while change < 0:
            taken = min(-change, self.layers[-1][1])
            self.layers[-1][1] -= taken
            change += taken
            if self.layers[-1][1] == 0:
                self.layers.pop()


def receive(fabric, date, metres, price):
    return call("POST", "/receipts", dict(fabric_id=fabric, date=date, metres=metres, price=price))


def try_purchase(rng, pool, before, preview):
    """Checks that a purchase keeps its layers, and that a centimetre less doesn't."""
    fabric = rng.choice(preview["fabrics"])["fabric_id"]
    options = call("GET", f"/pools/{pool}/preview?fabric_id={fabric}")["purchases"]
    assert [o["keeps_year"] for o in options] == [r["year"] for r in preview["releases"]]
    option = rng.choice(options)
    wanted = [layer for layer in before if layer["year"] <= option["keeps_year"]]
    for metres in (option["metres"], option["metres"] - Decimal("0.01")):
        if metres > 0:
            entry = receive(fabric, option["receive_by"], metres, option["price"])
            left = call("GET", f"/pools/{pool}/preview")["layers"]
            assert (left[: len(wanted)] == wanted) == (metres == option["metres"]), (option, left)
            call("DELETE", f"/entries/{entry['id']}")


def trade(rng, year, mood, fabric, held, level):
    """Records one fabric's year. Returns its closing length, and its average price if it has one."""
    bolts = [
        (Decimal(rng.randrange(1, 30_000)) / 100, round(Decimal(level * rng.uniform(0.9, 1.1)), 4))
        for _ in range(rng.choice([0, 1, 1, 3]))
    ]
    for metres, price in bolts:
        receive(fabric, f"{year}-03-01", metres, price)
    bought = sum(metres for metres, _ in bolts)
    sold = {
        "grow": bought * Decimal(rng.random()),
        "same": bought,
        "shrink": bought + held * Decimal(rng.random() / 2),
        "sell out": bought + held,
    }[mood]
    sold = round(sold, 2)
    if sold:
        call("POST", "/sales", dict(fabric_id=fabric, date=f"{year}-12-31", metres=sold))
    if not bolts:
        return held - sold, None
    average = sum(Fraction(metres * price) for metres, price in bolts) / Fraction(bought)
    return held + bought - sold, Fraction(int(average * 10_000 + Fraction(1, 2)), 10_000)


def keep_books(seed):
    rng, textbook, before, releasing_years = random.Random(seed), Textbook(), [], 0
    pool = call("POST", "/pools", dict(name=f"Pool {seed}", first_year=1970))["id"]
    names = [f"Fabric {seed}.{n}" for n in range(4)]
    fabrics = [call("POST", "/fabrics", dict(name=name, pool_id=pool))["id"] for name in names]
    stock = {fabric: Decimal(0) for fabric in fabrics}
    levels = {fabric: rng.uniform(2, 20) for fabric in fabrics}

    for year in range(1970, 2020):
        mood = rng.choices(["grow", "same", "shrink", "sell out"], [25, 10, 14, 1])[0]
        prices = {}
        for fabric in fabrics:
            levels[fabric] *= rng.uniform(0.95, 1.15)
            held = stock[fabric]
            stock[fabric], average = trade(rng, year, mood, fabric, held, levels[fabric])
            if average or held:
                prices[fabric] = average or textbook.prices[fabric]
        textbook.close(year, {f: Fraction(metres) for f, metres in stock.items()}, prices)

        preview = call("GET", f"/pools/{pool}/preview")
        if preview["releases"]:
            try_purchase(rng, pool, before, preview)
            releasing_years += 1
        closed = close(pool, preview)
        assert {**closed, **{name: preview[name] for name in ("purchases", "fingerprint")}} == preview
        assert call("GET", f"/pools/{pool}/years/{year}") == closed

        layers = closed["layers"]
        assert closed["value"] == sum(layer["value"] for layer in layers)
        assert mood != "same" or layers == before
        assert [layer["year"] for layer in layers] == [y for y, _, _ in textbook.layers]
        for layer, (_, base, index) in zip(layers, textbook.layers):
            # The program rounds the base to a cent each year, and the textbook never does.
            drift = Fraction(year - 1969, 100) * max(index, 1)
            assert abs(Fraction(layer["value"]) - base * index) <= drift, (seed, year, layer)
        before = layers

    assert releasing_years >= 5


with running():
    for seed in range(4):
        keep_books(seed)
