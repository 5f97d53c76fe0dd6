#!/usr/bin/env python3
# Keeps 50 years of random books in the built program, and beside it by the textbook's link-chain
# method in exact fractions. Each year it also tries the purchase that the preview names. In most
# of the pools, the accountant keeps changing the fabrics' qualities and the pool's follow_rise. In
# some, fabrics often sell out, and tailors bring back cloth from this year's and last year's sales.
import random, sys
from decimal import Decimal
from fractions import Fraction

sys.dont_write_bytecode = True
from service import call, close, running, send


def rounded(exact):
    return Fraction(max(int(exact * 10_000 + Fraction(1, 2)), 1), 10_000)


def average(weighted):
    """Takes pairs of a weight and a price."""
    weights = sum(Fraction(weight) for weight, _ in weighted)
    total = sum(Fraction(weight) * Fraction(price) for weight, price in weighted)
    return rounded(total / weights) if weights else None


class Textbook:
    def __init__(self):
        self.index, self.prices, self.layers = Fraction(1), {}, []  # A layer is [year, base, index].

    def price(self, kin, opening, bolts, returned, follow_rise):
        """Returns the rise, and each stocked fabric's last price, price and whether it's estimated.
        `kin` has the fabrics of each fabric's quality."""
        then, now = {}, {}
        for fabric, patterns in kin.items():
            known = [(opening[f], self.prices[f]) for f in patterns if f in self.prices]
            then[fabric] = average(known) or average([(1, price) for _, price in known])
            now[fabric] = average([bolt for f in patterns for bolt in bolts[f]])

        both = [f for f in kin if opening[f] and now[f]]
        cost = lambda prices: sum(Fraction(opening[f]) * prices[f] for f in both)
        rise = rounded(cost(now) / cost(then)) if follow_rise and both else None
        return rise, {
            f: (
                then[f] or rounded(now[f] / (rise or 1)),
                now[f] or rounded(then[f] * (rise or 1)),
                bool(rise) and not (then[f] and now[f]),
            )
            for f in kin
            if opening[f] or bolts[f] or returned[f]
        }

    def is_unusual(self, price, patterns):
        known = [self.prices[f] for f in patterns if f in self.prices]
        return bool(known) and not min(known) / 5 <= Fraction(price) <= 5 * max(known)

    def close(self, year, opening, stock, priced):
        if self.layers:
            # A quality's last price is rounded, and that mustn't count as growth.
            self.index *= sum(Fraction(opening[f]) * priced[f][0] for f in priced)
            self.index /= sum(Fraction(opening[f]) * self.prices[f] for f in self.prices)
        prices = {f: price for f, (_, price, _) in priced.items()}
        current = sum(stock[f] * prices[f] for f in prices)
        prior = sum(stock[f] * last_price for f, (last_price, _, _) in priced.items())
        self.index = self.index * current / prior if self.layers and prior else Fraction(1)
        self.prices = prices
        change = current / self.index - sum(base for _, base, _ in self.layers)
        if change > 0:
            self.layers.append([year, change, self.index])
        while change < 0:
            taken = min(-change, self.layers[-1][1])
            self.layers[-1][1] -= taken
            change += taken
            if self.layers[-1][1] == 0:
                self.layers.pop()


def receiver(textbook, kin):
    """Returns a function that records a receipt, which has to be confirmed just if it's unusual."""

    def receive(fabric, date, metres, price):
        receipt = dict(fabric_id=fabric, date=date, metres=metres, price=price)
        if textbook.is_unusual(price, kin[fabric]):
            status, reply = send("POST", "/receipts", receipt)
            assert (status, reply.get("code")) == (409, "unusual_price"), (receipt, reply)
            receipt["confirm_price"] = True
        return call("POST", "/receipts", receipt)

    return receive


def try_purchase(rng, receive, pool, before, preview):
    """Checks that a purchase keeps its layers, and that a centimetre less doesn't."""
    fabric = rng.choice(preview["fabrics"])["fabric_id"]
    options = call("GET", f"/pools/{pool}/preview?fabric_id={fabric}")["purchases"]
    assert [o["keeps_year"] for o in options] == [r["year"] for r in preview["releases"]]
    option = rng.choice(options)
    wanted = [layer for layer in before if layer["year"] <= option["keeps_year"]]
    for metres in (option["metres"], option["metres"] - Decimal("0.01")):
        if metres > 0:
            entry = receive(fabric, option["receive_by"], metres, option["price"])
            left = call("GET", f"/pools/{pool}/preview")["layers"]
            assert (left[: len(wanted)] == wanted) == (metres == option["metres"]), (option, left)
            call("DELETE", f"/entries/{entry['id']}")


def take_back(rng, sale, date):
    """Perhaps returns some of what's left of a sale. Returns that length."""
    if not sale or rng.random() < 0.4:
        return 0
    metres = round(sale["metres"] * Decimal(rng.random() / 2), 2)
    if metres:
        call("POST", "/returns", dict(sale_id=sale["id"], date=date, metres=metres))
        sale["metres"] -= metres
    return metres


def trade(rng, receive, year, mood, fabric, held, returned, level):
    """Records one fabric's year. Returns its closing length, the bolts that it received, and its
    sale if it had one."""
    bolts = [
        (Decimal(rng.randrange(1, 30_000)) / 100, round(Decimal(level * rng.uniform(0.9, 1.1)), 4))
        for _ in range(rng.choice([0, 1, 1, 3]))
    ]
    for metres, price in bolts:
        receive(fabric, f"{year}-03-01", metres, price)
    came = returned + sum(metres for metres, _ in bolts)
    sold = {
        "grow": came * Decimal(rng.random()),
        "same": came,
        "shrink": came + held * Decimal(rng.random() / 2),
        "sell out": came + held,
    }[mood]
    sold = round(sold, 2)
    sale = sold and call("POST", "/sales", dict(fabric_id=fabric, date=f"{year}-12-31", metres=sold))
    return held + came - sold, bolts, sale


def change_pattern(receive, year, old, new, stock, bolts, level):
    """Replaces all of one fabric by as much of another."""
    metres, price = stock[old], round(Decimal(level), 4)
    if metres and new != old:
        receive(new, f"{year}-12-31", metres, price)
        call("POST", "/sales", dict(fabric_id=old, date=f"{year}-12-31", metres=metres))
        bolts[new].append((metres, price))
        stock[old], stock[new] = Decimal(0), stock[new] + metres


def keep_books(seed, has_settings, has_returns):
    rng, textbook, before, releasing_years = random.Random(seed), Textbook(), [], 0
    pool = call("POST", "/pools", dict(name=f"Pool {seed}", first_year=1970))["id"]
    names = [f"Fabric {seed}.{n}" for n in range(6 if has_settings else 4)]
    fabrics = [call("POST", "/fabrics", dict(name=name, pool_id=pool))["id"] for name in names]
    stock = {fabric: Decimal(0) for fabric in fabrics}
    levels = {fabric: rng.uniform(2, 20) for fabric in fabrics}
    quality, follow_rise = {fabric: fabric for fabric in fabrics}, False
    sales, only_returned = {}, 0

    for year in range(1970, 2020):
        mood = rng.choices(["grow", "same", "shrink", "sell out"], [25, 10, 14, 1])[0]
        if has_settings:
            fabric, name = rng.choice(fabrics), rng.choice(["Harris", "Flannel", None])
            quality[fabric], follow_rise = name or fabric, rng.random() < 0.8
            call("PUT", f"/fabrics/{fabric}/quality", dict(quality=name))
            call("PUT", f"/pools/{pool}/pricing", dict(follow_rise=follow_rise))
        kin = {fabric: [f for f in fabrics if quality[f] == quality[fabric]] for fabric in fabrics}
        receive = receiver(textbook, kin)

        opening, bolts, returned = dict(stock), {}, dict.fromkeys(fabrics, 0)
        for n, fabric in enumerate(fabrics):
            levels[fabric] *= rng.uniform(0.95, 1.15)
            if has_settings and year < 1970 + 7 * (n - 1):
                bolts[fabric] = []  # It isn't in the range yet.
                continue
            sells_out = has_returns and mood == "shrink" and rng.random() < 0.5
            returned[fabric] = take_back(rng, sales.get(fabric), f"{year}-12-30")
            stock[fabric], bolts[fabric], sale = trade(
                rng,
                receive,
                year,
                "sell out" if sells_out else mood,
                fabric,
                stock[fabric],
                returned[fabric],
                levels[fabric],
            )
            if has_returns:
                sales[fabric] = sale
                if mood != "same" and not sells_out:
                    stock[fabric] += take_back(rng, sale, f"{year}-12-31")
        if has_settings:
            old = rng.choice(fabrics)
            change_pattern(receive, year, old, rng.choice(kin[old]), stock, bolts, levels[old])
        rise, priced = textbook.price(kin, opening, bolts, returned, follow_rise)
        only_returned += sum(not opening[f] and not bolts[f] for f in priced)
        textbook.close(year, opening, {f: Fraction(metres) for f, metres in stock.items()}, priced)

        preview = call("GET", f"/pools/{pool}/preview")
        shown = {
            line["fabric_id"]: (line["last_price"], line["price"], line["estimated"])
            for line in preview["fabrics"]
        }
        assert (preview["rise"], shown) == (rise, priced), (seed, year)
        if preview["releases"]:
            fall = lambda fabric: sum(Fraction(opening[f] - stock[f]) for f in kin[fabric])
            worst = max(priced, key=lambda f: (fall(f) * priced[f][0], -f))
            assert preview["purchases"][0]["fabric_id"] == max(f for f in kin[worst] if f in priced)
            try_purchase(rng, receive, pool, before, preview)
            releasing_years += 1
        closed = close(pool, preview)
        assert {**closed, **{name: preview[name] for name in ("purchases", "fingerprint")}} == preview
        assert call("GET", f"/pools/{pool}/years/{year}") == closed

        layers = closed["layers"]
        assert closed["value"] == sum(layer["value"] for layer in layers)
        assert mood != "same" or layers == before
        assert [layer["year"] for layer in layers] == [y for y, _, _ in textbook.layers]
        for layer, (_, base, index) in zip(layers, textbook.layers):
            # The program rounds the base to a cent each year, and the textbook never does.
            drift = Fraction(year - 1969, 100) * max(index, 1)
            assert abs(Fraction(layer["value"]) - base * index) <= drift, (seed, year, layer)
        before = layers

    assert releasing_years >= 5 and (only_returned >= 3) == has_returns


with running():
    for seed in range(11):
        keep_books(seed, has_settings=seed >= 4, has_returns=seed >= 8)
