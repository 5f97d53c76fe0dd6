# The textbook's link-chain method, in exact fractions. It's a model for textbook.py to check the
# program against, so it's written from the rules and not from the program.
from fractions import Fraction


def rounded(exact):
    return Fraction(max(int(exact * 10_000 + Fraction(1, 2)), 1), 10_000)


def average(weighted):
    """Takes pairs of a weight and a price."""
    weights = sum(Fraction(weight) for weight, _ in weighted)
    total = sum(Fraction(weight) * Fraction(price) for weight, price in weighted)
    return rounded(total / weights) if weights else None


class Textbook:
    def __init__(self):
        self.index, self.prices, self.layers = Fraction(1), {}, []  # A layer is [year, base, index].

    def price(self, kin, opening, bolts, returned, follow_rise):
        """Returns the rise, and each stocked fabric's last price, price and whether it's estimated.
        `kin` has the fabrics of each fabric's quality."""
        then, now = {}, {}
        for fabric, patterns in kin.items():
            known = [(opening[f], self.prices[f]) for f in patterns if f in self.prices]
            then[fabric] = average(known) or average([(1, price) for _, price in known])
            now[fabric] = average([bolt for f in patterns for bolt in bolts[f]])

        both = [f for f in kin if opening[f] and now[f]]
        cost = lambda prices: sum(Fraction(opening[f]) * prices[f] for f in both)
        rise = rounded(cost(now) / cost(then)) if follow_rise and both else None
        return rise, {
            f: (
                then[f] or rounded(now[f] / (rise or 1)),
                now[f] or rounded(then[f] * (rise or 1)),
                bool(rise) and not (then[f] and now[f]),
            )
            for f in kin
            if opening[f] or bolts[f] or returned[f]
        }

    def is_unusual(self, price, patterns):
        known = [self.prices[f] for f in patterns if f in self.prices]
        return bool(known) and not min(known) / 5 <= Fraction(price) <= 5 * max(known)

    def close(self, year, opening, stock, priced):
        if self.layers:
            # A quality's last price is rounded, and that mustn't count as growth.
            self.index *= sum(Fraction(opening[f]) * priced[f][0] for f in priced)
            self.index /= sum(Fraction(opening[f]) * self.prices[f] for f in self.prices)
        prices = {f: price for f, (_, price, _) in priced.items()}
        current = sum(stock[f] * prices[f] for f in prices)
        prior = sum(stock[f] * last_price for f, (last_price, _, _) in priced.items())
        self.index = self.index * current / prior if self.layers and prior else Fraction(1)
        self.prices = prices
        change = current / self.index - sum(base for _, base, _ in self.layers)
        if change > 0:
            self.layers.append([year, change, self.index])
        while change < 0:
            taken = min(-change, self.layers[-1][1])
            self.layers[-1][1] -= taken
            change += taken
            if self.layers[-1][1] == 0:
                self.layers.pop()
