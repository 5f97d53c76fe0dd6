# Draws a pool's random trade, a year at a time, for textbook.py. Nothing here calls the program.
from dataclasses import dataclass, field
from decimal import Decimal

FIRST_YEAR = 1970


@dataclass
class Entry:
    kind: str  # "receipt", "sale" or "return"
    fabric: int
    date: str
    metres: Decimal
    price: Decimal = None  # A receipt's.
    sale: "Entry" = None  # A return's.
    came_back: Decimal = 0  # A sale's.
    id: int = None  # It has one once it's recorded.


@dataclass
class Year:
    number: int
    mood: str  # "grow", "same", "shrink" or "sell out"
    opening: dict
    closing: dict
    kin: dict  # The fabrics of each fabric's quality.
    follow_rise: bool = False
    new_quality: tuple = None  # A fabric and its quality, if the year begins with new settings.
    entries: list = field(default_factory=list)

    def add(self, kind, fabric, day, metres, **details):
        entry = Entry(kind, fabric, f"{self.number}-{day}", metres, **details)
        self.entries.append(entry)
        self.closing[fabric] += -metres if kind == "sale" else metres
        return entry

    def by_fabric(self, kind):
        return {f: [e for e in self.entries if (e.kind, e.fabric) == (kind, f)] for f in self.opening}


class Shop:
    """Receives bolts in March, at prices that drift upwards, and sells on the year's last day."""

    FABRIC_COUNT = 4

    def __init__(self, rng, fabrics):
        self.rng, self.fabrics = rng, fabrics
        self.stock = dict.fromkeys(fabrics, Decimal(0))
        self.levels = {fabric: rng.uniform(2, 20) for fabric in fabrics}

    def draw(self, number):
        mood = self.rng.choices(["grow", "same", "shrink", "sell out"], [25, 10, 14, 1])[0]
        year = Year(number, mood, self.stock, dict(self.stock), kin={f: [f] for f in self.fabrics})
        self.run(year)
        self.stock = year.closing
        return year

    def run(self, year):
        for fabric in self.fabrics:
            self.levels[fabric] *= self.rng.uniform(0.95, 1.15)
            if self.is_in_range(fabric, year):
                self.trade(year, fabric, year.mood)

    def is_in_range(self, fabric, year):
        return True

    def trade(self, year, fabric, mood):
        """Returns the fabric's sale, if it had one."""
        rng = self.rng
        for _ in range(rng.choice([0, 1, 1, 3])):
            metres = Decimal(rng.randrange(1, 30_000)) / 100
            price = round(Decimal(self.levels[fabric] * rng.uniform(0.9, 1.1)), 4)
            year.add("receipt", fabric, "03-01", metres, price=price)
        held = year.opening[fabric]
        came = year.closing[fabric] - held
        sold = {
            "grow": came * Decimal(rng.random()),
            "same": came,
            "shrink": came + held * Decimal(rng.random() / 2),
            "sell out": came + held,
        }[mood]
        sold = round(sold, 2)
        return year.add("sale", fabric, "12-31", sold) if sold else None


class ShopWithQualities(Shop):
    """Its fabrics join the range one by one. Each year it changes a fabric's quality, sets
    follow_rise, and replaces all of one pattern by as much of another."""

    FABRIC_COUNT = 6

    def __init__(self, rng, fabrics):
        super().__init__(rng, fabrics)
        self.quality = {fabric: fabric for fabric in fabrics}

    def run(self, year):
        self.change_settings(year)
        super().run(year)
        self.change_pattern(year)

    def is_in_range(self, fabric, year):
        return year.number >= FIRST_YEAR + 7 * (self.fabrics.index(fabric) - 1)

    def change_settings(self, year):
        fabric, name = self.rng.choice(self.fabrics), self.rng.choice(["Harris", "Flannel", None])
        self.quality[fabric] = name or fabric
        year.new_quality, year.follow_rise = (fabric, name), self.rng.random() < 0.8
        for each, quality in self.quality.items():
            year.kin[each] = [f for f in self.fabrics if self.quality[f] == quality]

    def change_pattern(self, year):
        old = self.rng.choice(self.fabrics)
        new, metres = self.rng.choice(year.kin[old]), year.closing[old]
        if metres and new != old:
            year.add("receipt", new, "12-31", metres, price=round(Decimal(self.levels[old]), 4))
            year.add("sale", old, "12-31", metres)


class ShopWithReturns(ShopWithQualities):
    """Its fabrics often sell out, and tailors bring back cloth from last year's and this year's sales."""

    def __init__(self, rng, fabrics):
        super().__init__(rng, fabrics)
        self.latest_sale = {}

    def trade(self, year, fabric, mood):
        sells_out = mood == "shrink" and self.rng.random() < 0.5
        self.take_back(year, fabric, "12-30")
        self.latest_sale[fabric] = super().trade(year, fabric, "sell out" if sells_out else mood)
        if mood != "same" and not sells_out:
            self.take_back(year, fabric, "12-31")
        return self.latest_sale[fabric]

    def take_back(self, year, fabric, day):
        """Perhaps returns some of what's left of the fabric's latest sale."""
        sale = self.latest_sale.get(fabric)
        if not sale or self.rng.random() < 0.4:
            return
        metres = round((sale.metres - sale.came_back) * Decimal(self.rng.random() / 2), 2)
        if metres:
            year.add("return", fabric, day, metres, sale=sale)
            sale.came_back += metres
