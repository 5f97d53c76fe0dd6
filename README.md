# Old Layers of Cloth Cost

This is an HTTP service, on Postgres, that values one cloth merchant's stock as though the newest cloth sells first (dollar-value LIFO). Such books can hold costs from decades ago, and running the stock down releases them into profit. The service warns of that, and names the purchase that would prevent it.

Clerks record bolts received, lengths sold and cloth that tailors bring back. An accountant groups fabrics into pools, and previews and closes each pool's years.

## The terms
- A **pool** is a group of fabrics that are valued together.
- Its **base** is what its stock would cost at the prices of one fixed year. So the base moves with quantities, and not with prices.
- Its **index** is what the stock costs at this year's prices, divided by the base.
- A **layer** is what's left of one year's growth in the base. Its **value** is what that growth cost in its own year, and the pool's value is the sum of its layers' values.
- When the base shrinks, the newest layers are **released**. Profit then rises by however much more that cloth would cost to replace.
- A **quality** is one cloth in many patterns, which share a price. It's made of a pool's fabrics that have exactly the same `quality`, or of one fabric that has none.

## Closing a year
You need Stet, Postgres 14 or later, and curl 7.82 or later. This builds the service, starts it and waits until it answers. It makes its own tables, in a development database unless `DATABASE_URL` names another.

    stet build
    export ADMIN_TOKEN=$(openssl rand -hex 16)
    kit/bin/with-database tmp/main &
    curl -s --retry 60 --retry-delay 1 --retry-connrefused 127.0.0.1:8080/healthz; echo
    api() { route=$1; shift; curl -s "127.0.0.1:8080$route" -H "Authorization: Bearer $ADMIN_TOKEN" "$@"; echo; }

The admin is an accountant too. With the books still empty, make a pool, bring in its layers and stock from earlier books, and record a year's trade:

    api /pools --json '{"name": "Wool", "first_year": 2026}'
    api /fabrics --json '{"name": "Tweed", "pool_id": 1}'
    api /pools/1/opening -X PUT --json '{
      "layers": [{"year": 1974, "base": 1000, "value": 1000}, {"year": 1990, "base": 500, "value": 1500}],
      "stock": [{"fabric_id": 1, "metres": 300, "price": 40}]}'
    api /receipts --json '{"fabric_id": 1, "date": "2026-03-02", "metres": 50, "price": 44}'
    api /sales --json '{"fabric_id": 1, "date": "2026-09-14", "metres": 200}'
    api /warnings
    api /pools/1/preview

The warning says: "Closing 2026 would release Wool costs from as far back as 1974, and raise profit by 4,850.00. 2026 has ended, and keeping every layer needed 150.00 m more of fabric 1 by 2026-12-31." The preview shows that 50 m would keep just the layer of 1974. Say that such a delivery came in December. Record it, preview the year again, and close it by repeating three of the preview's figures:

    api /receipts --json '{"fabric_id": 1, "date": "2026-12-18", "metres": 50, "price": 44}'
    api /pools/1/preview
    api /pools/1/years/2026/close --json '{"value": 1000.00, "released_profit": 2900.00,
      "fingerprint": "27b05467e4e0efba74189c02481d93d0"}'

A close is for good. If any figure has changed since the preview, even one fabric's length or price, it gets 409 `figures_differ`.

## Routes
| Any employee | What it does |
|-|-|
| `POST /receipts` | Records a `fabric_id`, `date`, `metres` and `price` a metre. |
| `POST /sales` | Records a `fabric_id`, `date` and `metres`. |
| `POST /returns` | Records a `sale_id`, `date` and `metres`. |
| `GET /entries` | Lists entries by date, filtered by `fabric_id`, `from` and `to`. |
| `DELETE /entries/:id` | Removes a mistake from an open year. |
| `GET /pools` | Lists the pools. |
| `GET /fabrics` | Lists the fabrics, filtered by `pool_id`. |
| `GET /fabrics/:id` | Shows a fabric, with the `metres` in stock. |

| Accountants | What it does |
|-|-|
| `POST /pools` | Adds a pool with a `name` and a `first_year`. |
| `PUT /pools/:id/first_year` | Mends a mistyped `first_year`. |
| `PUT /pools/:id/pricing` | Sets `follow_rise`, which starts false. |
| `PUT /pools/:id/opening` | Brings in `layers` and `stock` from earlier books. |
| `POST /fabrics` | Adds a fabric with a `name`, a `pool_id` and perhaps a `quality`. |
| `PUT /fabrics/:id/quality` | Sets `quality` to a name or null. |
| `PUT /fabrics/:id/pool` | Moves a fabric to another `pool_id`. |
| `GET /warnings` | Lists the years that would release a layer. |
| `GET /pools/:id/preview` | Shows the first open year as it would close now. |
| `POST /pools/:id/years/:year/close` | Closes that year. |
| `GET /pools/:id/years/:year` | Shows a closed year. |
| `GET /years/:year` | Shows each pool's value, and the total once all have closed the year. |

| Only `ADMIN_TOKEN` | What it does |
|-|-|
| `POST /accounts` | Adds a `name`, with a `role` of `clerk` or `accountant`. |
| `GET /accounts` | Lists the accounts. |
| `POST /accounts/:id/token` | Gives the account a token, and ends its last one. |

The lists of accounts, entries, pools and fabrics come in pages of up to 200, so pass a page's `next` as `after`. A write that's sent again within a day with the same `idempotency-key` header is done only once. A refusal has an `error`, and often a `code` such as `not_enough_stock`. To shut someone out, give their account a new token and hand it to nobody. `GET /healthz` needs no token.

### Entries
Any entry may have a `reference`, such as an invoice's number.

A return has to be of a sale, and dated from that day to 365 days after, or it gets 400 `bad_return`. More than is left of the sale gets 409 `over_returned`. Removing a sale that has returns gets 409 `has_returns`, unless `with_returns=true` removes them all together.

A receipt gets 409 `unusual_price` if its price is under a fifth of the lowest, or over five times the highest, that the fabrics now in its quality have in the pool's latest closed year. Opening figures count only until the pool has closed a year. If the price is right, send it again with `"confirm_price": true`. A quality that has no such prices isn't checked, so give a new pattern its `quality` before its first receipt.

**Enter samples and found cloth at the usual price.** However short a receipt is, it sets its quality's price if it's the year's only one. A swatch that's confirmed at 0.01 can hide nearly all of the next year's released profit, and one within the limit can still hide some.

### Warnings and purchases
The warnings cover each pool's first open year, and the next as it would be if the first were closed now. They don't cover later years. They come by the `age` of the oldest layer that's touched, greatest first, and `min_age=20` leaves only decades-old costs. `left_out` lists each covered year that couldn't be worked out. It's usually empty, and such a year may be hiding a release.

Each of a preview's `purchases` keeps one more layer. They're of the newest fabric in the quality that was run down the most, unless `fabric_id` chooses another. **Paying another price than the one quoted may keep less,** under `follow_rise` or for a new quality. So preview the year again once the receipt is recorded.

## How a year is valued
1. Each quality gets two prices. `price` is the average of its receipts in the year, weighted by length. `last_price` is the average of its fabrics' prices in last year's report, weighted by their opening lengths, or equally if none has opening stock.
2. A quality with no receipts is unbought, and keeps its `last_price`. One with no fabric in last year's report is new, and its `last_price` is its `price`. With `follow_rise`, those two are `estimated` instead, by multiplying or dividing by the year's `rise`. That's the opening stock of the qualities that were bought, at `price`, over the same stock at `last_price`. If there's no such stock, `rise` is null and nothing is estimated.
3. The opening and the closing stock are both costed at last year's prices, and the base moves by their ratio.
4. Growth becomes this year's layer, at this year's index. Shrinkage comes off the newest layers, and one that's cut keeps its share of its cost.
5. A release's `profit` is its `replacement_cost` less its old `cost`. The replacement cost is its share of the opening stock at this year's prices. It's an estimate, and the pool's value doesn't depend on it.

Returned cloth is back in stock from the return's date, and counts in that date's year, even if the sale's is closed. A return isn't a receipt, so it's in no average. NOTES.md has the smaller rules.

## What's proved, and what's tested
`stet prove` checks the proofs, and `stet test --scripts` runs the tests.

### Proved
The proofs start from each fabric's totals for the year, which they take on trust, and stop before a reply becomes JSON. They say nothing of the figures in a year that's refused. They rely on the opening layers being in order, and being there exactly when there's opening stock, which is checked on every call.

- **Prices** and the rise are those of steps 1 and 2, rounded half up and within their limits. The priced fabrics hold all of the closing stock. A return moves neither a price nor the rise in its own year.
- **Inflation makes no layer.** If every quality ends the year with the length that it began with, the layers stay exactly as they were. None is added unless some fabric's stock grew, and none is released unless some shrank.
- **The newest layers go first.** A year either takes from the newest end or adds one layer of its own, so no earlier year's layer appears or grows.
- **The figures add up.** A report's value is the sum of its layers, to the cent. Each release is just what its layer lost, and the released profit is the sum of theirs. New layers, cut layers and replacement costs are those of steps 4 and 5, to the nearest cent.
- **Purchases are just enough.** A preview has one for each released layer. At its quoted price it keeps that layer and the older ones, and a centimetre less doesn't. The proof assumes how a receipt moves the prices and the rise.
- **Every release is warned of,** in a year that the warnings cover and don't leave out, with the purchase that keeps every layer. A year that releases nothing gets no warning.
- **A priced year gets its preview and its warning,** without a crash, unless a figure is over a trillion. That includes the cost of replacing all of the opening stock by the chosen fabric.
- **A close saves only figures that have the fingerprint that was sent,** and a preview's fingerprint is that of the report that it shows.

### Checked by the database
These are checked on every commit, whichever route or statement made it. src/database/rules.stet has them in full.

- Years close one at a time and never reopen. A closed year's figures and entries can't change, and a fabric can't leave or enter closed books.
- A pool's first year can change only while no saved year or earlier entry depends on it.
- A saved year's layers add up to its value. None returns or grows, the newest go first, and the releases are just what left them.
- A sale's returns are of its fabric, come within 365 days, and never add up to more than the sale.
- No fabric ends a day with less than nothing. That isn't promised for a statement from outside that races one of the service's.

### Only tested
- All reading and writing of the database is only tested. That includes adding up the entries, keeping returns out of the averages, carrying stock and prices into the next year, and that a setting leaves closed years alone.
- Pricing isn't proved never to crash, or under `follow_rise` to refuse only figures over a trillion. So it isn't proved that a preview, the warnings or a close always get an answer.
- It's only tested which fabrics make a quality, which a report lists and which are `estimated`, and that they hold all of the opening stock. So are the index, `is_whole_layer` and the total over the pools.
- The choice of fabric to buy is only tested, as is that a real receipt moves prices as the purchases' proof assumes.
- The warnings' wording, order and filter are only tested, as are when a year has ended and which years are covered or left out. So is that one pool can't hide another's warning, and that a close doesn't change the next year's.
- It's only tested that different figures have different fingerprints, and that a close is taken if nothing has changed.
- Which writes are taken or refused is only tested, including unusual prices and removals. So are roles, tokens, what a clerk can see, retries, races and crashes.

The tests in src/scenes run the real server. In test/, textbook.py compares 550 years of random books with the textbook method in exact fractions. size.py runs a pool of 20,000 fabrics and 200,000 entries, which takes about a second to preview. The three statistics scripts check that such a pool stays quick when Postgres's statistics mislead it.

## Deploying it
The service listens on 127.0.0.1:8080, unless `HOST` or `PORT` says otherwise. `HOSTS` lists any other names that it answers to. Any number of copies can share a database.

To upgrade from a build that has no returns, stop every copy of that first. The table of entries is then rewritten, which takes a few seconds for a million, and the old build won't start again.
