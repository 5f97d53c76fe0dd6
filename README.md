# Old Layers of Cloth Cost

An HTTP service on Postgres that values one cloth merchant's stock in yearly layers, newest used first (dollar-value LIFO). Clerks record bolts received, lengths sold and cloth that tailors bring back. An accountant groups fabrics into pools, sees which old layers are about to be released into profit and what purchase would keep them, and closes each year.

## Running it
Build it with `stet build`, and start it on Postgres 14 or later. It makes its own tables. To upgrade from a build that has no returns, stop every copy of that first. The table of entries is then rewritten, which takes a few seconds for a million, and the old build won't start again.

    export ADMIN_TOKEN=$(openssl rand -hex 16)    # the admin is an accountant too
    kit/bin/with-database tmp/main &              # a development database, unless DATABASE_URL is set

It listens on 127.0.0.1:8080, unless `HOST` or `PORT` says otherwise. `HOSTS` lists any other names that it answers to.

    api() { path=$1; shift; curl -s "127.0.0.1:8080$path" -H "Authorization: Bearer $ADMIN_TOKEN" "$@"; echo; }

    api /pools --json '{"name": "Wool", "first_year": 2026}'
    api /fabrics --json '{"name": "Tweed", "pool_id": 1}'
    api /pools/1/opening -X PUT --json '{
      "layers": [{"year": 1974, "base": 1000, "value": 1000}, {"year": 1990, "base": 500, "value": 1500}],
      "stock": [{"fabric_id": 1, "metres": 300, "price": 40}]}'
    api /receipts --json '{"fabric_id": 1, "date": "2026-03-02", "metres": 50, "price": 44}'
    api /sales --json '{"fabric_id": 1, "date": "2026-09-14", "metres": 200}'
    api /warnings

That warns: "Closing 2026 would release Wool costs from as far back as 1974, and raise profit by 4,850.00. 2026 has ended, and keeping every layer needed 150.00 m more of fabric 1 by 2026-12-31." Before the end of 2026, its last sentence was "Receiving 150.00 m of fabric 1 by 2026-12-31 would keep every layer." The preview also shows that 50 m would keep just the layer of 1974. Say that such a delivery came in December, and hasn't been recorded yet:

    api /pools/1/preview
    api /receipts --json '{"fabric_id": 1, "date": "2026-12-18", "metres": 50, "price": 44}'
    api /pools/1/preview
    api /pools/1/years/2026/close --json '{"value": 1000.00, "released_profit": 2900.00,
      "fingerprint": "27b05467e4e0efba74189c02481d93d0"}'

## Routes
| Any employee | |
|-|-|
| `POST /receipts` | `fabric_id`, `date`, `metres`, `price` a metre, and an optional `reference`. An [unusual price](#unusual-prices) gets 409 `unusual_price`, unless `confirm_price` is true |
| `POST /sales` | `fabric_id`, `date`, `metres` and an optional `reference` |
| `POST /returns` | `sale_id`, `date`, `metres` and an optional `reference`. The entry has the `kind` `return`, that `sale_id` and the sale's `fabric_id`. It gets 400 `bad_return` unless it's of a sale, and dated from that day to 365 days after, and 409 `over_returned` for more than is left of the sale |
| `GET /entries` | Receipts, sales and returns by date. Filter by `fabric_id`, `from` and `to` |
| `DELETE /entries/:id` | Removes a mistake from an open year. A sale that has returns gets 409 `has_returns`, unless `with_returns=true` removes it and all of them together |
| `GET /pools`, `GET /fabrics` | Filter fabrics by `pool_id` |
| `GET /fabrics/:id` | With the `metres` in stock |

| Accountants | |
|-|-|
| `POST /pools` | `name`, `first_year` |
| `PUT /pools/:id/first_year` | Mends a mistyped `first_year`. It gets 409 `pool_in_use` if the pool has closed a year, has opening layers, or has an entry before the new year |
| `PUT /pools/:id/pricing` | Sets `follow_rise`, which starts false |
| `POST /fabrics` | `name`, `pool_id`, and an optional `quality` |
| `PUT /fabrics/:id/quality` | Sets `quality` to a name or null |
| `PUT /fabrics/:id/pool` | Moves a fabric to another `pool_id` |
| `PUT /pools/:id/opening` | The `layers` and `stock` from earlier books, if there are any |
| `GET /pools/:id/preview` | The first year that isn't closed, as it would close now. Each of its `purchases` keeps one more layer. They're of the newest fabric in the quality that was run down the most, unless `fabric_id` chooses another |
| `GET /warnings` | One for each pool's first open year if it releases a layer, and one for the year after, as it would be if the first were closed now. Later years aren't covered. They come by greatest `age`, then by pool and year. `min_age=20` leaves only decades-old costs. `year_ended` is true once the year has ended in UTC. `left_out` has the `pool_id` and `year` of each covered year that couldn't be worked out, in that order, whatever `min_age` is. It's usually empty, and such a year may be hiding a release |
| `POST /pools/:id/years/:year/close` | Closes the year for good. Repeat the preview's `value`, `released_profit` and `fingerprint`. If any figure has changed since, even one fabric's length or price, it gets 409 `figures_differ` |
| `GET /pools/:id/years/:year` | A closed year |
| `GET /years/:year` | Each pool's value, and their total once all have closed the year |

| Only `ADMIN_TOKEN` | |
|-|-|
| `POST /accounts` | `name`, and a `role` of `clerk` or `accountant` |
| `GET /accounts` | Each account's `id`, `name` and `role` |
| `POST /accounts/:id/token` | Gives the account a token, and ends its last one. To shut someone out, do this and hand the token to nobody. Account 1 has only `ADMIN_TOKEN` |

The lists of accounts, entries, pools and fabrics come in pages of up to 200: pass a page's `next` as `after`. A write that's sent again within a day with the same `idempotency-key` header is done only once. A refusal has an `error`, and often a `code` such as `not_enough_stock`, `year_closed` or `figures_differ`. `GET /healthz` needs no token.

## Unusual prices
A receipt is refused if its price is under a fifth of the lowest, or over five times the highest, that the fabrics now in its quality have in the pool's latest closed year. Opening figures count only until the pool has closed a year. If the price is right, send it again with `"confirm_price": true`. A quality that has no such prices isn't checked, so give a new pattern its `quality` before its first receipt.

**Enter samples and found cloth at the usual price.** However short a receipt is, it sets its quality's price if it's the year's only one. A swatch that's confirmed at 0.01 can hide nearly all of the next year's released profit, and one within the limit can still hide some.

## How a year is valued
1. A quality is one cloth in many patterns: a pool's fabrics with exactly the same `quality`, or one fabric that has null. Its fabrics share two prices. `price` is the average of their receipts in the year, weighted by length. `last_price` is the average of their prices in last year's report, weighted by their opening lengths, or the plain average if none has opening stock. Stock is still counted by fabric.
2. A quality with no receipts is unbought, and keeps its `last_price`. One with no fabric in last year's report is new, and its `last_price` is its `price`. With `follow_rise`, those two are `estimated` instead, by multiplying or dividing by the year's `rise`. That's the opening stock of the qualities that were bought, at `price`, over the same stock at `last_price`. If there's no such stock, `rise` is null and nothing is estimated.
3. The opening and closing stock are both costed at last year's prices. Their ratio is the real growth, and the pool's `base` (its stock at base-year prices) moves by it. The `index` is the stock's `current_cost` over that base.
4. Growth becomes this year's layer, at this year's index. Shrinkage comes off the newest layers, and one that's cut keeps its share of its cost.
5. A release's `profit` is its `replacement_cost` less its old `cost`. The replacement cost is its share of the opening stock at this year's prices, so it's an estimate, and the books' `value` doesn't depend on it.

Returned cloth is back in stock from the return's date, and counts in that date's year, even if the sale's is closed. A return isn't a receipt, so it's in no average, and an unbought quality stays unbought.

Both settings apply at once to every open year, and never to a closed one. Opening figures, and years that were closed before there were qualities, show no `quality` and no `rise`, and nothing in them is `estimated`.

A purchase is worked out for its quoted price. **Under a rise, paying another price may keep less,** since that moves the rise, and so the new qualities' last prices. So may buying a new quality for less, with or without a rise. Preview the year again once the receipt is recorded.

NOTES.md has the smaller rules.

## What's proved, and what's tested
A year is worked out in three parts. Each fabric's lengths and costs are added up from the database, those totals are priced, and the priced stock is valued. The first part is only tested, and the proofs take its totals on trust. They say nothing of the figures in a year that's refused, and they stop before a reply is turned into JSON.

**Proved of pricing:**
- A year's prices and its rise are those of steps 1 and 2 above, each rounded half up and within its limits. A quality's fabrics share both prices.
- A receipt at the year's rounded average price doesn't move that price.
- Without `follow_rise` there's no rise, and without a rise nothing is marked `estimated`.
- The fabrics that are priced hold all of the closing stock. That they hold all of the opening stock too is only tested.
- A return moves neither the rise nor any quality's prices in its own year. That it isn't added up as a receipt is only tested. It can move the next year's prices.

**Proved of valuing,** once the year is priced:
- The year is valued, unless the stock's cost, its base or the layers' value is over a trillion.
- With unchanged quantities the layers stay exactly as they were, whatever prices did. They also stay if every quality ends with the total length that it began with, whatever its patterns did.
- No layer is added unless some fabric's stock grew, and none is released unless some shrank.
- A year either takes from the newest end of its layers or adds one of its own. No earlier year's layer appears or grows, and they stay in order.
- The layers' bases add up to the year's base. A layer that's cut keeps its share of its cost, and a new one costs its share of the closing stock, each to the nearest cent.
- Each layer that isn't kept whole has one release, of just the base and the cost that it lost, and with its share of the replacement cost. The released profit is the sum of theirs.
- A report has those layers, releases and totals, and its value is the sum of its layers, to the cent.
- A pool has layers exactly when it has stock, and a year never adds more than its closing stock costs.
- The preview has one purchase for each released layer. At its quoted price, its length keeps that layer and the older ones, and a centimetre less doesn't. The proof assumes how a receipt moves the prices and the rise, and that a real one does so is only tested.
- A year that the warnings cover, and don't leave out, has one exactly when it releases a layer. Its purchase is the least of its fabric that keeps every layer, at the quoted price.
- Making a preview or a warning from the priced year never crashes. It fails only if a figure is over a trillion, or if replacing all of the opening stock by the chosen fabric would cost more than that.

These proofs take the opening layers to be oldest first, and to be there exactly when there's opening stock. That's checked on every call.

**Proved of closing:** a preview's fingerprint is that of the report it shows, and a close saves only figures that have the fingerprint that was sent.

**Checked by the database on every commit,** whichever route or statement made it:
- A pool's years close one at a time and never reopen. A closed year's rows and entries can't be added to, updated or deleted, and nor can the opening figures once the first year has closed.
- A pool's first year can only change while it has no closed year or opening figures, and not to a year after one of its entries.
- A fabric in closed books can't change pools, or bring entries into another pool's closed years.
- A saved year's layers add up to its value. No layer returns or grows, the newest go first, and the releases are just what left the layers.
- A sale's returns never add up to more than the sale. Each is of that sale's fabric, within 365 days after it, and the sale can't be deleted before them.
- No fabric ends a day with less than nothing. That holds for the service's own writes when they race, but isn't promised for a statement from outside that races one. After such a shortage, the fabric's stock and its pool's preview get 500, and the warnings leave that pool out, until the sale is removed.

**Only tested:**
- That every year can be priced. Pricing isn't proved never to crash, or under `follow_rise` to refuse only figures over a trillion. So it isn't proved that a preview, the warnings or a close always get an answer.
- Which fabrics make one quality, which a report lists, and under a rise, which of them are marked `estimated`, and which a purchase takes to be new.
- That a closed year's report stays the same when `quality` or `follow_rise` changes.
- Reading the entries, the settings and the layers from the database, carrying each fabric's length and price into the next year, and writing a closed year's rows.
- That different figures have different fingerprints, and that a close is taken if its figures haven't changed. A fingerprint is the first 128 bits of the SHA-256 of the report's JSON.
- The index, `is_whole_layer`, the list of `fabrics`, the choice of fabric to buy, a warning's `message`, when a year has ended, and the order and filter of the warnings.
- Which years the warnings cover or leave out, that no pool's figures hide another's warning, and that closing the first year changes nothing in the next one's warning.
- The total over the pools.
- That a receipt needs confirming exactly when its price is unusual.
- That a valid write is taken, which random writes check against a plain ledger.
- The roles, that only the admin manages accounts, that an ended token stops working, and that no reply to a clerk depends on the layers.
- That every entry in an open year can be removed, in some order.
- Retries, races and crashes.

test/textbook.py compares 550 years of random books with the textbook method in exact fractions. It changes the qualities and `follow_rise` in 350 of them, and takes back cloth in 150. test/size.py runs a pool of 20,000 fabrics, 225 layers and 200,000 entries, which takes about a second to preview, and closes it during steady sales. test/stale_statistics.py, test/any_statistics.py and test/lopsided_statistics.py check that such a pool stays quick when Postgres's statistics are out of date, or know of only one fabric's entries.
