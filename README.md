# Old Layers of Cloth Cost

An HTTP service on Postgres that values one cloth merchant's stock in yearly layers, newest used first (dollar-value LIFO). Clerks record bolts received and lengths sold. An accountant groups fabrics into pools, sees which old layers are about to be released into profit and what purchase would keep them, and closes each year.

## Running it
Build it with `stet build`, and start it on Postgres 14 or later. It makes its own tables.

    export ADMIN_TOKEN=$(openssl rand -hex 16)    # the first accountant's token
    kit/bin/with-database tmp/main &              # a development database, unless DATABASE_URL is set

It listens on 127.0.0.1:8080, unless `HOST` or `PORT` says otherwise. `HOSTS` lists any other names that it answers to.

    api() { path=$1; shift; curl -s "127.0.0.1:8080$path" -H "Authorization: Bearer $ADMIN_TOKEN" "$@"; echo; }

    api /pools --json '{"name": "Wool", "first_year": 2026}'
    api /fabrics --json '{"name": "Tweed", "pool_id": 1}'
    api /pools/1/opening -X PUT --json '{
      "layers": [{"year": 1974, "base": 1000, "value": 1000}, {"year": 1990, "base": 500, "value": 1500}],
      "stock": [{"fabric_id": 1, "metres": 300, "price": 40}]}'
    api /receipts --json '{"fabric_id": 1, "date": "2026-03-02", "metres": 50, "price": 44}'
    api /sales --json '{"fabric_id": 1, "date": "2026-09-14", "metres": 200}'
    api /warnings

That warns: "Closing 2026 would release Wool costs from as far back as 1974, and raise profit by 4,850.00. Receiving 150.00 m of fabric 1 by 2026-12-31 would keep every layer." The preview also shows that 50 m would keep just the layer of 1974.

    api /pools/1/preview
    api /receipts --json '{"fabric_id": 1, "date": "2026-12-18", "metres": 50, "price": 44}'
    api /pools/1/years/2026/close --json '{"value": 1000.00, "released_profit": 2900.00}'

## Routes
| Any employee | |
|-|-|
| `POST /receipts` | `fabric_id`, `date`, `metres`, `price` a metre, and an optional `reference` |
| `POST /sales` | The same, with no price |
| `GET /entries` | Receipts and sales by date. Filter by `fabric_id`, `from` and `to` |
| `DELETE /entries/:id` | Removes a mistake from an open year |
| `GET /pools`, `GET /fabrics` | Filter fabrics by `pool_id` |
| `GET /fabrics/:id` | With the `metres` in stock |

| Accountants | |
|-|-|
| `POST /accounts` | `name`, and a `role` of `clerk` or `accountant` |
| `POST /accounts/:id/token` | Gives the account a token, and ends its last one |
| `POST /pools` | `name`, `first_year` |
| `POST /fabrics` | `name`, `pool_id` |
| `PUT /fabrics/:id/pool` | Moves a fabric to another `pool_id` |
| `PUT /pools/:id/opening` | The `layers` and `stock` from earlier books, if there are any |
| `GET /pools/:id/preview` | The first year that isn't closed, as it would close now. Each of its `purchases` keeps one more layer. `fabric_id` chooses what to buy |
| `GET /warnings` | The pools whose preview releases a layer, oldest first. `min_age=20` leaves only decades-old costs |
| `POST /pools/:id/years/:year/close` | Closes the year for good. Repeat the preview's `value` and `released_profit` |
| `GET /pools/:id/years/:year` | A closed year |
| `GET /years/:year` | Each pool's value, and their total once all have closed the year |

The lists of entries, pools and fabrics come in pages of up to 200: pass a page's `next` as `after`. A write that's sent again within a day with the same `idempotency-key` header is done only once. A refusal has an `error`, and often a `code` such as `not_enough_stock`, `year_closed` or `figures_differ`. `GET /healthz` needs no token.

## How a year is valued
1. A fabric's price for the year is the average of its receipts, weighted by length. With no receipts, it keeps last year's.
2. The opening and closing stock are both costed at last year's prices. Their ratio is the real growth, and the pool's `base` (its stock at base-year prices) moves by it. The `index` is the stock's `current_cost` over that base.
3. Growth becomes this year's layer, at this year's index. Shrinkage comes off the newest layers, and one that's cut keeps its share of its cost.
4. A release's `profit` is its `replacement_cost` less its old `cost`. The replacement cost is its share of the opening stock at this year's prices, so it's an estimate, and the books' `value` doesn't depend on it.

NOTES.md has the open questions and the smaller rules.

## What's proved, and what's tested
**Proved,** for any year that's valued from its opening layers and each fabric's lengths and prices:
- With unchanged quantities the layers stay exactly as they were, whatever prices did. No layer is added unless some fabric's stock grew, and none is released unless some shrank.
- A year either takes from the newest end of its layers or adds one of its own. No earlier year's layer appears or grows.
- A pool's reported value is the sum of its reported layers, to the cent, and the cost that leaves the layers is the cost that's released.
- A pool has layers exactly when it has stock, and a year never adds more than its closing stock costs.
- The length that's worked out to keep a layer does keep it, and a centimetre less doesn't. For a fabric that's new this year, that takes its average price to be unchanged by the purchase.

These say nothing of a year that's refused because a figure is over a trillion. That the opening figures have both layers and stock, or neither, is checked on every call.

**Checked by the database on every write:** a closed year's saved layers add up to its value, a saved layer never returns or grows, and a closed year's rows can't be updated or deleted, or have entries added.

**Only tested:** reading the lengths, average prices and layers from the database in order, and saving them; the exact value of a new layer, the index and the released profit; putting releases, purchases and warnings in a reply; that closing matches the preview; that stock is never short; the roles; and retries, races and crashes. test/textbook.py compares 200 years of random books with the textbook method in exact fractions. test/size.py runs a pool of 20,000 fabrics, 225 layers and 200,000 entries, which takes about a second to preview.
