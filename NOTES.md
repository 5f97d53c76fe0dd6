# Notes

## Rules that must always hold
1. If every quality ends a year with the total length that it began with, the layers stay exactly as they were, whatever the patterns and prices. So a price rise alone never creates a layer.
2. Shrinking stock removes the newest layers first, and the rest add up to the reported value to the cent.
3. A pool's closed year never changes or reopens, even if `quality` or `follow_rise` does, and a layer that it removed never returns. This doesn't cover the total over all pools.
4. The preview can be relied on. A close saves exactly the preview whose fingerprint it repeats, or nothing. A purchase received at its quoted price keeps its layers, even if it moves the rise, and a centimetre less doesn't.
5. Closing a pool's first open year changes nothing in its warning for the next year.
6. One pool's figures never hide another pool's warning.
7. No cloth is sold that isn't in stock on that day.
8. An entry that's retried under its idempotency key isn't counted twice.
9. A sale's returns never add up to more than the sale, and never move a price or the rise of their year.
10. A receipt at an unusual price is never taken unconfirmed.
11. Only an accountant groups fabrics, sets `quality` or `follow_rise`, sees the layers or closes a year. Only the admin makes or lists accounts, or hands out a token.
12. An account has at most one token that works. One that has been ended starts nothing more, even in a request that was already on its way.

## Other rules

### Limits and rounding
- Lengths are in metres to the centimetre, and prices have up to four places. An entry has at most 1,000,000 m, at up to 1,000,000 a metre. There's one currency.
- Opening figures can be up to 2 MB of JSON, and any other request 64 KB.
- The rise and each price are rounded half up to four places before further use, and are at least 0.0001. An estimated price is at most 1,000,000. Money is rounded half up to the cent.
- The base is rounded down, and any stock at all keeps a cent of it. So stock that grows and then goes back to its old length can take a cent from an old layer, which raises a warning.
- The index comes from the base in whole cents, even for a scrap of stock. With 1 cm left at 31 a metre, an index of 8 becomes 10.33, and later years go on from that.
- A year with a figure over a trillion gets 422 from its preview and its close, until the entry or the setting at fault is undone. The warnings leave it out, with the year after. If only its purchase is over a trillion, the year after is warned of as usual, and the year can be previewed with another `fabric_id`, and closed.

### Pools and fabrics
- Pools and fabrics have unique names, and can't be renamed or deleted. Names and qualities that differ only in case or spaces count as different.
- A fabric in closed books or opening figures, or with an entry in either pool's closed years, can't change pools.
- Changing `first_year` gets 409 `pool_in_use` if the pool has a closed year, opening layers or an entry before the new year, even for the year that it already has. `future` comes before that. A change drops empty opening figures.
- Opening figures are shown as the year before the pool's first, and can be replaced until that first year closes. They have both layers and stock, or neither, and keep their prices as given.
- `quality` and `follow_rise` can change at any time, and apply at once to every open year. `PUT /fabrics/:id/quality` has to send the field, even to clear it.

### Entries
- An entry's date has to have come somewhere on earth, and can't be before the pool's first open year.
- Stock is counted by fabric, at the end of each day. So a sale may be dated the day of its receipt, or of a return. An entry or a removal that leaves any later day short is refused.
- Lost cloth is entered as a sale, and found cloth as a receipt.
- A price is judged once, as its receipt is recorded, against reported prices, estimated or not. `unusual_price` comes after a receipt's other refusals, and a purchase's quoted price can get it too.
- A return has the `kind` `return` and its sale's `fabric_id`. Of its refusals, `bad_return` comes first, then `future` or `year_closed`, and then `over_returned`.
- Any employee may remove any entry in an open year, and the books keep no trace of it. `with_returns=true` takes a sale's returns whatever their years, but a sale in a closed year gets `year_closed`.
- A sale that came back whole on its own day needs no stock, so its receipt can be removed. A fabric that's then left with no price of its own isn't in the report.

### Years
- Years are calendar years, and close in order, each once it has ended in UTC. A year with no entries has to be closed too.
- Whether a quality is new or unbought goes by the qualities that fabrics have now, and not those that last year's report shows.
- Under `follow_rise`, a new or unbought quality is `estimated` even if the rise is 1.0000. The next year starts from the saved prices, estimated or not.
- Opening figures, and years that were closed before there were qualities, show no `quality` or `rise`, and nothing `estimated`.
- A fabric that sold out last year is in this year's report if any of it comes back, even if it's sold again. If its quality is unbought, it starts from last year's price. So a return can move later years' `last_price` and `rise`.
- A pool that ends a year empty has no index. The year that it's restocked becomes its base year.
- A fingerprint is the first 128 bits of the SHA-256 of the report's JSON. So it's good again once a change has been undone, and entries that leave every figure as it was don't stop a close. A closed year's report has none.
- A year's total is over the pools that there are now. One that's added later adds its opening figures to the year before its first, and makes the total null from its first year until it has closed them.

### Purchases and warnings
- How far a quality was run down is measured in total at `last_price`, and a tie goes to the one with the lowest fabric id in the report. Its newest fabric is the one with the highest id in the report, and only a fabric in the report can be chosen instead.
- A purchase is quoted at its fabric's price for the year, and assumes no more sales. If any receipt at that price would move the rise enough to keep a layer, that layer's purchase is 0.01 m.
- Any release raises a warning, however young its layer, and even if it lowers profit. Once its year has ended in UTC, `year_ended` is true and it no longer advises a receipt. It keeps its `purchase`, since a delivery may not have been recorded yet.
- Warnings of the same age come by pool and then by year. So does `left_out`, which `min_age` doesn't filter.

### Running
- Account 1 is the admin's, and has only `ADMIN_TOKEN`.
- Entries and closes are saved one at a time. In busy trade, other writes may wait up to 10 s for a large pool to close.
- If a statement from outside leaves a fabric short, its stock and its pool's preview get 500, and the warnings leave that pool out, until the sale is removed.
- `GET /healthz` doesn't ask the database.
