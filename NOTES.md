# Notes

## Rules that must always hold
1. A price rise with unchanged quantities never creates a new layer.
2. Shrinking stock removes the newest layers first.
3. A layer removed in a closed year never returns, and a pool's closed year never changes or reopens. This covers each pool's own years, and not the total over all pools.
4. The remaining layers add up to the reported value to the cent.
5. The preview shows what closing will do, and the purchase that it names really does keep the layers.
6. No cloth is sold that isn't in stock on that day, and an entry that's retried under its idempotency key isn't counted twice.
7. Only an accountant groups fabrics, sets `quality` or `follow_rise`, sees the layers or closes a year.
8. An account has at most one token that works. One that has been ended starts nothing more, even in a request that was already on its way.
9. A close saves exactly the preview whose fingerprint it repeats, or nothing.
10. Closing a pool's first open year changes nothing in its warning for the next year.
11. Only the admin can make an account, list the accounts or hand out a token.
12. If every quality ends a year with the total length that it began with, the layers stay exactly as they were, whatever the patterns and prices.
13. Neither `quality` nor `follow_rise` changes a closed year.
14. A purchase received at its quoted price keeps its layers, even if receiving it moves the rise, and a centimetre less doesn't.
15. A sale's returns never add up to more than the sale.
16. A return never moves a price or the rise of its year.
17. A receipt at an unusual price is never taken unconfirmed.
18. One pool's figures never hide another pool's warning.

## Other rules
- Years are calendar years, and the index is link-chain, from each quality's average purchase price in the year.
- The index comes from the base in whole cents, even for a scrap of stock. With 1 cm left at 31 a metre, an index of 8 becomes 10.33, and later years go on from that.
- A fabric in closed books, or with an entry in either pool's closed years, can't change pools.
- Changing `first_year` drops a pool's opening figures if they're empty. A pool that's in use gets `pool_in_use` even for the year that it already has, and `future` comes before that.
- A year's total is over the pools that there are now. One that's added later adds its opening figures to the year before its first, and makes the total null from its first year until it has closed them.
- Lengths are in metres to the centimetre, and prices have up to four places. An entry has at most 1,000,000 m, at up to 1,000,000 a metre. There's one currency.
- A year with a figure over a trillion gets 422 from its preview and its close, until the entry or the setting at fault is undone. The warnings list it in `left_out`, with the year after if that's covered, since it has no layers to start from. If only its purchase is over a trillion, the year after is warned of as usual, and the year can be previewed with another `fabric_id`, and closed.
- An entry's date has to have come somewhere on earth, and can't be before the pool's first open year.
- Stock is counted at the end of each day, so a sale may be dated the day of its receipt, or of a return. An entry or a removal that leaves any later day short is refused.
- Any employee may remove any entry in an open year, and the books keep no trace of it. A sale that has returns goes only with `with_returns=true`, and takes them all with it, whatever their years. A sale in a closed year gets `year_closed`, with or without returns.
- A return is dated from its sale's day to 365 days after it, and counts in the year of its own date. So the sale's year may be closed, and stays as it was. Of a return's refusals, `bad_return` comes first, then `future` or `year_closed`, and then `over_returned`.
- Later years start from the report of a return's year as usual, even if the cloth was sold again. So a return can move their `last_price` and `rise`.
- A fabric that sold out last year is in this year's report if any of it comes back, and is priced with its quality as usual. If that's unbought, it starts from last year's price.
- A sale that came back whole on its own day needs no stock, so its receipt can be removed. A fabric that's then left with no price of its own isn't in the report.
- Lost cloth is entered as a sale, and found cloth as a receipt.
- A price is judged once, as its receipt is recorded, by the `price` in the pool's latest report, estimated or not. `unusual_price` comes after a receipt's other refusals, and a purchase's quoted price can get it too.
- Years close in order, each once it has ended in UTC. A year with no entries has to be closed too.
- A fingerprint depends only on the pool, the year and the figures, so it's good again once a change has been undone, and entries that leave every figure as it was don't stop a close. A closed year's report has none.
- Opening figures are shown as the year before the pool's first, and can be replaced until that first year closes. They have both layers and stock, or neither. Their fabrics count as being in closed books. They can be up to 2 MB of JSON, and any other request 64 KB.
- A pool's fabrics with exactly the same `quality` share both prices, so case and spaces count. A fabric with null is a quality by itself. `PUT /fabrics/:id/quality` has to send the field, even to clear it.
- A quality is new unless one of its fabrics is in last year's report, and unbought if none has a receipt this year. That goes by the qualities that fabrics have now, and not those that the report shows.
- Under `follow_rise`, the pool's rise gives a new quality's `last_price` and an unbought one's `price`. Those count as `estimated` even if the rise is 1.0000. The next year starts from the saved prices, estimated or not.
- `quality` and `follow_rise` can change at any time, and apply at once to every open year. Opening figures keep their prices as given.
- A pool that ends a year empty has no index. The year that it's restocked becomes its base year.
- The rise and each price are rounded half up to four places before further use, and are at least 0.0001. An estimated price is at most 1,000,000. Money is rounded half up to the cent. The base is rounded down, and any stock at all keeps a cent of it. So stock that grows and then goes back to its old length can take a cent from an old layer, which raises a warning.
- A purchase is worked out for the quality that was run down the most, in total at `last_price`, and a tie goes to the one with the lowest fabric id in the report. It names that quality's highest fabric id in the report, unless another fabric in the report is chosen. It's quoted at that fabric's price for the year, and assumes no more sales.
- If any receipt at the quoted price would move the rise enough to keep a layer, that layer's purchase is 0.01 m.
- Any release raises a warning, however young its layer, and even if it lowers profit. Once its year has ended it no longer advises a receipt, but it keeps its `purchase`, since a delivery may not have been recorded yet.
- Entries and closes are saved one at a time. In busy trade, other writes may wait up to 10 s for a large pool to close.
- Pools and fabrics have unique names, and can't be renamed or deleted. Names that differ only in case or spaces count as different.
- `GET /healthz` doesn't ask the database.
