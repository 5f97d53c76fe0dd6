# Notes

## Open questions
SPEC.md is silent on these. Each says what the program does today, which the owner is keeping for now.

- **What did a new fabric cost last year?** It's taken at this year's price, so it shows no inflation until its second year. Replacing 100 m of one pattern at 10 by 100 m of a new one at 12 adds a layer of 200, which matters if patterns change each season. The accountant could give last year's price instead.
- **What does a fabric cost in a year when it isn't bought?** Its last price, however old. So a pool that's run down without buying shows less released profit than replacing the cloth would cost. It could follow the pool's other fabrics instead.
- **How are returns and stock-count differences booked?** They have no entries of their own. Lost cloth can be entered as a sale, and returned cloth as a receipt, which then counts in the year's average price.

## Rules that must always hold
1. A price rise with unchanged quantities never creates a new layer.
2. Shrinking stock removes the newest layers first.
3. A layer removed in a closed year never returns, and nothing in a pool's closed year changes. This covers each pool's own years, and not the total over all pools.
4. The remaining layers add up to the reported value to the cent.
5. The preview shows what closing will do, and the purchase that it names really does keep the layers.
6. No cloth is sold that isn't in stock on that day, and an entry that's retried under its idempotency key isn't counted twice.
7. Only an accountant groups fabrics, sees the layers or closes a year.
8. An account has at most one token that works. One that has been ended starts nothing more, even in a request that was already on its way.
9. A close saves exactly the preview whose fingerprint it repeats, or nothing.
10. Closing a pool's first open year changes nothing in its warning for the next year.
11. Only the admin can make an account, list the accounts or hand out a token.

## Other rules
- Years are calendar years, and the index is link-chain, from each fabric's average purchase price in the year.
- The index comes from the base in whole cents, even for a scrap of stock. With 1 cm left at 31 a metre, an index of 8 becomes 10.33, and later years go on from that.
- A fabric in closed books can't change pools.
- A year's total is over the pools that there are now. One that's added later adds its opening figures to the year before its first, and makes the total null from its first year until it has closed them.
- Lengths are in metres to the centimetre, and prices have up to four places. An entry has at most 1,000,000 m, at up to 1,000,000 a metre. There's one currency.
- A year with a figure over a trillion gets 422 from its preview and its close, until the entry at fault is removed. So do the warnings of all pools, if it's either of the years that they cover, whatever `min_age` is.
- An entry's date has to have come somewhere on earth, and can't be before the pool's first open year.
- Stock is counted at the end of each day, so a sale may be dated the day of its receipt. An entry or a removal that leaves any later day short is refused.
- Any employee may remove any entry in an open year, and the books keep no trace of it.
- Years close in order, each once it has ended in UTC. A year with no entries has to be closed too.
- A fingerprint depends only on the pool, the year and the figures, so it's good again once a change has been undone, and entries that leave every figure as it was don't stop a close. A closed year's report has none.
- Opening figures are shown as the year before the pool's first, and can be replaced until that first year closes. They have both layers and stock, or neither. Their fabrics count as being in closed books. They can be up to 2 MB of JSON, and any other request 64 KB.
- A fabric counts as new unless it was in stock at some time last year.
- A pool that ends a year empty has no index. The year that it's restocked becomes its base year.
- An average price is rounded half up to four places, and money half up to the cent. The base is rounded down, and any stock at all keeps a cent of it.
- A purchase is worked out for the fabric that was run down the most, unless another that the pool stocked in the year is chosen. It's quoted at that fabric's price for the year, and assumes no more sales. A new fabric that's bought for less keeps less.
- Any release raises a warning, however young its layer, and even if it lowers profit. Once its year has ended it no longer advises a receipt, but it keeps its `purchase`, since a delivery may not have been recorded yet.
- Entries and closes are saved one at a time. In busy trade, other writes may wait up to 10 s for a large pool to close.
- Pools and fabrics have unique names, and can't be renamed or deleted. Names that differ only in case or spaces count as different.
- `GET /healthz` doesn't ask the database.
