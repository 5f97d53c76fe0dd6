# Notes

## Open questions
SPEC.md is silent on these. Each says what the program does today.

- **Is the books' year the calendar year?** It's taken to be.
- **Which index does the accountant want?** It's link-chain, from each fabric's average purchase price in the year. Double extension against a fixed base year, or the year's first or last price, would give other figures.
- **What did a new fabric cost last year?** It's taken at this year's price, so it shows no inflation until its second year.
- **May a fabric change pools once it's in closed books?** No, since that would mean splitting layers.
- **How are returns and stock-count differences booked?** They have no entries of their own. Lost cloth can be entered as a sale, and returned cloth as a receipt.

## Rules that must always hold
1. A price rise with unchanged quantities never creates a new layer.
2. Shrinking stock removes the newest layers first.
3. A layer removed in a closed year never returns, and nothing in a closed year changes.
4. The remaining layers add up to the reported value to the cent.
5. The preview shows what closing will do, and the purchase that it names really does keep the layers.
6. No cloth is sold that isn't in stock on that day, and a retried entry isn't counted twice.
7. Only an accountant groups fabrics, sees the layers or closes a year.
