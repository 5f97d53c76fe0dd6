# Reviews

## 2027-01-09, at 81f5f2e
One bug, which is rare and loses no data. No wrong figure was found.

### What was tried
All of it was on the running program, with Postgres 15.
- 100 random sets of books, with about 34,000 writes, against a separate model in exact fractions. They mixed receipts, sales, returns and removals over three open years with qualities, `follow_rise`, moves between pools, new opening figures and closes. Each write was taken or refused as the model said. Every preview agreed to the cent, and the model found each purchase that was tried just enough.
- Odd text, numbers, dates and cursors, a return's 365th and 366th day, and a clerk and a stranger on the routes that show values or manage accounts.
- Repeats under one key: at the same time, with another body, and after the entry was removed. 64 racing returns of one sale. Killing the server during 1,500 receipts, and sending them all again after a restart. Nothing was lost or counted twice.
- A pool of 44,000 fabrics and 880,000 entries, with and without other trade, 3,000 pools, and Postgres's statistics from several earlier points.

### Bug: a large pool's close or opening figures can time out, and hold up sales meanwhile
**Input,** all through the API, with Postgres at its defaults:
1. Make two pools with the first year 2025. A has one fabric, with opening stock, and B has 20,000.
2. Record 60 sales of A's fabric, and wait until autovacuum has analyzed `entry`, which takes up to a minute.
3. Give B opening figures, with 100 m of each fabric at 40. Record 56,000 receipts of 10 m at 44, going round B's fabrics, and dated 2025-04-01 and 2026-04-01 by turns.
4. Preview B and close its 2025, before autovacuum next analyzes `entry`. Two seconds in, sell some of A's fabric.

**Right answer:** 200 within about a second. README.md has a pool of that size staying quick when the statistics are out of date, and NOTES.md has other writes waiting up to 10 s for a close.

**What it did:** the close got 503 after 31 s, and the year stayed open. The sale in the other pool waited 29 s. Sent again once the statistics had been renewed, the same close took 0.4 s. With 25,000 receipts the close took 17 s, but only 0.3 s if the first 60 sales were of ten fabrics.

`PUT /pools/:id/opening` does the same, and waiting for fresh statistics doesn't always help. In a pool of 20,000 fabrics whose 20,000 sales were all of one fabric (loaded by SQL, and then analyzed), replacing the opening figures got 503 after 31 s. With the sales shared between two fabrics, it took 0.6 s.

### For the owner to decide
README.md or NOTES.md allows each of these, but it could hurt a user. "The usual layers" are 1974 (base 1,000, value 1,000) and 1990 (base 500, value 1,500).
1. **A metre that comes back and is sold again can change the next year's value by thousands.** A pool has the usual layers, `follow_rise`, and opens 2024 with 200 m of A and 100 m of B, both at 40. In 2024 it receives 100 m of A at 40, and sells all of B. In 2025 it receives 10 m of A at 60, and sells 10 m. In 2026 it receives 10 m of A at 60 and 150 m of B at 80, and sells 160 m of A. That year's value is 5,500.00. But if 1 m of B came back on 2025-01-10 and was sold the next day, it's 2,500.00, since B's `last_price` is then 60 and not 80. The open question in NOTES.md speaks only of returned cloth that's left at the year's end, and here none is. Should "a return never moves a price" cover this?
2. **One entry can stop every pool's warnings.** A clerk's receipt of 1,000,000 m at 1,000,000, in a pool with other stock, is taken. `GET /warnings` then gets 422 until it's removed. The refusal names the pool, but not the entry.
3. **A pool that's two closes behind isn't warned of this year's sales.** With 2025 still open, selling all of the stock on 2027-01-05 gave no warning, and the reply doesn't say that 2027 was left out.
4. **A warning's advice names no price, and a dearer purchase can fall short.** A pool has the usual layers, `follow_rise` and 300 m at 40. It receives 10 m at 44, sells 210 m, and receives 100 m of a new fabric at 44. The purchase is 100 m, quoted at 44. Receiving it at 48 still released 249.15 of profit from 1990's layer.
5. **Any clerk can remove another's entry in an open year, and the books keep no trace.** That includes the only receipt behind a sale that came back whole on its own day, which leaves a sale of cloth that was never received.
6. **A mistyped `first_year` can't be mended.** Adding a pool with 2016 for 2026 makes the total of every year from 2016 null, until that pool has closed each of them.
7. **Running a pool down to a scrap moves its index for good.** With 1 cm left at 31, it went from 8.0000 to 10.3333, and stayed there after restocking at 31. The value was right to three cents.

Also seen: with 44,000 fabrics and eight clerks selling without a pause, the close took 18 s. One sale waited 15 s, where NOTES.md says up to 10 s.
