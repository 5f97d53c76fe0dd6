# Reviews

## 2027-01-09, at 81f5f2e
One bug, which is rare and loses no data. No wrong figure was found.

### What was tried
All of it was on the running program, with Postgres 15.
- 100 random sets of books, with about 34,000 writes, against a separate model in exact fractions. They mixed receipts, sales, returns and removals over three open years with qualities, `follow_rise`, moves between pools, new opening figures and closes. Each write was taken or refused as the model said. Every preview agreed to the cent, and the model found each purchase that was tried just enough.
- Odd text, numbers, dates and cursors, a return's 365th and 366th day, and a clerk and a stranger on the routes that show values or manage accounts.
- Repeats under one key: at the same time, with another body, and after the entry was removed. 64 racing returns of one sale. Killing the server during 1,500 receipts, and sending them all again after a restart. Nothing was lost or counted twice.
- A pool of 44,000 fabrics and 880,000 entries, with and without other trade, 3,000 pools, and Postgres's statistics from several earlier points.

### Bug: a large pool's close or opening figures can time out, and hold up sales meanwhile
**Input,** all through the API, with Postgres at its defaults:
1. Make two pools with the first year 2025. A has one fabric, with opening stock, and B has 20,000.
2. Record 60 sales of A's fabric, and wait until autovacuum has analyzed `entry`, which takes up to a minute.
3. Give B opening figures, with 100 m of each fabric at 40. Record 56,000 receipts of 10 m at 44, going round B's fabrics, and dated 2025-04-01 and 2026-04-01 by turns.
4. Preview B and close its 2025, before autovacuum next analyzes `entry`. Two seconds in, sell some of A's fabric.

**Right answer:** 200 within about a second. README.md has a pool of that size staying quick when the statistics are out of date, and NOTES.md has other writes waiting up to 10 s for a close.

**What it did:** the close got 503 after 31 s, and the year stayed open. The sale in the other pool waited 29 s. Sent again once the statistics had been renewed, the same close took 0.4 s. With 25,000 receipts the close took 17 s, but only 0.3 s if the first 60 sales were of ten fabrics.

`PUT /pools/:id/opening` does the same, and waiting for fresh statistics doesn't always help. In a pool of 20,000 fabrics whose 20,000 sales were all of one fabric (loaded by SQL, and then analyzed), replacing the opening figures got 503 after 31 s. With the sales shared between two fabrics, it took 0.6 s.

### For the owner to decide
README.md or NOTES.md allows each of these, but it could hurt a user. "The usual layers" are 1974 (base 1,000, value 1,000) and 1990 (base 500, value 1,500).
1. **A metre that comes back and is sold again can change the next year's value by thousands.** A pool has the usual layers, `follow_rise`, and opens 2024 with 200 m of A and 100 m of B, both at 40. In 2024 it receives 100 m of A at 40, and sells all of B. In 2025 it receives 10 m of A at 60, and sells 10 m. In 2026 it receives 10 m of A at 60 and 150 m of B at 80, and sells 160 m of A. That year's value is 5,500.00. But if 1 m of B came back on 2025-01-10 and was sold the next day, it's 2,500.00, since B's `last_price` is then 60 and not 80. The open question in NOTES.md speaks only of returned cloth that's left at the year's end, and here none is. Should "a return never moves a price" cover this?
2. **One entry can stop every pool's warnings.** A clerk's receipt of 1,000,000 m at 1,000,000, in a pool with other stock, is taken. `GET /warnings` then gets 422 until it's removed. The refusal names the pool, but not the entry.
3. **A pool that's two closes behind isn't warned of this year's sales.** With 2025 still open, selling all of the stock on 2027-01-05 gave no warning, and the reply doesn't say that 2027 was left out.
4. **A warning's advice names no price, and a dearer purchase can fall short.** A pool has the usual layers, `follow_rise` and 300 m at 40. It receives 10 m at 44, sells 210 m, and receives 100 m of a new fabric at 44. The purchase is 100 m, quoted at 44. Receiving it at 48 still released 249.15 of profit from 1990's layer.
5. **Any clerk can remove another's entry in an open year, and the books keep no trace.** That includes the only receipt behind a sale that came back whole on its own day, which leaves a sale of cloth that was never received.
6. **A mistyped `first_year` can't be mended.** Adding a pool with 2016 for 2026 makes the total of every year from 2016 null, until that pool has closed each of them.
7. **Running a pool down to a scrap moves its index for good.** With 1 cm left at 31, it went from 8.0000 to 10.3333, and stayed there after restocking at 31. The value was right to three cents.

Also seen: with 44,000 fabrics and eight clerks selling without a pause, the close took 18 s. One sale waited 15 s, where NOTES.md says up to 10 s.

## 2027-01-09, a second review, at be1c245
No new bug was found. The code hasn't changed since the review above, so its bug and its points stand, and weren't tried again.

### What was tried
All of it was on the running program, with Postgres 15.
- **Two copies on one database,** with about 380 busy connections cut during 48,000 writes. Eight clerks raced entries, removals, moves and both settings against 47 closes, and retried on either copy. The entries that were listed were exactly those that had been taken, each close matched its preview, and each closed year's lengths matched its entries.
- **Upgrades from real older builds,** 31afedb and ae6f8a1, each with 60 random pools over six years. About 1,700 replies stayed the same, apart from the fields that the first build lacks, and every open year up to 2026 then closed.
- **Backup and restore,** then another time zone, date style and isolation level on the database, and a new `ADMIN_TOKEN`. By hand, `truncate` and deleting a closed year's rows were refused.
- **Twenty years of books,** with 100 pools and 3.2 million entries. The warnings took 0.25 s, and a page of entries a few milliseconds at most. A pool of 400,000 fabrics took 2 s to preview.
- **Many closes at once,** during sales. All went through, though twelve pools of 20,000 fabrics took up to 25 s, and six on two copies took up to 30 s.
- One key used by two accounts, on two routes and after a refusal. Missing, doubled and unknown fields, extreme opening layers, and the example in README.md.

### For the owner to decide
README.md, NOTES.md or the ticket allows each of these, but it could hurt a user. The numbers go on from those above.

8. **Stock that goes back to exactly its old length still cuts an old layer, and raises a decades-old warning.** A pool has the usual layers and opens 2025 with 700 m at 40. It receives 10 m at 40, closes 2025, and sells 10 m in 2026. In exact arithmetic only 2025's layer goes, and the value is 2,500.00. The preview has 2,499.97, and `GET /warnings?min_age=20` says that costs "from as far back as 1990" are released, for 0.16 of profit. This happened with 99 of 100 random lengths, as the base is rounded down each year. The money is slight, but should a cent of rounding count as releasing an old layer?
9. **One cheap swatch can hide nearly all of the next year's release.** A pool has the usual layers and opens 2025 with 200 m of A and 100 m of B, both at 40. Selling all of B in 2026 gives a value of 1,000.00, and 2,500.00 of released profit. But if B's only receipt in 2025 was 0.10 m at 0.01, sold the next day, they're 2,499.43 and 0.44. Closing 2025 raises no warning, and its value is unchanged, though its index falls from 8.0000 to 5.3340. A price of 0 is refused, so a clerk could well enter a free sample or found cloth this way.
10. **An older copy that's left running can lose returned cloth for good.** README.md says to stop it first, but nothing enforces that. With ae6f8a1 still serving beside this build, 40 m came back to a fabric that had sold out the year before. The old copy then closed the year at 1,000.00 in place of 2,600.00, the database took it, and the fabric has 0.00 m.
11. **Cloth that was sold before a pool's first year can't come back as a return.** In a pool whose first year is 2027, a sale dated 2026-12-20 gets `year_closed`, so there's no `sale_id` to give. It still has to be entered as a receipt, with a price.
12. **Closing a first year before its opening figures are in can't be undone.** An empty pool's close is taken, and the layers from the earlier books then get `year_closed`.

Also seen:
- Repeating the close of a pool of 20,000 fabrics under its key gets 409 `already_done`, and not the report. The year is closed once.
- With 480,000 fabrics in 24 pools, the warnings took 7 s. Of 16 such calls at once, three got 504, and a sale waited 28 s.
