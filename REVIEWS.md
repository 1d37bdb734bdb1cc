# Reviews

## 2027-01-08, at 6c927e8

**No bug found.** All of this was tried on the built server, on four cores.

- 150 random histories, compared after each post with a model written for this review: totals,
  `expected`, entries, look-ups, held refunds and holes. They had odd ids and region names, differing
  copies, corrections, retirements and kills.
- Odd amounts, times, fields, queries and cursors, and every route with every kind of caller.
- Six senders replaying the same events out of order through nine kills, while finance read. No
  final figure changed, and each was right.
- 150,000 holes, 100,000 refunds held for one order with kills before they were all counted, and
  100,000 events that depend on each other in turn, among 30 regions.
- 9.2 million orders, up to an hour's overflow. `expected` got 422, and the next order moved with a
  notice. With 300,000 orders waiting, one reply took 0.6 to 4.3 s, whatever was counted already.
- Each earlier layout, a new region, a linked data folder, a second server on the same folder, and
  each data file of a small store cut short or removed.

### For the owner to decide

Each was seen, and could hurt a user. None breaks a rule as it's written, and most are deliberate.
Times are on 2026-12-01.

1. **An hour can be final without an order that the server holds.** `eu` posts 1, a marker at 10:00,
   and 3, an order for 5000 at 09:10. `us` vouches for 10:00. The hour from 09:00 is final and empty,
   with no notice until the order merges. Likewise, a region that retires by mistake is never waited
   for again, and its late orders count in a later hour.
2. **A refund that names the wrong order can't be mended under its id.** Refund R of order `a`, meant
   for `A`, is held for good. Correcting it gets 409, and posting R again for `A` is dropped with a
   `conflict` notice. The hour becomes final without it. Only a new `refund_id` gets it counted.
3. **Two sales that share an id count as one.** `eu` posts B for 1 EUR, and `us` posts B for 777 USD.
   Finance gets only the first. Operations get a notice, which doesn't show the second amount.
4. **Refunds can exceed their order.** A refund of 9000 on an order of 5000 is final, with no notice.
5. **A region's sale can go to the region that replayed it.** `eu` posts order A behind a hole, and
   `us` replays it and merges first. `eu`'s final totals are empty for good. While both copies wait,
   `expected` is 5000 for `eu`, 5000 for `us` and 5000 for the whole (NOTES.md's open questions).
6. **`expected` fails in the longest outages.** It worked with 900,000 orders waiting, and got 507
   with 1.2 million, even for an hour that had none of them. The whole reply is lost, so a dashboard
   has to ask again without it.
7. **Many dashboards at once miss the ticket's five seconds.** With 300,000 orders waiting, eight
   requests at once took up to 3.7 s, and twelve up to 5.8 s. Twelve callers asking without a pause
   waited up to 13 s. Finance and posts weren't slowed. README.md's times are for one request.
8. **A query's unknown names are ignored,** though a body's get 400. `/totals/final` with `regoin=eu`
   gives every region's figures, and with `currency=USD`, a filter of the entries, every currency's.
9. **A data file that's cut short after a kill can reopen a final hour.** With `state.1` cut in half,
   the server started, logged that it had removed a torn end, and gave 409 for an hour that had been
   final. After a clean stop, the same damage refuses the start. This is the store library's way.

## 2027-01-08, at 114fda7

**No bug found.** This review looked where the first didn't, on the built server, on four cores.

- Three earlier builds (1fc4b6b, 81b0977 and 7593b0d), killed partway through releasing held refunds
  with a backlog behind them, and then upgraded through more kills. Also an upgrade of 2 million
  orders, and going back to each of those builds and forward again.
- Two years of 12 regions and 30 currencies (4 million orders), with reports before and after a kill.
  Memory limits from 128 MB up, and up to 64 dashboards at once.
- Writes that fail for want of file space and then work again. Nothing acknowledged was lost.
- Four callers correcting orders just ahead of the merging. Each 200 was in the final total, with one
  notice, and no 409 was.
- A million holes, streams posted backwards, a million refunds held for one order, 400,000 held for
  an order each, and up to 1,100 regions.
- Idempotency keys across regions and a kill, bad settings, malformed token lists, 43 odd region
  names, ids with control characters, and times within a microsecond of the hour.

### For the owner to decide

Each was seen, and is in addition to the nine above. Times are on 2026-12-01.

1. **The upgrade needs memory, and a failed one can't be undone.** README.md asks only for room on
   the disk. 7593b0d ran those two years under `STET_MEMORY=256M`, and restarted on them in 48 MB.
   Under the same limit, today's build exited with "memory is full" at each start, and 7593b0d then
   refused the half-upgraded data. With 1 GB, the upgrade finished in a minute.
2. **Memory grows with every hour, for good,** and README.md doesn't say so. Those two years take
   about 500 MB. Under 256 MB, posts of orders began to get 507 and 503 after 218 days of them, and
   finance's report for a month got 503 until a restart. The log does warn beforehand.
3. **Very many regions with very long names can stop all writes for good.** This is far beyond
   SPEC.md's "several regions", so it isn't called a bug, but nothing refuses it. 121 regions with
   255-byte names each post an order in each of 2,000 hours. Another posts 2,298 markers as its
   numbers from 2, then 6,000 orders that go through those hours in turn, and then its number 1. Its
   stream stays at `backlog`, which README.md says needs nothing. Another region's marker and its own
   correction each got 413, even after a restart, while `/healthz` said ok. With 1,100 regions and
   10-byte names, it all merged.
4. **Under a memory limit, `expected` fails well before README.md's million.** With 300,000 orders
   waiting, it always failed under 128 MB. Under 256 MB, two callers at once were fine, and four got
   500 or 503 for 18 of 20 requests. Twelve under 512 MB fared no better. The 500 blames CPU time, and
   says to ask for less. Posts and `/finality` weren't affected.
5. **A delayed retry undoes a later correction.** `eu` corrects a waiting order to 6 and then to 7,
   and the first request arrives again, with no idempotency key. It gets 200, and 6 becomes final.
   Only the notices show it. Also, a batch that repeats the event as it was first posted gets 409, so
   its new events aren't stored either.
6. **One start with a misspelled region holds up every period.** After a start with `su` for `us`,
   and another with the right list, no hour became final, and `waiting_for` named `su`. It has to be
   given a token again, and retired. README.md warns of this.
7. **The last region to retire can close its own hour,** though NOTES.md says that it doesn't, if an
   earlier retirement has a later time. `eu` retires at 11:02, and then `us` at 10:58. A successor's
   order at 10:59 counts at 11:00, with a notice. README.md allows this.
8. **Finance can't get a year's totals in one reply with twelve or more currencies in every hour.**
   With 30, a quarter worked, and a year got 422, even for one region that sold in 19 each hour.
   NOTES.md gives the limit.
