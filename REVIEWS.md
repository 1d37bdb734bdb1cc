# Reviews

## 2027-01-08, at 6c927e8

**No bug found.** All of this was tried on the built server, on four cores.

- 150 random histories, compared after each post with a model written for this review: totals,
  `expected`, entries, look-ups, held refunds and holes. They had odd ids and region names, differing
  copies, corrections, retirements and kills.
- Odd amounts, times, fields, queries and cursors, and every route with every kind of caller.
- Six senders replaying the same events out of order through nine kills, while finance read. No
  final figure changed, and each was right.
- 150,000 holes, 100,000 refunds held for one order with kills before they were all counted, and
  100,000 events that depend on each other in turn, among 30 regions.
- 9.2 million orders, up to an hour's overflow. `expected` got 422, and the next order moved with a
  notice. With 300,000 orders waiting, one reply took 0.6 to 4.3 s, whatever was counted already.
- Each earlier layout, a new region, a linked data folder, a second server on the same folder, and
  each data file of a small store cut short or removed.

### For the owner to decide

Each was seen, and could hurt a user. None breaks a rule as it's written, and most are deliberate.
Times are on 2026-12-01.

1. **An hour can be final without an order that the server holds.** `eu` posts 1, a marker at 10:00,
   and 3, an order for 5000 at 09:10. `us` vouches for 10:00. The hour from 09:00 is final and empty,
   with no notice until the order merges. Likewise, a region that retires by mistake is never waited
   for again, and its late orders count in a later hour.
2. **A refund that names the wrong order can't be mended under its id.** Refund R of order `a`, meant
   for `A`, is held for good. Correcting it gets 409, and posting R again for `A` is dropped with a
   `conflict` notice. The hour becomes final without it. Only a new `refund_id` gets it counted.
3. **Two sales that share an id count as one.** `eu` posts B for 1 EUR, and `us` posts B for 777 USD.
   Finance gets only the first. Operations get a notice, which doesn't show the second amount.
4. **Refunds can exceed their order.** A refund of 9000 on an order of 5000 is final, with no notice.
5. **A region's sale can go to the region that replayed it.** `eu` posts order A behind a hole, and
   `us` replays it and merges first. `eu`'s final totals are empty for good. While both copies wait,
   `expected` is 5000 for `eu`, 5000 for `us` and 5000 for the whole (NOTES.md's open questions).
6. **`expected` fails in the longest outages.** It worked with 900,000 orders waiting, and got 507
   with 1.2 million, even for an hour that had none of them. The whole reply is lost, so a dashboard
   has to ask again without it.
7. **Many dashboards at once miss the ticket's five seconds.** With 300,000 orders waiting, eight
   requests at once took up to 3.7 s, and twelve up to 5.8 s. Twelve callers asking without a pause
   waited up to 13 s. Finance and posts weren't slowed. README.md's times are for one request.
8. **A query's unknown names are ignored,** though a body's get 400. `/totals/final` with `regoin=eu`
   gives every region's figures, and with `currency=USD`, a filter of the entries, every currency's.
9. **A data file that's cut short after a kill can reopen a final hour.** With `state.1` cut in half,
   the server started, logged that it had removed a torn end, and gave 409 for an hour that had been
   final. After a clean stop, the same damage refuses the start. This is the store library's way.
