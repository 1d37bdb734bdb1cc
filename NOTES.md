# Notes

## Open questions
None.

## Rules that always hold
1. A period is final only when every region has vouched for it, with no holes before its marker.
2. A final period's totals, its totals by region and its entries never change.
3. A merged order or refund counts exactly once, however many regions replay it.
4. No total includes a refund without its order. It's held until the order is counted, and is then
   counted before the order's period becomes final, unless another copy has replaced it. A counted
   refund is never replaced.
5. No event counts before the earlier events of its stream and the events that it depends on.
6. Finance never sees a figure that isn't final. No reply to it, cursors and refusals included,
   tells anything of an order or a refund that isn't final.
7. An acknowledged event is never removed. Only its own region can write it, or replace it by a
   correction before it's merged.
8. An acknowledged order or refund is never lost: it's still in its stream, unchanged but for
   `depends_on`, or a notice shows it as it was.
9. A notice changes no total, and only operations see it.
10. Operations are shown what any open period is waiting for.
11. Data from every earlier build still opens, with its notices and final reports as they were.
    What it counted gets its entries and totals by region, even if the first start is killed.
12. For each final period, currency and region, the entries' counts and sums are exactly its totals.
    The regions' totals add up to the whole, in open periods too.
13. Asking for `expected` changes nothing that's stored, and nothing else in the reply. When no
    order is waiting, it has just the orders and sales of `totals`.
14. A waiting replay counts once in `expected`. A waiting copy of a counted order adds nothing, in
    any range or region, and several waiting copies are one order.
15. Under the default memory settings, no amount of waiting events costs a caller the reply.
    `expected` is whole, or else `expected_unavailable` is in its place.
16. No retry of a post, or of a correction that changed an event, undoes a later correction.
    Corrections that an earlier build took aren't remembered.
17. Every backlog clears by itself, including one that an earlier build left. No post or correction
    is refused because of merging that waits.

## Other rules
- A period is an hour of UTC.
- A refund counts in its own period, and never in one before its order's. So a range may have a
  refund whose order is in an earlier range, and its net can be negative.
- An event that breaks its region's promise, whether a marker's or a retirement's, counts in its own
  period if that's open, and otherwise in the first open one.
- A refund with no order keeps no period open. A region that wants the period to wait names the
  order's event in `depends_on`.
- A lost region is retired with its own token, and staff have no override. Whoever has the token
  fills its holes, and every number up to the last that another region depends on, and then posts
  its retirement. Fill them with markers dated 1970-01-01T00:00:00Z, since a later date can push the
  orders behind a hole out of their own periods. For a number that's far too high, see README.md.
- A hole after a marker or a retirement doesn't hold up the periods that it vouched for. So a
  retired region that goes on selling is never waited for, and its late orders move.
- Once all regions have retired, the hour of the latest-dated retirement stays open until a marker
  closes it, so a successor's orders can still count in it. Operations see that a marker is needed.
- If copies of an order or a refund differ, the first to be merged counts. The one exception is a
  held refund, which gives way to a copy whose order is counted by the time that copy is merged.
- Refunds aren't limited to their order's amount, and currencies are never converted.
- A sequence number that's posted again gets 409, unless the event has had those contents.
- An event gets 422 if it's dated before 1970 or over five minutes ahead of the server's clock, or
  depends on an unknown region, on itself or on a later event of its own stream.
- An id has 1 to 200 bytes and is compared exactly, an amount is 0 to 10^12, a currency is any three
  capital letters, and a sequence number is below 2^53.
- A marker that's earlier than the last takes nothing back, and nothing takes back a retirement. A
  region that reopens needs a new name.
- A new region holds up every open period, and reopens none.
- The server won't start if two of its token lists share a name or a token, or if a region that isn't
  stored yet has a dot in its name that doesn't follow a letter or a digit. A refused start stores
  no region.
- A start that can't listen isn't a refused one, and stores its regions.
- `vouched_before` and `final_before` start at the beginning of 1970.
- An amount that would overflow a period's 64-bit total counts in the next period, with a notice.
- A report leaves out empty periods. It gets 422 if it would have over 100,000 lines (one for each
  period and currency), or a sum that overflows. With `region`, both go by that region's
  figures.
- An order belongs to the region whose copy was counted, and a refund to its order's region.
- A waiting order is expected in its own period, or in the first open one if that's final. If its
  waiting copies differ, it goes by the lowest-numbered one in the first region by name, even if
  that's outside the range. With `region`, only that stream's copies are looked at.
- An order that waits in two streams is in both regions' `expected`, and once in the whole.
- A currency that has only refunds in the range has a line in `totals`, and none in `expected`.
- An empty filter isn't one that was left out: `region=` gets 422, and any other gets 400.
- A cursor of the entries is only a place in their order, so one from another query skips what comes
  before that place. One that can't be read gets the first page, as in the other lists.
- Streams whose next events wait for each other show a circular dependency, even if they're also
  waiting for something else. A circle among later events shows once merging reaches it.
- With over 2,000 regions, a post may reply with `backlog` before all of its own batch is merged.
- A stream shows its first 100 holes, and `missing` counts the numbers in all of them.
