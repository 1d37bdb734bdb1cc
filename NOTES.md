# Notes

## Open questions
None.

## Rules that always hold
1. A period is final only when every region has vouched for it, with no holes before its marker.
   Until then, operations are shown what it's waiting for.
2. A final period's totals, its totals by region and its entries never change.
3. A merged order or refund counts exactly once, however many regions replay it.
4. No total includes a refund without its order. It's held until the order is counted, and is then
   counted before the order's period becomes final, unless another copy has replaced it. A counted
   refund is never replaced.
5. No event counts before the earlier events of its stream and the events that it depends on.
6. For each final period, currency and region, the entries' counts and sums are exactly its totals.
   The regions' totals add up to the whole, in open periods too.
7. Finance never sees a figure that isn't final. No reply to it, cursors and refusals included,
   tells anything of an order or a refund that isn't final.
8. An acknowledged event is never lost. Only its own region can write it, or replace it by a
   correction before it's merged. If that changes more of an order or a refund than `depends_on`, a
   notice shows it as it was. No retry of a post, or of a correction that changed the event, undoes
   a later correction, except for those that an earlier build didn't remember.
9. A notice changes no total, and only operations see it.
10. `expected` is the orders and sales of `totals`, plus each waiting order that isn't counted yet,
    once. Asking for it changes nothing else, in the store or in the reply. Under the default memory
    settings it never costs a caller the reply: it's whole, or `expected_unavailable` is in its
    place.
11. Every backlog clears by itself, including one that an earlier build left. No post or correction
    is refused because of merging that waits.
12. Data from every earlier build opens, with its notices and final reports as they were. What it
    counted gets its entries and totals by region, even if the first start is killed.

## Other rules

### Events
- An id has 1 to 200 bytes and is compared exactly, an amount is 0 to 10^12, a currency is any three
  capital letters, and a sequence number is below 2^53.
- An event gets 422 if it's dated before 1970 or over five minutes ahead of the server's clock, or
  depends on an unknown region, on itself or on a later event of its own stream.
- A sequence number that's posted again gets 409, unless the event has had those contents.
- With over 2,000 regions, a post may reply with `backlog` before all of its own batch is merged.

### Counting
- If copies of an order or a refund differ, the first to be merged counts, unless it's a held refund
  that's replaced.
- An event that breaks its region's promise, whether a marker's or a retirement's, counts in its own
  period if that's open, and otherwise in the first open one.
- An amount that would overflow a period's 64-bit total counts in the next period, with a notice.
- Refunds aren't limited to their order's amount, and currencies are never converted.
- A range may have a refund whose order is in an earlier one, so a currency's line may have no
  orders, and a negative net.

### Finality
- `vouched_before` and `final_before` start at the beginning of 1970.
- A marker that's earlier than the last takes nothing back, and nothing takes back a retirement. A
  region that reopens needs a new name.
- A hole after a marker or a retirement doesn't hold up the periods that it vouched for. So a
  retired region that goes on selling is never waited for, and its late orders move.
- A refund with no order keeps no period open. A region that wants the period to wait names the
  order's event in `depends_on`.
- A new region holds up every open period, and reopens none.
- Once all regions have retired, the hour of the latest-dated retirement stays open until a marker
  closes it, so a successor's orders can still count in it.
- A lost region is retired with its own token, and staff have no override. Whoever has the token
  fills its holes, and every number up to the last that another region depends on, and then posts
  its retirement. Fill them with markers dated 1970-01-01T00:00:00Z, since a later date can push the
  orders behind a hole out of their own periods. For a number that's far too high, see README.md.

### Replies
- A report leaves out empty periods. It gets 422 if it would have over 100,000 lines (one for each
  period and currency), or a sum that overflows. With `region`, both go by that region's figures.
- If an order's waiting copies differ, `expected` goes by the lowest-numbered one in the first
  region by name, even if that's outside the range. With `region`, only that stream's copies are
  looked at.
- An empty filter isn't one that was left out: `region=` gets 422, and any other gets 400.
- A cursor that can't be read gets a list's first page. One of the entries is only a place in their
  order, so a cursor from another query skips what comes before that place.
- A stream shows its first 100 holes, and `missing` counts the numbers in all of them.
- Streams whose next events wait for each other show a circular dependency, even if they're also
  waiting for something else. A circle among later events shows once merging reaches it.

### Starting
- The server won't start if two of its token lists share a name or a token.
- A start that's refused for its settings stores no region. One that can't listen does store them.
