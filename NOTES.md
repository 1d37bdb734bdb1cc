# Notes

## Open questions
- **Which period does a refund belong to?** Its order's period may be final already, so a refund
  counts in its own period, and never in one before its order's. "Without its order" is read as
  "before its order has been counted, in that period or an earlier one".
- **What if a region breaks its marker's promise?** Refusing the event would leave a hole for good,
  and dropping it would lose money. So it counts in its own period if that is still open, and
  otherwise in the first open one.
- **How long is a period?** An hour of UTC. A day or a month is a range of them.

## Rules that always hold
1. A period is final only when every region has vouched for it, with no holes before its marker.
2. A final period's totals never change.
3. An order or a refund counts once, however many regions replay it.
4. No total includes a refund without its order.
5. No event counts before the earlier events of its stream and the events that it depends on.
6. Finance never sees a figure that isn't final.
7. An event that was acknowledged is never lost, and only its own region can write it.
