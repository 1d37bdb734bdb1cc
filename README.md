# Order totals across regions

An HTTP service that merges numbered order streams from several regions, and says which sales
totals are final. It tracks holes, removes failover duplicates, and counts only what is within the
latest consistent point: the events whose predecessors and dependencies have all been merged.

## Running it

    stet build
    export REGION_TOKENS=eu:[REDACTED],us:[REDACTED]
    export OPERATIONS_TOKENS=olga:ops-example-token
    export FINANCE_TOKENS=fred:finance-example-token
    tmp/main

Each list has `name:token` pairs; use long random tokens. **Every region that has ever been named in
`REGION_TOKENS` has to vouch for a period**, until it retires. `HOST` and `PORT` default to
127.0.0.1:8080, and `DATA`, the data folder, to `data`.

Here `us` replays an order of `eu`'s and refunds part of it, and both vouch for the hour:

    curl 127.0.0.1:8080/regions/eu/events --oauth2-bearer [REDACTED] --json '{"events": [
      {"sequence": 1, "type": "order", "at": "2026-12-01T09:10:00Z",
       "order_id": "A-1", "amount": 5000, "currency": "EUR"},
      {"sequence": 2, "type": "marker", "at": "2026-12-01T10:00:00Z"}]}'

    curl 127.0.0.1:8080/regions/us/events --oauth2-bearer [REDACTED] --json '{"events": [
      {"sequence": 1, "type": "order", "at": "2026-12-01T09:10:00Z",
       "order_id": "A-1", "amount": 5000, "currency": "EUR"},
      {"sequence": 2, "type": "refund", "at": "2026-12-01T09:40:00Z", "refund_id": "R-1",
       "order_id": "A-1", "amount": 1200, "depends_on": [{"region": "eu", "sequence": 1}]},
      {"sequence": 3, "type": "marker", "at": "2026-12-01T10:00:00Z"}]}'

    curl '127.0.0.1:8080/totals/final?from=2026-12-01T09:00:00Z&to=2026-12-01T10:00:00Z' \
      --oauth2-bearer finance-example-token

The reply has these `totals` for the range, and again under `periods` for the hour:

    [{"currency":"EUR","orders":1,"sales":5000,"refunds":1,"refunded":1200,"net":3800}]

## Events

Each region numbers its events from 1, and may post them in any order and any number of times.
Every event has a `sequence`, a `type` and a time `at`, and may list up to 100 events in
`depends_on`.

| Type | Fields | Meaning |
|-|-|-|
| `order` | `order_id`, `amount`, `currency` | A sale. Amounts are in the currency's smallest unit. Ids are unique across regions, so a replay has the same one. |
| `refund` | `refund_id`, `order_id`, `amount` | A refund, in its order's currency. It's held until the order has been counted. |
| `marker` | | No later event of this stream is earlier than `at`. Send one at least hourly, even when idle. |
| `retirement` | | The region has closed for good, and vouches for every period. |

## Routes

| Route | For | What it does |
|-|-|-|
| `POST /regions/:region/events` | that region | Stores up to 1,000 events (2 MB), all or none, and shows the stream. |
| `PUT /regions/:region/events/:sequence` | that region | Replaces an event that isn't merged yet, as to mend a wrong dependency. The body is the event, without `sequence`. |
| `GET /regions/:region` | that region | Its stream, with the holes to fill. |
| `GET /totals/final?from=&to=` | finance, operations | Final totals, or 409 `not_final` if any of the range is open. |
| `GET /finality` | finance, operations | `final_before`, the start of the first open period. |
| `GET /totals/provisional?from=&to=` | operations | Totals at the consistent point, and the streams that they're `waiting_for`. |
| `GET /status` | operations | Every stream. Their `merged` numbers are the consistent point. |
| `GET /notices` | operations | Replays that differed from the first copy, and events moved to a later period, newest first. |
| `GET /held-refunds` | operations | Refunds whose order hasn't been counted. |
| `GET /healthz` | anyone | A readiness check. |

A period is an hour of UTC. `from` and `to` are on the hour, and `to` is excluded. The two lists take
`limit`, and a reply's `next` as `cursor`. An error is `{"error": code, "message": text}`.

A stream's `held_up_by` has one of these types:

| Type | What it needs |
|-|-|
| `hole` | The region has to send the numbers from `first` to `last`. |
| `dependency` | The other region's event in `depends_on` has to be merged. |
| `circular_dependency` | Regions are waiting for each other, so one has to correct its event. |
| `marker` | All that arrived is merged, and only a later marker will take it further. |
| `backlog` | Nothing. The server is catching up. |

## What's proved, and what's tested

Proved for every change that the server can make, taking the store's library on trust:

- A period becomes final only when every region has retired, or sent a marker for the period's end
  or later, within the consistent point.
- The consistent point has no holes, and includes everything that its events depend on.
- A final period stays final, and its stored totals never change.
- A stored period's `sales` and `refunded` are the sums of the orders and refunds counted in it, and
  no id is counted twice.
- A refund is counted only if its order is, in the same currency, in that period or an earlier one.
- No stored event is removed, no merged one changes, and a caller writes only to the stream that
  has its name.

It's also proved that a final report is refused for a range that isn't wholly final. Most of the
rules above are checked again before each change is saved.

Only tested:

- That the consistent point is the *latest* one, that periods do become final, and that just the
  merged orders and refunds are counted, with the right amounts, counts and periods. Generated
  streams, arriving in any order, are compared with a slow model.
- Which token reaches which route, and so that finance has no other way to see figures.
- Reading requests, adding up reports, and listing holes, holdups and notices.
- That acknowledged events outlast crashes, power losses and disk faults, with regions posting at
  once, and that the built server copes with its largest batches and reports.
