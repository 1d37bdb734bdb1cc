# Order totals across regions

This is an HTTP service for a retailer that sells in several regions. A sales dashboard dips when
one region falls behind, and jumps when another replays its orders after a failover. This service
counts each order once, and says which hours' totals can no longer change. Finance gets only those.
Operations staff also see the totals so far, and what is holding them up.

## How it works

Each region posts a **stream** of events, numbered from 1. Most are orders and refunds. They may
arrive in any order and any number of times, and a run of numbers that's missing is a **hole**. An
event may also depend on other regions' events, as a refund may on its order.

An event is **merged** once it has arrived, and all the earlier events of its stream and all that it
depends on are merged. Until then it's **waiting**, and is in no total. The merged events together
are the **consistent point**. Merging an order counts it, unless one with the same id is counted
already. A refund is **held** until its order is counted.

Totals are kept for each **period**, which is an hour of UTC. From time to time a region posts a
**marker**, which promises that no later event of its stream is dated before the marker. Once that's
merged, the region has **vouched** for every period that had ended by then. A region that closes
**retires**, and so vouches for them all.

A period is **final** when every region has vouched for it, and its totals then never change. Until
then it's **open**, and its totals are **provisional**. An order that comes too late for its own
period counts in the first open one.

## Trying it

You need `stet`, and curl 7.82 or later. Run all of this in one shell, from the project's top. First
build the server, start it in the background on an empty data folder, and wait until it answers:

    stet build
    export REGION_TOKENS=eu:[REDACTED],us:[REDACTED]
    export OPERATIONS_TOKENS=olga:ops-example-token
    export FINANCE_TOKENS=fred:finance-example-token
    DATA=$(mktemp -d) tmp/main > tmp/example.log 2>&1 &
    curl --silent --retry 10 --retry-connrefused 127.0.0.1:8080/healthz

The region `eu` posts an order, and vouches for the hour from 09:00:

    curl 127.0.0.1:8080/regions/eu/events --oauth2-bearer [REDACTED] --json '{"events": [
      {"sequence": 1, "type": "order", "at": "2026-12-01T09:10:00Z",
       "order_id": "A-1", "amount": 5000, "currency": "EUR"},
      {"sequence": 2, "type": "marker", "at": "2026-12-01T10:00:00Z"}]}'

Then `us` replays that order, refunds part of it, and vouches for the hour too:

    curl 127.0.0.1:8080/regions/us/events --oauth2-bearer [REDACTED] --json '{"events": [
      {"sequence": 1, "type": "order", "at": "2026-12-01T09:10:00Z",
       "order_id": "A-1", "amount": 5000, "currency": "EUR"},
      {"sequence": 2, "type": "refund", "at": "2026-12-01T09:40:00Z", "refund_id": "R-1",
       "order_id": "A-1", "amount": 1200, "depends_on": [{"region": "eu", "sequence": 1}]},
      {"sequence": 3, "type": "marker", "at": "2026-12-01T10:00:00Z"}]}'

The hour is now final, so finance can ask for it:

    curl '127.0.0.1:8080/totals/final?from=2026-12-01T09:00:00Z&to=2026-12-01T10:00:00Z' \
      --oauth2-bearer finance-example-token

The order counts once. The reply has these `totals` for the range, and again under `periods` for the
hour: `[{"currency":"EUR","orders":1,"sales":5000,"refunds":1,"refunded":1200,"net":3800}]`.

When you're done, stop the server:

    kill $!

## Running it for real

Each of the three lists of tokens has `name:token` pairs, and the tokens should be long and random.
**Every region that has ever been named in `REGION_TOKENS` has to vouch for a period**, until it
retires, so check the names before the first start. `HOST` and `PORT` default to 127.0.0.1:8080, and
`DATA`, the data folder, to `data`. `STET_MEMORY` limits the server's memory.

These limits have been seen in trials:

- **Memory grows with every hour's totals, for good.** With 12 regions that each sell in 19 of 30
  currencies every hour, posts got 507 after 567 days under `STET_MEMORY=256M`.
- **An upgrade can need more memory than the earlier build did, so back up first.** Two such years
  of data from the build 7593b0d failed to upgrade under 256M, and that build then refused the data.
- **Under a low limit, even one caller can lose the reply to `expected=true`,** which asks for the
  provisional totals with the waiting orders added. With 300,000 orders waiting, it got 503 under
  128M.
- **A data file that's cut short after a kill can reopen a final hour.**

## What's proved, and what's only tested

Stet's compiler proves these of every change that the server can make to its data:

- No event is merged before the earlier events of its stream, or before those that it depends on.
- A period becomes final only when every region has vouched for it, and its stored totals then never
  change.
- Each merged order counts exactly once, and no refund counts without its order.
- No stored event is removed, and no merged one changes.

It's also proved that a report adds up just the stored totals that were asked for, and that a final
report is refused if any of its range is open.

The proofs take the store's library on trust, and are about data that this build has kept from the
start. Which token reaches which route is only tested. So are reading requests and writing replies,
surviving crashes, upgrading an earlier build's data, clearing a backlog of events, and speed. The
[full lists](#proofs-and-tests-in-full) are at the end of this page.

To run the proofs and the tests, use `stet prove --thorough` and `stet test --thorough --scripts`.
The scripts in slow/ are run by hand.

## Reference

NOTES.md has the rules that always hold, and the smaller ones that this page leaves out.

### Events

Each region numbers its events from 1, and may post them in any order and any number of times.
Every event has a `sequence`, a `type` and a time `at`, and may list up to 100 events in
`depends_on`.

| Type | Fields | Meaning |
|-|-|-|
| `order` | `order_id`, `amount`, `currency` | A sale. Amounts are in the currency's smallest unit. Ids are unique across regions, so a replay has the same one. |
| `refund` | `refund_id`, `order_id`, `amount` | A refund, in its order's currency. It's held until the order has been counted. |
| `marker` | | No later event of this stream is earlier than `at`. Send one at least hourly, even when idle. |
| `retirement` | | The region has closed for good, and vouches for every period. |

### Routes

| Route | For | What it does |
|-|-|-|
| `POST /regions/:region/events` | that region | Stores up to 1,000 events (2 MB), all or none, and shows the stream. |
| `PUT /regions/:region/events/:sequence` | that region | Replaces an event that isn't merged yet, as to mend a wrong dependency. The body is the event, without `sequence`. It may leave a notice (see Corrections). |
| `GET /regions/:region` | that region | Its stream, with the holes to fill. |
| `GET /totals/final?from=&to=` | finance, operations | Final totals, or 409 `not_final` if any of the range is open. It may take a `region`. |
| `GET /entries/final?from=&to=` | finance, operations | The orders and refunds that those totals hold (see Reconciling a figure). |
| `GET /finality` | finance, operations | `final_before`, the start of the first open period. |
| `GET /totals/provisional?from=&to=` | operations | Totals at the consistent point, and the streams that they're `waiting_for`. It may take a `region`, and `expected` (see Sales to expect). |
| `GET /status` | operations | Every stream. Their `merged` numbers are the consistent point. |
| `GET /notices` | operations | Replays that differed from the first copy, events moved to a later period, corrected orders and refunds, and replaced refunds, newest first. |
| `GET /held-refunds` | operations | Refunds whose order hasn't been counted. |
| `GET /healthz` | anyone | A readiness check. |

A region's name is percent-encoded in a path, so `eu/west` is `eu%2Fwest`. In a new region's name,
each dot has to follow a letter or a digit. A name that an earlier build stored, such as `.eu`, is
exempt. But a stored name that no path can hold, such as `..`, can't post, vouch or retire. The
server starts with it, and no later period of that data becomes final.

`from` and `to` are on the hour, and `to` is excluded. The lists of entries, notices and held
refunds take `limit` (1 to 1,000, and 100 if it's left out), and a reply's `next` as `cursor`. A
page may end before its `limit`, or be empty, so go on until there's no `next`. An error is
`{"error": code, "message": text}`.

On every GET route but `/healthz`, a query name that the route doesn't take gets 400 `unknown_name`,
with a message that names it. Only 401 and 403 come first. Final totals ignore `expected`.

A stream's `held_up_by` says what keeps its region from vouching for a later time. It has one of
these types:

| Type | What it needs |
|-|-|
| `hole` | The region has to send the numbers from `first` to `last`. |
| `dependency` | The other region's event in `depends_on` has to be merged. |
| `circular_dependency` | Regions are waiting for each other, so one has to correct its event. |
| `marker` | All that arrived is merged, and only a later marker will take it further. If every region has retired, each shows this, and a marker from any one will do. |
| `backlog` | Nothing. More is ready to merge than fits in one change, and the server is catching up. |

### Sales to expect

Provisional totals dip while a stream is stuck. With `expected=true`, their reply has one more
field, which is the range's `orders` and `sales` with the waiting orders added:

    "expected": [{"currency": "EUR", "orders": 2, "sales": 5700}]

- An order is waiting if it has arrived and isn't merged, for whatever reason. It goes in the hour
  of its `at`, or in the first open period if that hour is final. A corrected one goes by what it is
  now.
- **A replay counts once here too.** A waiting copy of a counted order adds nothing, and several
  waiting copies are one order.
- Each currency that has an order has a line, in the order of their names. Refunds have no part.
- With `region`, it's that region's figures and the orders that wait in its stream. An order that
  waits in two streams shows in both regions, until a copy is merged.
- A sum that overflows gets 422. `expected=false` is the same as leaving it out, and any other value
  gets 400. Final totals ignore it.

Unless the range is final, each such reply reads all of the waiting events. 300,000 orders take
about a second, and up to four while the server is merging a backlog or if each has 100
dependencies.

**The limit is 256 MiB and 20 seconds for each reply.** That's about a million waiting orders with
short ids, or half a million with the longest. Other waiting events only take time. Beyond it, the
reply still gets 200, with `"expected_unavailable": true` in place of `expected`, and the rest as
usual. That field is otherwise absent, and a figure is never partial. With `region`, only that
stream is read, so the others can still get their figures.

Replies that are worked out at once share the cores, so a dozen may run out of time with fewer
orders, and beyond about 30, some get 429 or 504. Under a `STET_MEMORY` that's too low for them all,
some get 500 or 503.

### Reconciling a figure

`GET /entries/final` replies `{"entries": [...], "next": ...}`, with an entry for each order and
refund that counts in the range. Duplicates, held refunds and unmerged events have none. The range
is refused as for final totals, but is never too large. The example above has these two:

    {"type": "order", "order_id": "A-1", "amount": 5000, "currency": "EUR",
     "at": "2026-12-01T09:10:00Z", "period": "2026-12-01T09:00:00Z",
     "region": "eu", "event": {"region": "eu", "sequence": 1}}

    {"type": "refund", "refund_id": "R-1", "order_id": "A-1", "amount": 1200, "currency": "EUR",
     "at": "2026-12-01T09:40:00Z", "period": "2026-12-01T09:00:00Z",
     "order_period": "2026-12-01T09:00:00Z",
     "region": "eu", "event": {"region": "us", "sequence": 2}}

`event` is the copy that was counted, `at` is its time, and `period` is the hour that it counts in.
Entries go by period, with orders first, by `order_id`, and then refunds, by `refund_id`. Ids
compare by their bytes. These filters may be combined:

| Filter | What it keeps |
|-|-|
| `region` | That region's entries. |
| `currency` | Those in that currency. |
| `moved` | With `true`, those whose `period` isn't the hour of their `at`. With `false`, the rest. |
| `order_id` | That order and its refunds. `from` and `to` may then both be left out, for every final period. An order that isn't final looks like one that was never sent. |

A page ends early once it has read 10,000 entries, unless it has an `order_id`. A look-up reads as
many of that order's refunds as it takes to fill its page.

#### Regions

With `region`, final and provisional totals have only that region's figures. Finality still needs
every region. Any stored region may be asked for, even one that has retired or has no token. Any
other name gets 422 `unknown_region`, unless the range gets a 400 or a 409.

An order belongs to the region whose copy was counted, and a refund to its order's region, whichever
posted it. **After a failover, an order may belong to the region that replayed it,** since events
don't say which copy is the original.

### Corrections

A region may replace an unmerged event with any other. If that replaces an order or a refund, and
changes anything besides `depends_on`, one notice is saved with it:

    {"id": "A-1", "event": {"region": "eu", "sequence": 1},
     "problem": {"type": "corrected",
       "was": {"type": "order", "at": "2026-12-01T09:10:00Z", "depends_on": [],
               "order_id": "A-1", "amount": 5000, "currency": "EUR"},
       "now": {"type": "marker", "at": "2026-12-01T09:00:00Z", "depends_on": []}}}

Its `id` is the replaced order's `order_id` or refund's `refund_id`. Times are shown in UTC, and the
same instant with another offset is no change. The notice shows at once, even if the event still
can't merge, and is older than any from the merging that follows.

The earliest builds left no such notices.

#### Retries

A delayed retry never undoes a later correction:

- A correction that repeats an earlier one, which changed that event and has since been replaced,
  gets 409 `superseded`, and changes nothing. Any other refusal, such as `already_merged`, comes
  first. One that matches the event as it is now gets 200.
- In a batch, any version that a correction replaced counts as `repeated`, and changes nothing, even
  after merging.

**A retry can't be told from a change of mind.** After corrections from 5 to 6 and then to 7, the
event can be corrected back to 5, as it was posted, but not to 6. To get 6, make the event differ in
some other way, as by adding an event that's already merged to its `depends_on`.

**Earlier builds' corrections aren't remembered.** A retry of one is taken for a new correction, and
a batch with a version that one of them replaced gets 409.

#### A refund that names the wrong order

Such a refund is held, and can't be corrected once it's merged. Post it again under a new number,
with the same `refund_id` and the right `order_id`. If that order is counted by the time this copy
is merged, the copy counts by the usual rules, and the held one is removed as the duplicate. In
place of `conflict`, and before any `moved`, there's one notice:

    {"id": "R", "event": {"region": "eu", "sequence": 3},
     "problem": {"type": "replaced", "held_copy": {"region": "eu", "sequence": 2}}}

A copy that's merged before its order is dropped, so name the order's event in `depends_on`. A
counted refund is never replaced, even if it named the wrong order.

#### An order under a number that's far too high

Such an order waits behind a hole, so it's in no total, and its hour can become final without it. A
number can't be withdrawn. The region should:

1. Post the order again, with the same `order_id`, under the number that it should have had, or its
   next free one. Do that before sending a marker past the order's time, or it may count in a later
   period.
2. Correct the stray event to `{"type": "marker", "at": "1970-01-01T00:00:00Z"}`, which promises
   nothing. Its notice shows operations what was there. An event that depends on the stray number
   has to be corrected too.
3. Go on numbering from the order's new number, and not from the stray one. If the stream ever gets
   that far, skip it.

Don't fill the hole, even to retire. It stays in the stream's `holes`, `missing` and `held_up_by`,
but holds up no period that the markers before it vouch for.

### Data from an earlier build

The first start on such data makes the entries and regions' totals of all that was counted, before
it listens. That takes about a second for each 100,000 orders and refunds, and needs room on the
disk. If the data has its entries already, that start only rewrites the regions' totals, at about
three seconds a million. If it's killed, the next start finishes the job. A backlog that an earlier
build was stuck on then clears by itself. An earlier build may refuse data that this one has
upgraded or written to, so going back needs a backup.

### Proofs and tests in full

The proofs take the store's library on trust, and cover the calls that return. A change that panics
saves nothing.

Both lists of what's proved are about data that this build has kept from an empty store. That they
all hold for an earlier build's data, after the upgrade at its first start, isn't proved.

#### Proved for every change that the server can make

- The consistent point has no holes, and includes everything that its events depend on. It's the
  latest such point, unless the change has flagged a backlog for the background task.
- A period becomes final when, and only when, every region has retired or sent a marker for the
  period's end or later, within the consistent point. If all have retired, it may stay open unless
  one of those markers or retirements is dated that late.
- A final period stays final, and its stored totals, totals by region and entries never change.
- Every merged order is counted exactly once, and every merged refund is counted once or held.
  Nothing else is counted. Its amount and time, and an order's currency, are those of one merged
  copy. A later copy never replaces a counted one. It replaces a held refund only by being counted,
  with a notice that names both.
- A period's `orders`, `sales`, `refunds` and `refunded` are the counts and sums of what's counted
  in it.
- Each counted order and refund has one stored entry, with its figures and its order's region, and
  there are no others. A region's totals are the counts and sums of its entries, and the regions'
  totals add up to the whole, in open periods too.
- An order counts in its own period, and a refund in the later of its own and its order's. There
  are two exceptions. A late one may move as far as the first open period. It's late if it follows
  its region's retirement or a marker with a later time, or if its region is new and has yet to
  vouch for the final periods. And any may move past a total that's within 10^12 of overflowing.
- A refund is counted only if its order is, in the same currency, in that period or an earlier one.
- Once an order is counted, its period stays open until all of its held refunds are counted. That
  happens in the same change, unless the change has flagged a backlog.
- No stored event is removed, no merged one changes, and a caller writes only to the stream that
  has its name.
- A stored order or refund stays as it is, but for `depends_on`, unless the same change saves a
  notice that shows it as it was. No notice is ever changed or removed.
- An event never goes back to what an earlier correction made it. Each change to one remembers both
  of its versions, and none is forgotten.

#### Proved of single functions

- A batch or a correction is refused only on the grounds that this page and NOTES.md give. If it's
  accepted, each of its events is stored as it was read, unless it's in a batch and is a remembered
  version. A batch replaces no event and adds only its own, and a correction changes only the one
  that it names. Saving its notice changes no total. Versions are remembered by their SHA-256
  fingerprints. That those differ, and that only real versions are remembered, is only tested.
- When a refund of a counted order is merged, a refund with its id is counted from then on. It's
  this copy, unless one was counted already. Any other copy of a held refund leaves that as it is.
- A report has just the stored totals of the range and region that were asked for, and their sums
  for each currency. Its `is_final` is true just when the whole range is final, and a period's just
  when that period is.
- A final report has only final periods, and is refused if any of its range is open. Once a range is
  final, its report always has the same figures. Whether it's given or refused stays the same too,
  as long as no region is added. That a new region leaves it readable is only tested.
- If the server has a region, `waiting_for` is empty just when the whole range is final. Each stream
  in it has a `held_up_by`. That those are the right streams and reasons is only tested.
- `expected` has one line for each currency that has an order, with the orders and sales of the
  totals plus those of the range's waiting orders. With `region`, those are the ones in its stream.
  If no order is waiting, or the range is final, nothing is added.
- `expected` never adds a counted order again. Each other waiting order goes by one of its unmerged
  copies, and is added once if that copy falls in the range. A copy falls in its own period, or in
  the first open one if that's final. This is proved of each reply alone. That two ranges go by the
  same copy, so that the order isn't in both, is only tested.
- Neither final totals nor `/finality`, refusals included, depends on anything stored but the final
  periods' figures, `final_before` and the regions' names. This says nothing of how long a reply
  takes.
- Entries are refused if any of their range is open. Whatever its cursor, a page has only stored
  entries that are in its range and pass its filters, and its `next` names an entry of that range.
  Without `order_id`, it leaves out none of them between its cursor and its `next`.

What's around those functions is only tested: reading a request's range, filters and cursor, passing
on each function's answer whole, and writing the reply's JSON. The proofs also say only what a
report, `expected` or a page holds if it's given. That an ordinary request for one isn't refused is
only tested.

#### Checked at run time

Before a change is saved, it's checked again that every region has vouched, that final totals,
counted rows, merged events and notices are unchanged, that `sales` and `refunded` add up, that a
refund has its order, that a replaced order or refund has its notice, that no retry undid a
correction, and that a region wrote only its own events. Unless an upgrade has yet to make some
entries, it's also checked that there are as many entries as counted rows, and that final periods'
entries are unchanged. Their totals by region are checked once the upgrade has ended.

#### Only tested

- Which token reaches which route, and so that finance has no other way to see figures. Every route
  that the server has is tried with every kind of caller, and finance's replies are compared with
  and without provisional data. The compiler also keeps finance's kind of caller, and the library's
  general ones, out of the other routes.
- That each region in `REGION_TOKENS` is stored before the first request, that a new one can reach
  its routes whatever its name, and that no stored name stops the start. In the proofs, "every
  region" means those that are stored.
- That pages of entries are in order, repeat none and come to an end, that a look-up misses none and
  takes as few pages as it can, and that where a page ends tells nothing of what isn't final.
  Generated ledgers are paged through, and compared with a filtered list.
- That each page, look-up and region's report takes under a second, with 300,000 orders in one hour.
- That `expected` is in order, which of several differing copies it goes by, that an overflow is
  refused and an ordinary range isn't, and that asking changes nothing else in the reply. It's
  compared with the model below at every change. The compiler checks that its route saves nothing.
- That `expected` takes under five seconds with 300,000 orders waiting. slow/busy_streams.sh, which
  is run by hand, also asks while they're merged and replayed.
- That too much work gets `expected_unavailable` and the rest of the reply, and that 900,000 orders
  don't. slow/long_outage.sh, which is run by hand, also reaches the limit on time.
- That every GET route refuses the query names that it doesn't take.
- That the background task does clear a backlog, and that a final range does get its report.
- That merging gets no change refused. Generated backlogs are merged in changes of a limited size,
  and the built server clears them with 122 long names and with 12,000 regions. Each change still
  looks at every region, which takes about a twentieth of its CPU time if 2,000 are waiting with 100
  dependencies each. slow/stuck_backlog.sh, which is run by hand, starts from a stuck earlier build.
- Holes, holdups, the count of duplicates, and the rest about notices, such as a correction's `id`
  and `now`, and when it leaves none. Generated histories are compared with a plain model at every
  change. They have two currencies, copies that differ, replaced refunds, retirements, corrections,
  retries, a new region, circular dependencies, and arrivals during a backlog.
- That acknowledged events, corrections' notices and final reports outlast crashes, power losses and
  disk faults, with regions posting at once, and that the built server copes with its largest
  batches, notices and reports.
- That data in each earlier layout opens with its notices and final reports as they were, and that
  startup upgrades the refunds that the first build held, and makes the missing entries and regions'
  totals even if it fails partway. The tests start the server on data folders that earlier builds
  wrote, which are in test/old-data.
