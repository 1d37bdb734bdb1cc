// The stored data, and the rules that every change to it has to follow.
part state_spec

import time { Timestamp }
import server/saved_state { Tx }
import server/store
import ./events { Event, Reference, Sequence }
import ./ledger { CountedOrder, Ledger, MergedRefund }
import ./notices { Notice }
import ./periods
import ./streams { Streams }

pub type State {
  pub streams: Streams = Streams(),
  pub ledger: Ledger = Ledger(),
  pub has_backlog: Bool = false,  // whether the last change may have left something to merge
}

pub State is store.Tables

pub const database = saved_state.Database<State>.new()

// Replaces an event that hasn't been merged, and leaves any notice that this calls for.
pub fn State.correct(edit self, region: Str, sequence: Sequence, event: Event, now: Moment) {
  claim succeeds == (old @streams).accepts_correction(region, sequence, event, now)
  claim if succeeds { @streams.events.row((region, sequence)) == event }
  claim if fails { identical(self, old self) }
  claim @streams.events.differs_only_at((old @streams).events, (region, sequence))
  claim @streams.keeps_corrections_of(old @streams)
  claim @streams.follows(old @streams) and @ledger.only_adds_notices_to(old @ledger)
  claim if (old @streams).is_valid() { @only_received_since(old self) }
  claim if succeeds
      and (old @streams).events.row((region, sequence)) is some(replaced)
      and is_lost(replaced, event) {
    shows(@ledger.notices.row((old @ledger).notices.count_in(:all)), (region, sequence), replaced)
  }

  was = @streams.correct(region, sequence, event, now)
  notice = notices.of_correction(Reference { region, sequence }, was, event) else return
  @ledger.note(notice)
}

pub State is saved_state.Stored {
  // Each rule is proved for every change that the program can make, and is also tested before a
  // change is saved.
  fn rules(before: State, after: State, edit tx: Tx) {
    State { streams, ledger, has_backlog: _ } = after

    kept_history =
      tx.keeps_rule("no region or event is lost", keeps_history(before.streams, streams))
    proved require kept_history

    kept_record = tx.keeps_rule(
      "a replaced order or refund leaves a notice",
      notes_what_it_replaces(before, after),
    )
    proved require kept_record

    kept_corrections =
      tx.keeps_rule("no retry undoes a correction", keeps_corrections(before.streams, streams))
    proved require kept_corrections

    kept_notices = tx.keeps_rule("notices never change", keeps_notices(before.ledger, ledger))
    proved require kept_notices

    kept_ownership = tx.keeps_rule(
      "a region writes only its own events",
      writes_only(tx.user_id, before.streams, streams),
    )
    proved require kept_ownership

    kept_once = tx.keeps_rule("nothing counts twice", counts_once(before.ledger, ledger))
    proved require kept_once

    tx.guard_rule("totals are the sums of what's counted", totals_add_up(before.ledger, ledger))
    if not tx.skips_proof {
      proved require ledger.adds_up_since(before.ledger)
    }

    kept_pairs =
      tx.keeps_rule("a refund needs its order", refunds_have_orders(before.ledger, ledger))
    proved require kept_pairs

    kept_final =
      tx.keeps_rule("final totals never change", keeps_final_totals(before.ledger, ledger))
    proved require kept_final

    kept_vouching =
      tx.keeps_rule("every region has to vouch", finalizes_only_vouched(before, after))
    proved require kept_vouching

    // The upgrade adds the entries that an earlier build's final periods lack.
    if not before.ledger.lacks_entries() {
      tx.guard_rule("all that's counted has an entry", not ledger.lacks_entries())
      tx.guard_rule("final entries never change", keeps_final_entries(before.ledger, ledger))
    }

    // It also writes their shares, both as it splits them and as it adds those entries.
    if before.ledger.upgrade_has_ended() {
      tx.guard_rule("final shares never change", keeps_final_shares(before.ledger, ledger))
    }

    // These would take too long to test, since they're about every row.
    if not tx.skips_proof {
      proved require ledger.has_final_totals_of(before.ledger)
      proved require ledger.keeps_refunds_of(before.ledger)
      proved require before.ledger.has_joined_shares()
        or ledger.entries.add_up_since(before.ledger.entries)
      proved require if before.is_reconciled() {
        after.is_reconciled() and ledger.has_final_entries_of(before.ledger)
      }

      proved require if before.streams.is_valid() { streams.is_valid() }
      proved require if before.is_valid() { after.is_valid() }
      proved require if before.is_valid() { after.has_right_periods_since(before) }
      proved require if before.is_valid() and before.flags_its_backlog() {
        after.flags_its_backlog()
      }
    }
  }
}

// An event that isn't merged yet may be corrected, but none is removed.
inline fn keeps_history(before: Streams, after: Streams) -> Bool {
  regions_stay = after.regions.all_changes(before.regions, (_, was, stream) => {
    stream is some(current) and current.merged >= (was?.merged else 0)
  })

  events_stay = after.events.all_changes(before.events, ((region, sequence), was, event) => {
    was is none or (event is not none and sequence > (before.regions.get(region)?.merged else 0))
  })

  regions_stay and events_stay
}

// An event never becomes what an earlier correction made it, and none of its versions is forgotten.
inline fn keeps_corrections(before: Streams, after: Streams) -> Bool {
  repeats_none = after.events.all_changes(before.events, ((region, sequence), old_row, new_row) => {
    was = old_row else return true
    event = new_row else return true
    version = (region, sequence, event.fingerprint())
    before.versions.get(version) != :correction
      and after.versions.get(version) == :correction
      and after.versions.has((region, sequence, was.fingerprint()))
  })

  repeats_none
    and after.versions.all_changes(
      before.versions,
      (_, was, now) => was is none or now == :correction,
    )
}

// An order or a refund stays as it is, but for its dependencies, or else the change's first notice
// shows it as it was.
inline fn notes_what_it_replaces(before: State, after: State) -> Bool {
  after.streams.events.all_changes(before.streams.events, (key, old_row, new_row) => {
    was = old_row else return true
    not is_lost(was, new_row)
      or shows(after.ledger.notices.get(before.ledger.notices.size()), key, was)
  })
}

// Whether the stream has lost an order or a refund, if it has `now` where it had `was`.
inline fn is_lost(was: Event, now: Event?) -> Bool {
  is_kept = now is some(event) and event.at == was.at and event.body == was.body
  was.body.value is :order(_) | :refund(_) and not is_kept
}

inline fn shows(row: Notice?, key: (Text, Int), was: Event) -> Bool {
  row is some(notice)
    and (notice.event.region, Int(notice.event.sequence)) == key
    and notice.problem is :corrected(shown)
    and shown.was.at == Timestamp.of(was.at)
    and shown.was.body == was.body
    and shown.was.depends_on == was.depends_on
}

inline fn keeps_notices(before: Ledger, after: Ledger) -> Bool {
  after.notices.all_old_rows(before.notices, _ => false)
}

inline fn writes_only(sender: Str, before: Streams, after: Streams) -> Bool {
  after.events.all_changes(before.events, ((region, _), _, _) => region == sender)
}

// An order's or a refund's id is the key of a row that never changes.
inline fn counts_once(before: Ledger, after: Ledger) -> Bool {
  after.orders.all_old_rows(before.orders, _ => false)
    and after.refunds.all_old_rows(before.refunds, _ => false)
}

inline fn totals_add_up(before: Ledger, after: Ledger) -> Bool {
  sales_add_up = after.orders.totals_match(
    before.orders,
    key: order => (order.period, order.currency),
    amount: order => order.amount,
    totals: after.totals,
    totals_before: before.totals,
    total: total => total.sales,
  )
  refunds_add_up = after.refunds.totals_match(
    before.refunds,
    key: counted => (counted.period, counted.currency),
    amount: counted => counted.refund.amount,
    totals: after.totals,
    totals_before: before.totals,
    total: total => total.refunded,
  )
  sales_add_up and refunds_add_up
}

inline fn refunds_have_orders(before: Ledger, after: Ledger) -> Bool {
  after.refunds.all_changes(before.refunds, (_, _, row) => {
    counted = row else return true
    order = after.orders.get(counted.refund.order_id) else return false
    order.period <= counted.period and order.currency == counted.currency
  })
}

inline fn keeps_final_totals(before: Ledger, after: Ledger) -> Bool {
  before.final_before <= after.final_before
    and after.totals.all_changes(
      before.totals,
      ((period, _), _, _) => period >= before.final_before,
    )
}

inline fn keeps_final_entries(before: Ledger, after: Ledger) -> Bool {
  was = before.entries
  now = after.entries
  end = before.final_before
  now.by_period.all_changes(was.by_period, ((period, _), _, _) => period >= end)
    and now.refunds_by_order.all_changes(
      was.refunds_by_order,
      ((_, period, _), _, _) => period >= end,
    )
}

inline fn keeps_final_shares(before: Ledger, after: Ledger) -> Bool {
  end = before.final_before
  after.entries.shares.all_changes(before.entries.shares, ((period, _, _), _, _) => period >= end)
}

inline fn finalizes_only_vouched(before: State, after: State) -> Bool {
  end = after.ledger.final_before
  streams = after.streams.regions.all().values()
  end == before.ledger.final_before
    or streams.all(stream => stream.is_retired or stream.vouched_before >= end)
}
