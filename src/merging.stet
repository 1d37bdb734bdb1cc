// Moves the consistent point on, and feeds the ledger with what it passes.
import tasks
import server/rules
import ./state { State, database }

// Filling one hole can free any number of events, and every other writer waits for a change. So a
// change does this much, which is more than a batch adds, and leaves the rest to `clear_backlog`.
const steps_per_change = 2_000

// A marker's step reads every region, so with thousands of regions a change takes fewer steps.
const region_reads_per_change = 2_000_000

// Takes the regions in turn, each as far as it can go, until all are stuck or the steps run out.
pub fn advance(edit state: State, max_steps: Int = steps_per_change) {
  claim follows(state, old state)
  claim state.ledger.keeps_entries_since((old state).ledger)
  claim if (old state).is_valid() { state.flags_its_backlog() }

  regions = state.streams.regions.all().keys()
  var steps_left = min(max_steps, 1 + region_reads_per_change / max(regions.size, 1))
  var turn = 0, stuck_in_a_row = 0

  // The extra turns let a change reach every region, however many there are.
  for _ in 0..max_steps + regions.size {
    invariant follows(state, old state)
    invariant state.ledger.keeps_entries_since((old state).ledger)
    invariant 0 <= stuck_in_a_row <= regions.size
      and (0 <= turn < regions.size or regions.is_empty())
    invariant stuck_in_a_row == 0 or not state.ledger.is_releasing()

    // None of the last `stuck_in_a_row` regions can merge.
    invariant every i, region in regions {
      turns_ago = if i < turn { turn - i } else { turn - i + regions.size }
      turns_ago > stuck_in_a_row or not state.streams.can_merge(region)
    }

    if stuck_in_a_row == regions.size or steps_left == 0 { break }

    if step(edit state, regions[turn]) {
      steps_left -= 1
      stuck_in_a_row = 0
    } else {
      stuck_in_a_row += 1
      turn = (turn + 1) % regions.size
    }
  }

  state.has_backlog = stuck_in_a_row < regions.size
}

// Runs until the server stops.
pub fn clear_backlog() {
  while not tasks.is_canceled() {
    if database.state().has_backlog {
      database.change(rules.no_caller(), (state, _) => advance(edit state))
    } else {
      _ = tasks.sleep(1s)
    }
  }
}

// Returns false if the region is stuck. Held refunds go first, since the next event could make
// their order's period final.
fn step(edit state: State, region: Str) -> Bool {
  claim if (old state).is_valid() { state.is_valid() }
  claim if (old state).is_valid() { state.has_right_periods_since(old state) }
  claim follows(state, old state)
  claim state.ledger.keeps_entries_since((old state).ledger)
  claim if not result {
    identical(state.streams, (old state).streams)
      and not state.streams.can_merge(region)
      and not state.ledger.is_releasing()
  }

  state.ledger.release_refund() or merge_next(edit state, region)
}

fn merge_next(edit state: State, region: Str) -> Bool {
  proved require not state.ledger.is_releasing()
  claim if (old state).is_valid() { state.is_valid() }
  claim if (old state).is_valid() { state.has_right_periods_since(old state) }
  claim follows(state, old state)
  claim state.ledger.keeps_entries_since((old state).ledger)
  claim if not result {
    identical(state, old state) and not state.streams.can_merge(region)
  }

  (source, event) = state.streams.merge_next(region) else return false
  prove event.body.value is :marker | :retirement or every time: Moment {
    if state.streams.have_reached(time) { (old state).streams.have_reached(time) }
  }

  match event.body.value {
    :order(order) => state.ledger.add_order(source, event.at, order)
    :refund(refund) => state.ledger.add_refund(source, event.at, refund)
    :marker | :retirement => state.ledger.finalize(state.streams.all_vouched_before())
  }

  true
}

// What any number of steps leave true, which `State.rules` is proved from.
spec fn follows(state: State, earlier: State) -> Bool {
  end = state.ledger.final_before
  state.streams.follows(earlier.streams)
    and state.ledger.follows(earlier.ledger)
    and (end == earlier.ledger.final_before or state.streams.all_vouch_before(end))
    and (state.streams.is_valid() or not earlier.streams.is_valid())
    and (not earlier.is_valid() or (state.is_valid() and state.has_right_periods_since(earlier)))
}
