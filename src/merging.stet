// Moves the consistent point on, and feeds the ledger with what it passes.
import tasks
import server/rules
import ./state { State, database }

// Filling one hole can free any number of events, and every other writer waits for a change. So a
// change takes at most this many steps, and leaves the rest to `clear_backlog`.
const steps_per_change = 2_000

// A marker's step reads every region, so with over 1,000 regions a change takes fewer steps. With
// over 2,000, that's fewer than a batch may need.
const region_reads_per_change = 2_000_000

// What one change may still do. Each turn tries a region, and is a step if it merges an event or
// releases a refund. Finding a region stuck has a cost too, so both are limited.
type Budget { turns: Int, steps: Int }

fn Budget.new(max_steps: Int, region_count: Int) -> Budget {
  Budget {
    turns: max_steps + region_count,  // enough to pass every stuck region, however many there are
    steps: min(max_steps, 1 + region_reads_per_change / max(region_count, 1)),
  }
}

fn Budget.is_spent(self) -> Bool { @turns <= 0 or @steps <= 0 }

fn Budget.spend_turn(edit self, was_step: Bool) {
  @turns -= 1
  if was_step { @steps -= 1 }
}

// Takes the regions in turn, each as far as it can go, until all are stuck or the budget is spent.
pub fn advance(edit state: State, max_steps: Int = steps_per_change) {
  claim follows(state, old state)
  claim state.ledger.keeps_entries_since((old state).ledger)
  claim if (old state).is_valid() { state.flags_its_backlog() }

  regions = state.streams.regions.all().keys()
  var budget = Budget(max_steps, regions.size)
  var current = 0, stuck_in_a_row = 0
  while stuck_in_a_row < regions.size and not budget.is_spent() {
    invariant follows(state, old state)
    invariant state.ledger.keeps_entries_since((old state).ledger)
    invariant 0 <= stuck_in_a_row <= regions.size
      and (0 <= current < regions.size or regions.is_empty())
    invariant stuck_in_a_row == 0 or not state.ledger.is_releasing()

    // None of the last `stuck_in_a_row` regions can merge.
    invariant every i, region in regions {
      turns_ago = if i < current { current - i } else { current - i + regions.size }
      turns_ago > stuck_in_a_row or not state.streams.can_merge(region)
    }

    was_step = step(edit state, regions[current])
    budget.spend_turn(was_step)
    if was_step {
      stuck_in_a_row = 0
    } else {
      stuck_in_a_row += 1
      current = (current + 1) % regions.size
    }
  }

  state.has_backlog = stuck_in_a_row < regions.size
}

// Runs until the server stops.
pub fn clear_backlog() {
  while not tasks.is_canceled() {
    if database.state().has_backlog {
      database.change(rules.no_caller(), (state, _) => advance(edit state))
    } else {
      _ = tasks.sleep(1s)
    }
  }
}

// Returns false if the region is stuck. Held refunds go first, since the next event could make
// their order's period final.
fn step(edit state: State, region: Str) -> Bool {
  claim if (old state).is_valid() { state.is_valid() }
  claim if (old state).is_valid() { state.has_right_periods_since(old state) }
  claim follows(state, old state)
  claim state.ledger.keeps_entries_since((old state).ledger)
  claim if not result {
    identical(state.streams, (old state).streams)
      and not state.streams.can_merge(region)
      and not state.ledger.is_releasing()
  }

  state.ledger.release_refund() or merge_next(edit state, region)
}

fn merge_next(edit state: State, region: Str) -> Bool {
  proved require not state.ledger.is_releasing()
  claim if (old state).is_valid() { state.is_valid() }
  claim if (old state).is_valid() { state.has_right_periods_since(old state) }
  claim follows(state, old state)
  claim state.ledger.keeps_entries_since((old state).ledger)
  claim if not result {
    identical(state, old state) and not state.streams.can_merge(region)
  }

  (source, event) = state.streams.merge_next(region) else return false
  prove event.body.value is :marker | :retirement or every time: Moment {
    if state.streams.have_reached(time) { (old state).streams.have_reached(time) }
  }

  match event.body.value {
    :order(order) => state.ledger.add_order(source, event.at, order)
    :refund(refund) => state.ledger.add_refund(source, event.at, refund)
    :marker | :retirement => state.ledger.finalize(state.streams.all_vouched_before())
  }

  true
}

// What any number of steps leave true, which `State.rules` is proved from.
spec fn follows(state: State, earlier: State) -> Bool {
  end = state.ledger.final_before
  state.streams.follows(earlier.streams)
    and state.ledger.follows(earlier.ledger)
    and (end == earlier.ledger.final_before or state.streams.all_vouch_before(end))
    and (state.streams.is_valid() or not earlier.streams.is_valid())
    and (not earlier.is_valid() or (state.is_valid() and state.has_right_periods_since(earlier)))
}
