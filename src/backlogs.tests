// A change that's too large is refused, and so is each later one that tries the same merging. So
// what a step of merging writes mustn't grow with the regions or with what's stored already.
import random { Rng }
import system { FakeDisk, FakeEnv }
import server/rules
import server/saved_state
import server/saved_state_disk
import server/store
import ./events { Event }
import ./ledger { Ledger }
import ./merging
import ./samples { at, marker, order, refund }
import ./state { State }
import ./streams { Streams }

with Env = FakeEnv.new(), Fs, Disk, FileInfo, FileControl = FakeDisk.new()

// This has none of the state's rules, so that one caller can fill every stream.
type Saved { streams: Streams = Streams(), ledger: Ledger = Ledger() }
Saved is store.Tables

Saved is saved_state.Stored {
  fn rules(_before: Saved, _after: Saved, edit _tx: saved_state.Tx) {}
}

const database = saved_state.Database<Saved>.new()

// Returns whether a backlog is left.
fn Saved.merge_some(edit self, max_steps: Int) -> Bool {
  var state = State { streams: copy @streams, ledger: copy @ledger }
  merging.advance(edit state, max_steps)
  self = Saved { streams: state.streams, ledger: state.ledger }
  state.has_backlog
}

// The server's changes may write 64 MiB in 2,000 steps, which is four times as much for each.
const bytes_per_step = 8_000

type RegionCount = Int where 1 <= it <= 120
type Steps = Int where 1 <= it <= 4

// Ids and names are as long as they may be. Ids are often shared, so that events replay and refund
// each other.
fn any_event(edit rng: Rng) -> Event {
  clock = "0{rng.below(2)}:00"
  order_id = "{rng.below(200)}".pad_end(200, 'x')
  match rng.below(8) {
    0 => marker(clock)
    1..=2 => refund(clock, "{rng.below(50)}".pad_end(200, 'x'), order_id, 1)
    else => order(clock, order_id, 1)
  }
}

test "any backlog clears in changes whose size goes by their steps alone" (
  count: RegionCount,
  max_steps: Steps,
  seed: u64,
) {
  set_time_limit(120s)
  var rng = random.new(seed)
  regions = List.filled_by(count, number => "{number}".pad_end(255, 'x'))
  options = saved_state.Options { max_change_bytes: max_steps * bytes_per_step }
  with saved_state.Store = saved_state_disk.open_in(database, "data", options) {
    for region in regions {
      sent = List.filled_by(4, _ => any_event(edit rng))
      database.change(rules.no_caller(), (saved, _) => {
        edit streams = saved.streams
        streams.add_region(region)
        for index, event in sent { _ = streams.receive(region, index + 1, event, at("09:00")) }
      })
    }

    while database.change(rules.no_caller(), (saved, _) => saved.merge_some(max_steps)) {}
    for region in regions { expect database.state().streams.stream(region).merged == 4 }
  }
}
