// The stored data, and the rules that every change to it has to follow.
import server/saved_state { Tx }
import server/store
import ./streams { Streams }

pub type State { pub streams: Streams = Streams() }
pub State is store.Tables

pub const database = saved_state.Database<State>.new()

pub State is saved_state.Stored {
  fn rules(before: State, after: State, edit tx: Tx) {
    State { streams } = after

    regions_stay =
      streams.regions.all_changes(before.streams.regions, (_, _, stream) => stream is not none)
    tx.guard_rule("no region is forgotten", regions_stay)
  }
}
