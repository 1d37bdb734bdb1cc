// The stored data, and the rules that every change to it has to follow.
import server/saved_state { Tx }
import server/store
import ./streams { Streams }

pub type State { pub streams: Streams = Streams() }
pub State is store.Tables

pub const database = saved_state.Database<State>.new()

pub State is saved_state.Stored {
  fn rules(before: State, after: State, edit tx: Tx) {
    State { streams } = after

    regions_stay =
      streams.regions.all_changes(before.streams.regions, (_, _, stream) => stream is not none)
    tx.guard_rule("no region is forgotten", regions_stay)

    events_stay = streams.events.all_old_rows(before.streams.events, _ => false)
    tx.guard_rule("a stored event never changes", events_stay)

    only_own_events =
      streams.events.all_changes(before.streams.events, ((region, _), _, _) => region == tx.user_id)
    tx.guard_rule("a region writes only its own events", only_own_events)
  }
}
