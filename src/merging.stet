// Moves the consistent point on.
import ./state { State }

pub fn advance(edit state: State) {
  while state.streams.merge_next() is not none {}
}
