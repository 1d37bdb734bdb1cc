// Sends each request again at every later point of a generated history.
import ./events { Event }
import ./merging
import ./samples { at, marker, needing, order, refund, retirement }
import ./state { State }

// Some of these differ only in their time, their dependencies or their type.
fn versions() -> List<Event> {
  [
    order("01:10", "a", 5),
    order("01:10", "a", 6),
    order("01:11", "a", 5),
    needing("us", 1, order("01:10", "a", 5)),
    refund("01:10", "a", "a", 5),
    marker("01:10"),
    retirement("01:10"),
  ]
}

type Version = Int where 0 <= it <= 6
type Number = Int where 2 <= it <= 3

// It's a post if the number is new, and otherwise a correction.
data Sending { is_from_eu: Bool, sequence: Number, version: Version }
type Sendings = List<Sending> where it.size <= 30

data Request { is_post: Bool, key: (Text, Int), event: Event }

fn Request.is_accepted_by(self, edit state: State) -> Bool {
  (region, sequence) = @key
  {
    if @is_post {
      _ = state.streams.receive(region, sequence, @event, at("09:00"))
    } else {
      state.correct(region, sequence, @event, at("09:00"))
    }
  } catch _ {
    return false
  }

  true
}

// A post is accepted again, and so is a correction that still stands. Neither changes anything.
fn retry_all(edit state: State, requests: [Request]) {
  events = state.streams.events.all().to_map()
  notice_count = state.ledger.notices.size()
  for request in requests {
    expect request.is_accepted_by(edit state)
      == (request.is_post or request.event == events[request.key])
    expect state.streams.events.all().to_map() == events
    expect state.ledger.notices.size() == notice_count
  }
}

test "no retry undoes a later correction, and any other correction takes effect" (
  sendings: Sendings,
) {
  var state = State {}, sent = List<Request>()
  for region in ["asia", "eu", "us"] { state.streams.add_region(region) }
  for sending in sendings {
    key: (Text, Int) = (if sending.is_from_eu { "eu" } else { "asia" }, sending.sequence)
    stored = state.streams.events.get(key)
    request = Request { is_post: stored is none, key, event: versions()[sending.version] }
    if sent.has(request) { continue }

    expect request.is_accepted_by(edit state) and state.streams.events.get(key) == request.event
    if stored != request.event { sent.push(request) }
    retry_all(edit state, sent)
  }

  for region in state.streams.region_names() {
    _ = state.streams.receive(region, 1, marker("01:00"), at("09:00"))
  }

  merging.advance(edit state)
  retry_all(edit state, sent)
}
