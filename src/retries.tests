// No retry of a post or of a correction undoes a later correction.
import tasks
import server/scenarios { kill, power_loss, start }
import ./events { Event }
import ./merging
import ./samples { at, marker, needing, order, refund, retirement }
import ./scenes {
  client, correct, final, notice_ids, post, provisional, refusal, stored_and_repeated, with_server,
}
import ./state { State }

with scenarios

// ## On the server

fn a1(amount: Int) -> Event { order("09:10", "A-1", amount) }

fn a2(amount: Int) -> Event { order("10:10", "A-2", amount) }

test "a delayed retry of a correction or of a post undoes no later correction" {
  with_server(() => {
    _ = post("eu", 2, [a1(5)])
    for amount in [6, 7, 7] { expect correct("eu", 2, a1(amount)).status() == 200 }
    expect refusal(correct("eu", 2, a1(6))) == "409 superseded"
    kill()
    start([])
    expect refusal(correct("eu", 2, a1(6))) == "409 superseded"
    expect notice_ids().size == 2

    // Going back to what was posted repeats no correction.
    _ = post("eu", 4, [a2(10)])
    for amount in [20, 10] { expect correct("eu", 4, a2(amount)).status() == 200 }
    expect notice_ids().size == 4
    expect refusal(correct("eu", 4, a2(20))) == "409 superseded"

    expect stored_and_repeated(post("eu", 2, [a1(5), marker("10:00")])) == (1, 1)
    expect stored_and_repeated(post("eu", 2, [a1(6)])) == (0, 1)
    expect refusal(post("eu", 2, [a1(8)])) == "409 sequence_reused"

    _ = post("eu", 1, [marker("09:00")])
    _ = post("us", 1, [marker("10:00")])
    report = final("09:00", "10:00")
    expect report.int_at("totals.0.orders") == 1 and report.int_at("totals.0.sales") == 7
    expect stored_and_repeated(post("eu", 2, [a1(5)])) == (0, 1)
    expect refusal(correct("eu", 2, a1(6))) == "409 already_merged"
    expect notice_ids().size == 4
  })
}

test "a retry is known by what it says, and not by how it's written" {
  with_server(() => {
    _ = post("eu", 2, [a1(5)])
    for amount in [6, 7] { _ = correct("eu", 2, a1(amount)) }
    rewritten = `{"amount":6,"currency":"EUR","order_id":"A\u002d1","depends_on":[],`
      + `"at":"2026-12-01T10:10:00.000+01:00","type":"order"}`
    expect refusal(client("eu").put("/regions/eu/events/2", rewritten)) == "409 superseded"

    // README.md gives this way to go back to it.
    _ = post("us", 1, [marker("09:00")])
    expect correct("eu", 2, needing("us", 1, a1(6))).status() == 200
  })
}

test "whatever fails as retries race with a new correction, the new one stands" {
  set_time_limit(5m)
  with_server(() => {
    _ = post("eu", 2, [a1(5)])
    _ = correct("eu", 2, a1(6))
    replies = simulate(() => tasks.map_index(3, i => {
      if i == 2 { post("eu", 2, [a1(5)]) } else { correct("eu", 2, a1(7 - i)) }
    }))

    power_loss()
    start([])
    if replies[0].end is not :status(200) { expect correct("eu", 2, a1(7)).status() == 200 }
    expect replies[2].end is not :status(409)
    expect refusal(correct("eu", 2, a1(6))) == "409 superseded"
    for region in ["eu", "us"] { _ = post(region, 1, [marker("09:00")]) }
    expect provisional("09:00", "10:00").int_at("totals.0.sales") == 7
    expect notice_ids().size == 2
  })
}

// ## Each request again, at every later point of a generated history

// Some of these differ only in their time, their dependencies or their type.
fn versions() -> List<Event> {
  [
    order("01:10", "a", 5),
    order("01:10", "a", 6),
    order("01:11", "a", 5),
    needing("us", 1, order("01:10", "a", 5)),
    refund("01:10", "a", "a", 5),
    marker("01:10"),
    retirement("01:10"),
  ]
}

type Version = Int where 0 <= it <= 6
type Number = Int where 2 <= it <= 3

// It's a post if the number is new, and otherwise a correction.
data Sending { is_from_eu: Bool, sequence: Number, version: Version }
type Sendings = List<Sending> where it.size <= 30

data Request { is_post: Bool, key: (Text, Int), event: Event }

fn Request.is_accepted_by(self, edit state: State) -> Bool {
  (region, sequence) = @key
  {
    if @is_post {
      _ = state.streams.receive(region, sequence, @event, at("09:00"))
    } else {
      state.correct(region, sequence, @event, at("09:00"))
    }
  } catch _ {
    return false
  }

  true
}

// A post is accepted again, and so is a correction that still stands. Neither changes anything.
fn retry_all(edit state: State, requests: [Request]) {
  events = state.streams.events.all().to_map()
  notice_count = state.ledger.notices.size()
  for request in requests {
    expect request.is_accepted_by(edit state)
      == (request.is_post or request.event == events[request.key])
    expect state.streams.events.all().to_map() == events
    expect state.ledger.notices.size() == notice_count
  }
}

test "no retry undoes a later correction, and any other correction takes effect" (
  sendings: Sendings,
) {
  var state = State {}, sent = List<Request>()
  for region in ["asia", "eu", "us"] { state.streams.add_region(region) }
  for sending in sendings {
    key: (Text, Int) = (if sending.is_from_eu { "eu" } else { "asia" }, sending.sequence)
    stored = state.streams.events.get(key)
    request = Request { is_post: stored is none, key, event: versions()[sending.version] }
    if sent.has(request) { continue }

    expect request.is_accepted_by(edit state) and state.streams.events.get(key) == request.event
    if stored != request.event { sent.push(request) }
    retry_all(edit state, sent)
  }

  for region in state.streams.region_names() {
    _ = state.streams.receive(region, 1, marker("01:00"), at("09:00"))
  }

  merging.advance(edit state)
  retry_all(edit state, sent)
}
