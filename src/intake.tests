import json
import server/scenarios { Reply, power_loss, start }
import ./events { Event, Reference }
import ./samples { dated, marker, needing, order }
import ./scenes {
  client, correct, get_stream, post, post_numbered, refusal, stored_and_repeated, with_server,
}

with scenarios

const an_order = `{"sequence":1,"type":"order","at":"2026-12-01T02:10:00+01:00","order_id":"a",`
  + `"amount":500,"currency":"EUR","depends_on":[{"region":"us","sequence":7}]}`

fn post_json(sender: Str, event: Str) -> Reply {
  client(sender).post("/regions/eu/events", `{"events":[` + event + "]}")
}

test "an event outlasts a power loss, and its number can't be given to another" {
  with_server(() => {
    expect post_json("eu", an_order).int_at("stored") == 1
    power_loss()
    start([])
    expect post("eu", 1, [needing("us", 7, order("01:10", "a", 500))]).int_at("repeated") == 1

    refused = post_json("eu", an_order.replace("500", "501"))
    expect refusal(refused) == "409 sequence_reused"
  })
}

test "a region is told which numbers are missing" {
  with_server(() => {
    expect post("eu", 6, [marker("01:00")]).json_at("stream.holes") == `[{"first":1,"last":5}]`
    _ = post("eu", 2, [marker("01:00"), marker("01:00")])
    stream = get_stream("eu")
    expect stream.json_at("holes") == `[{"first":1,"last":1},{"first":4,"last":5}]`
    expect stream.int_at("missing") == 3
    expect get_stream("us").json_at("holes") == "[]"
  })
}

test "only a region itself can use its stream" {
  with_server(() => {
    for name in ["us", "operations", "finance"] {
      expect post_json(name, an_order).status() == 403
      expect client(name).get("/regions/eu").status() == 403
    }

    expect post("finance", 1, [marker("01:00")]).status() == 403
  })
}

test "a malformed event is refused" {
  with_server(() => {
    slips = [
      ("500", "-1"),
      ("500", "5.5"),
      ("EUR", "eur"),
      (`"a"`, `""`),
      (":1,", ":0,"),
      (`"order"`, `"marker"`),
      ("depends_on", "depend_on"),
    ]
    for (right, wrong) in slips {
      expect post_json("eu", an_order.replace(right, wrong)).status() == 400
    }

    expect post_json("eu", an_order.replace("2026", "0001")).text_at("error") == "time_before_1970"
  })
}

test "a batch may be empty or repeat itself, but can't give one number to two events" {
  with_server(() => {
    expect stored_and_repeated(post("eu", 1, [])) == (0, 0)

    sale = order("09:10", "A", 5)
    expect stored_and_repeated(post_numbered("eu", [(1, sale), (1, sale)])) == (1, 1)
    expect refusal(post_numbered("eu", [(2, sale), (2, order("09:10", "A", 6))]))
      == "409 sequence_reused"
    expect get_stream("eu").int_at("highest") == 1
  })
}

test "a batch has at most 1,000 events, and an event at most 100 dependencies" {
  with_server(() => {
    _ = post("eu", 1, [order("09:10", "A", 5)])
    expect post("eu", 2, List.filled(1_001, marker("09:10"))).status() == 400

    // An Event can't hold this many.
    needs = List.filled_by(101, i => Reference { region: "us", sequence: i + 1 })
    start_of_marker = `{"sequence":2,"type":"marker","at":"2026-12-01T09:10:00Z","depends_on":`
    expect post_json("eu", start_of_marker + json.encode(needs) + "}").status() == 400
    expect get_stream("eu").int_at("highest") == 1
  })
}

// It's dated this far ahead of the server's clock.
fn marker_in(lead: Duration) -> Event { dated(Clock.now().round_down(1m) + lead, marker("00:00")) }

test "one impossible event refuses its whole batch" {
  with_server(() => {
    cases = [
      (marker_in(6m), "time_in_future"),
      (needing("mars", 1, marker("01:00")), "depends_on_unknown_region"),
      (needing("eu", 2, marker("01:00")), "depends_on_later_event"),
    ]
    for (event, code) in cases {
      refused = post("eu", 1, [order("01:10", "a", 500), event])
      expect refused.status() == 422 and refused.text_at("error") == code
    }

    expect post("eu", 1, [marker_in(5m), needing("eu", 1, marker_in(5m))]).int_at("stored") == 2
  })
}

test "a region can correct an event until it's merged" {
  with_server(() => {
    _ = post("eu", 1, [needing("us", 1, marker("01:00"))])
    stuck = post("us", 1, [needing("eu", 1, marker("01:00"))])
    expect stuck.text_at("stream.held_up_by.type") == "circular_dependency"

    expect client("us").put("/regions/eu/events/1", json.encode(marker("01:00"))).status() == 403
    expect correct("eu", 2, marker("01:00")).status() == 404
    expect correct("eu", 1, marker_in(14h)).status() == 422

    // The second time is a retry, which comes after the event was merged.
    for _ in 0..2 {
      expect correct("eu", 1, marker("01:00")).int_at("merged") == 1
    }

    expect get_stream("us").int_at("merged") == 1
    expect correct("eu", 1, marker("02:00")).text_at("error") == "already_merged"
  })
}
