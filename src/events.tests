import ./samples { marker, needing, order, refund, retirement }

// If this fails, the server has forgotten the corrections in its saved data.
test "an event's fingerprint is the one that earlier builds saved" {
  cases = [
    (order("01:10", "a", 5), `{"type":"order","order_id":"a","amount":5,"currency":"EUR"} []`),
    (
      refund("01:10", "r", "a", 5),
      `{"type":"refund","refund_id":"r","order_id":"a","amount":5} []`,
    ),
    (needing("us", 1, marker("01:10")), `{"type":"marker"} [{"region":"us","sequence":1}]`),
    (retirement("01:10"), `{"type":"retirement"} []`),
  ]
  for (event, text) in cases {
    expect event.fingerprint() == sha256.sha256("1796087400000000 {text}")
  }
}

test "events have the same fingerprint only if they're the same" (one: Event, other: Event) {
  for compared in [other, Event { ..one, at: one.at + 1us }, Event { ..one, body: other.body }] {
    expect (one.fingerprint() == compared.fingerprint()) == (one == compared)
  }
}
