// A refund that's posted for the wrong order, and then again for the right one.
import tasks
import server/scenarios { Reply }
import ./events { Event }
import ./samples { marker, order, refund }
import ./scenes {
  client, final, get_held_refunds, get_notices, get_status, line, lines_of, post, provisional,
  range, with_server,
}

with scenarios

fn refund_of(order_id: Str) -> Event { refund("09:20", "R", order_id, 1_200) }

fn first_hour() -> Reply { final("09:00", "10:00") }

test "a copy that names a counted order replaces the held one, and is never replaced itself" {
  with_server(() => {
    sale = order("09:10", "A", 5_000)
    _ = post("eu", 1, [sale, refund_of("a"), refund_of("A"), marker("10:00")])
    expect get_held_refunds().json_at("refunds") == "[]"
    expect get_notices().json_at("notices")
      == `[{"id":"R","event":{"region":"eu","sequence":3},`
        + `"problem":{"type":"replaced","held_copy":{"region":"eu","sequence":2}}}]`

    _ = post("us", 1, [refund_of("a"), order("09:30", "a", 300), marker("10:00")])
    expect lines_of(first_hour())
      == [line("EUR", orders: 2, sales: 5_300, refunds: 1, refunded: 1_200)]

    entries = client("operations").get("/entries/final?{range("09:00", "10:00")}")
    expect entries.text_at("entries.2.refund_id") == "R"
      and entries.text_at("entries.2.order_id") == "A"
    expect entries.json_at("entries.2.event") == `{"region":"eu","sequence":3}`
    expect get_status().int_at("duplicates_removed") == 2 and get_status().int_at("notices") == 2
    expect get_notices().json_at("notices.0")
      == `{"id":"R","event":{"region":"us","sequence":1},`
        + `"problem":{"type":"conflict","first_copy":{"region":"eu","sequence":3}}}`
  })
}

test "a copy that comes before its order is dropped, and a late one counts in the first open hour" {
  with_server(() => {
    sale = order("09:10", "A", 5_000)
    _ = post("eu", 1, [refund_of("a"), refund_of("A"), sale, marker("10:00")])
    _ = post("us", 1, [marker("10:00")])
    expect get_held_refunds().text_at("refunds.0.order_id") == "a"
    expect first_hour().int_at("totals.0.net") == 5_000

    _ = post("us", 2, [refund_of("A")])
    expect first_hour().int_at("totals.0.net") == 5_000
    expect get_held_refunds().json_at("refunds") == "[]"
    expect lines_of(provisional("10:00", "11:00"))
      == [line("EUR", orders: 0, sales: 0, refunds: 1, refunded: 1_200)]
    expect get_notices().json_at("notices")
      == `[{"id":"R","event":{"region":"us","sequence":2},`
        + `"problem":{"type":"moved","period":"2026-12-01T10:00:00Z"}},`
        + `{"id":"R","event":{"region":"us","sequence":2},`
        + `"problem":{"type":"replaced","held_copy":{"region":"eu","sequence":1}}},`
        + `{"id":"R","event":{"region":"eu","sequence":2},`
        + `"problem":{"type":"conflict","first_copy":{"region":"eu","sequence":1}}}]`
  })
}

test "whatever fails as the right copy races with the mistyped order, the refund counts once" {
  set_time_limit(5m)
  with_server(() => {
    _ = post("eu", 1, [order("09:10", "A", 5_000), refund_of("a")])
    batches = [
      ("eu", 3, [refund_of("A"), marker("10:00")]),
      ("us", 1, [order("09:30", "a", 300), marker("10:00")]),
    ]
    _ = simulate(() => tasks.map_index(2, i => post(batches[i].0, batches[i].1, batches[i].2)))

    for (region, first, events) in batches { expect post(region, first, events).status() == 200 }
    expect lines_of(first_hour())
      == [line("EUR", orders: 2, sales: 5_300, refunds: 1, refunded: 1_200)]
    expect get_status().int_at("duplicates_removed") == 1 and get_status().int_at("notices") == 1
  })
}
