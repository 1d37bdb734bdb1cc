// The notices that corrections leave.
import tasks
import server/scenarios { kill, power_loss, start }
import ./samples { dated, empty_marker, marker, needing, order, refund, retirement }
import ./scenes {
  client, correct, final, get_finality, get_notices, get_status, get_stream, line, lines_of,
  notice_ids, post, refusal, token_list, with_server,
}

with scenarios

test "a correction leaves a notice when it changes an order or a refund, and only then" {
  with_server(() => {
    first_order = order("09:10", "A-1", 5_000)
    _ = post("us", 1, [marker("10:00")])
    _ = post("eu", 1, [
      needing("us", 9, first_order),
      order("09:20", "A-2", 700),
      refund("09:30", "R-1", "A-2", 200),
      marker("09:45"),
    ])

    // A new dependency, another offset and a replaced marker leave none.
    with_offset = `{"type":"order","at":"2026-12-01T10:20:00+01:00","order_id":"A-2",`
      + `"amount":700,"currency":"EUR"}`
    expect correct("eu", 1, needing("us", 8, first_order)).int_at("merged") == 0
    expect client("eu").put("/regions/eu/events/2", with_offset).int_at("merged") == 0
    expect correct("eu", 4, marker("10:00")).int_at("merged") == 0
    expect notice_ids().is_empty()

    // A new amount leaves one at once, however often it's sent.
    for _ in 0..2 {
      expect correct("eu", 2, order("09:20", "A-2", 900)).int_at("merged") == 0
    }

    expect get_notices().json_at("notices")
      == `[{"id":"A-2","event":{"region":"eu","sequence":2},"problem":{"type":"corrected",`
        + `"was":{"type":"order","at":"2026-12-01T09:20:00Z","depends_on":[],`
        + `"order_id":"A-2","amount":700,"currency":"EUR"},`
        + `"now":{"type":"order","at":"2026-12-01T09:20:00Z","depends_on":[],`
        + `"order_id":"A-2","amount":900,"currency":"EUR"}}}]`

    // A notice has the id that was replaced. A refusal leaves none.
    expect correct("eu", 3, refund("09:30", "R-2", "A-2", 200)).status() == 200
    before_1970 = dated(Moment.epoch() - 1h, refund("09:30", "R-3", "A-2", 200))
    expect correct("eu", 3, before_1970).status() == 422
    expect notice_ids() == ["R-1", "A-2"]
    expect get_notices().text_at("notices.0.problem.was.refund_id") == "R-1"
    expect get_notices().text_at("notices.0.problem.now.refund_id") == "R-2"

    // An order that becomes a marker is in no total, but its notice shows it.
    expect correct("eu", 1, marker("09:00")).int_at("merged") == 4
    expect lines_of(final("09:00", "10:00"))
      == [line("EUR", orders: 1, sales: 900, refunds: 1, refunded: 200)]
    expect get_status().int_at("notices") == 3
    expect get_notices().json_at("notices.0.problem")
      == `{"type":"corrected","was":{"type":"order","at":"2026-12-01T09:10:00Z",`
        + `"depends_on":[{"region":"us","sequence":8}],`
        + `"order_id":"A-1","amount":5000,"currency":"EUR"},`
        + `"now":{"type":"marker","at":"2026-12-01T09:00:00Z","depends_on":[]}}`

    shown = get_notices()
    too_late = correct("eu", 2, order("09:20", "A-2", 1))
    expect refusal(too_late) == "409 already_merged"
    kill()
    start([])
    expect get_notices().body == shown.body
    expect notice_ids() == ["A-1", "R-1", "A-2"]
  })
}

test "a correction's notice is older than those of the merging that follows, and isn't in its reply" {
  with_server(() => {
    _ = post("us", 1, [marker("02:00")])
    _ = post("eu", 1, [marker("02:00"), needing("us", 9, order("01:10", "late", 500))])
    report = final("01:00", "02:00")

    reply = correct("eu", 2, order("01:10", "late", 700))
    expect reply.body == get_stream("eu").body
    expect get_notices().text_at("notices.0.problem.type") == "moved"
    expect get_notices().text_at("notices.1.problem.type") == "corrected"
    expect final("01:00", "02:00").body == report.body
  })
}

test "whatever fails as a correction races with merging, an order is either counted or in a notice" {
  set_time_limit(5m)
  with_server(() => {
    _ = post("eu", 1, [needing("us", 1, order("01:10", "a", 500)), marker("02:00")])
    replies = simulate(() => tasks.map_index(2, i => {
      if i == 0 { correct("eu", 1, marker("01:00")) } else { post("us", 1, [marker("02:00")]) }
    }))

    power_loss()
    start([])
    expect post("us", 1, [marker("02:00")]).status() == 200
    is_counted = final("01:00", "02:00").int_at("totals.size") == 1
    expect notice_ids() == if is_counted { [] } else { ["a"] }
    if replies[0].end is :status(200) { expect not is_counted }
    if replies[0].end is :status(409) { expect is_counted }
  })
}

test "an order under a number that's far too high counts once, after README.md's steps" {
  with_server(() => {
    stray = 1_000_000_000
    _ = post("us", 1, [marker("03:00")])
    _ = post("eu", stray, [order("01:10", "a", 500)])

    _ = post("eu", 1, [order("01:10", "a", 500)])
    expect correct("eu", stray, empty_marker()).status() == 200
    expect post("eu", 2, [marker("02:00")]).text_at("stream.held_up_by.type") == "hole"
    expect final("01:00", "02:00").int_at("totals.0.sales") == 500
    expect notice_ids() == ["a"]

    _ = post("eu", 3, [retirement("02:00")])
    expect final("02:00", "03:00").status() == 200
  })
}

test "corrections break a circle of three regions, and a marker's leave no notice" {
  with_server(() => {
    start(["REGION_TOKENS={token_list(["asia", "eu", "us"])}"])
    circle = [("asia", "eu"), ("eu", "us"), ("us", "asia")]
    for (region, awaited) in circle { _ = post(region, 1, [needing(awaited, 1, marker("10:00"))]) }
    for (region, awaited) in circle {
      stream = get_stream(region)
      expect stream.text_at("held_up_by.type") == "circular_dependency"
      expect stream.text_at("held_up_by.depends_on.region") == awaited
      expect stream.int_at("held_up_by.depends_on.sequence") == 1
    }

    expect correct("us", 1, needing("eu", 1, marker("10:00"))).status() == 200
    expect get_stream("asia").text_at("held_up_by.type") == "dependency"
    expect correct("us", 1, needing("asia", 1, marker("10:00"))).status() == 200
    expect refusal(correct("us", 1, needing("eu", 1, marker("10:00")))) == "409 superseded"

    expect correct("us", 1, marker("10:00")).status() == 200
    expect get_finality().text_at("final_before") == "2026-12-01T10:00:00Z"
    expect notice_ids().is_empty()
  })
}
