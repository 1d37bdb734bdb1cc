import json
import server/scenarios
import ./samples { marker, needing, order, refund }
import ./scenes {
  client, get_held_refunds, get_notices, get_status, get_stream, line, lines_of, notice_ids, post,
  provisional, with_server,
}

with scenarios

test "the status shows the consistent point, and what holds up each region" {
  with_server(() => {
    _ = post("eu", 1, [marker("01:00")])
    _ = post("eu", 4, [marker("02:00")])
    _ = post("us", 1, [needing("eu", 3, order("01:10", "a", 500)), marker("02:00")])

    reply = get_status()
    expect reply.json_at("regions.0")
      == `{"region":"eu","highest":4,"merged":1,"waiting":1,"missing":2,`
        + `"holes":[{"first":2,"last":3}],"vouched_before":"2026-12-01T01:00:00Z",`
        + `"is_retired":false,"held_up_by":{"type":"hole","first":2,"last":3}}`
    expect reply.json_at("regions.1.held_up_by")
      == `{"type":"dependency","sequence":1,"depends_on":{"region":"eu","sequence":3}}`
  })
}

test "operations are told of a late order and of a replay that differs, newest first" {
  with_server(() => {
    _ = post("eu", 1, [order("01:10", "a", 500), marker("02:00")])
    _ = post("us", 1, [order("01:10", "a", 500), order("01:10", "a", 700), marker("02:00")])
    _ = post("us", 4, [order("01:20", "late", 30)])

    newest = get_notices("limit=1")
    expect newest.text_at("notices.0.id") == "late"
    expect newest.json_at("notices.0.problem") == `{"type":"moved","period":"2026-12-01T02:00:00Z"}`
    expect get_notices("cursor={newest.text_at("next")}").json_at("notices")
      == `[{"id":"a","event":{"region":"us","sequence":2},`
        + `"problem":{"type":"conflict","first_copy":{"region":"eu","sequence":1}}}]`
  })
}

test "operations see a refund for as long as it's held" {
  with_server(() => {
    _ = post("eu", 1, [refund("01:20", "r", "a", 200), refund("01:20", "r", "b", 200)])
    expect get_held_refunds().text_at("refunds.0.order_id") == "a"
    expect get_notices().text_at("notices.0.problem.type") == "conflict"
    expect get_status().int_at("held_refunds") == 1

    _ = post("us", 1, [order("01:10", "a", 500)])
    expect get_held_refunds().json_at("refunds") == "[]"
  })
}

test "nobody else sees the notices or the held refunds" {
  with_server(() => {
    expect client(each("finance", "eu")).get(each("/notices", "/held-refunds")).status() == 403
  })
}

test "held refunds go by their ids, in pages and when their order releases them" {
  with_server(() => {
    sent = [("R-2", 20), ("R-10", 100), ("R-1", 3)]
    _ = post("eu", 1, sent.map(((id, amount)) => refund("09:20", id, "A", amount)))
    first = get_held_refunds("limit=2")
    expect first.int_at("refunds.size") == 2
    expect first.text_at("refunds.0.refund_id") == "R-1"
    expect first.text_at("refunds.1.refund_id") == "R-10"
    expect get_held_refunds("limit=2&cursor={first.text_at("next")}").body
      == `{"refunds":[{"refund_id":"R-2","order_id":"A","amount":20,"at":"2026-12-01T09:20:00Z",`
        + `"event":{"region":"eu","sequence":1}}]}`
    expect get_held_refunds("limit=2&cursor=nonsense").body == first.body
    for limit in [0, 1_001] { expect get_held_refunds("limit={limit}").status() == 400 }

    _ = post("us", 1, [order("10:05", "A", 500, "USD")])
    expect get_held_refunds().json_at("refunds") == "[]"
    expect notice_ids() == ["R-2", "R-10", "R-1"]
    for i in 0..3 {
      expect get_notices().json_at("notices.{i}.problem")
        == `{"type":"moved","period":"2026-12-01T10:00:00Z"}`
    }

    expect lines_of(provisional("10:00", "11:00", "&region=us"))
      == [line("USD", orders: 1, sales: 500, refunds: 3, refunded: 123)]
  })
}

// The JSON of 100 holes of one number each, at every other number from `first`.
fn hundred_holes(first: Int) -> Text {
  numbers = List.filled_by(100, i => first + 2 * i)
  holes = numbers.map(number => json.object().put("first", number).put("last", number).finish())
  "[{holes.join(",")}]"
}

test "a stream shows its first 100 holes, and counts the numbers in all of them" {
  with_server(() => {
    for sequence in 2..=300 by 2 { _ = post("eu", sequence, [marker("09:00")]) }
    stuck = get_stream("eu")
    expect stuck.int_at("highest") == 300
    expect stuck.int_at("waiting") == 150 and stuck.int_at("missing") == 150
    expect stuck.json_at("holes") == hundred_holes(1)

    _ = post("eu", 1, [marker("09:00")])
    further = get_stream("eu")
    expect further.int_at("merged") == 2 and further.int_at("missing") == 149
    expect further.json_at("holes") == hundred_holes(3)
  })
}
