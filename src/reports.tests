import server/scenarios { Reply, power_loss, start }
import ./samples { at, marker, needing, order, refund, retirement }
import ./scenes {
  client, entries, entry_ids, final, get_finality, get_status, get_stream, line, lines_of, post,
  provisional, range, refusal, token_list, with_server,
}

with scenarios

test "an order that another region replays counts once" {
  with_server(() => {
    _ = post("eu", 1, [order("01:10", "a", 500)])
    _ = post("us", 1, [order("01:10", "a", 500), order("01:20", "b", 30)])
    expect provisional("01:00", "02:00").int_at("totals.0.sales") == 530
    expect get_status().int_at("duplicates_removed") == 1
  })
}

test "a report has just its range, and keeps currencies apart" {
  with_server(() => {
    _ = post("eu", 1, [order("00:59", "a", 1), order("02:10", "b", 20), order("03:00", "c", 300)])
    _ = post("us", 1, [order("01:00", "d", 4_000, "USD"), order("02:59", "e", 50_000, "USD")])
    reply = provisional("01:00", "03:00")
    expect reply.text_at("totals.0.currency") == "EUR" and reply.int_at("totals.0.sales") == 20
    expect reply.int_at("totals.1.orders") == 2 and reply.int_at("totals.1.sales") == 54_000
    expect reply.int_at("periods.size") == 2
    expect reply.text_at("periods.1.start") == "2026-12-01T02:00:00Z"
    expect reply.int_at("periods.1.totals.1.sales") == 50_000
  })
}

test "a sum that would overflow is refused" {
  first = Row { period: at("01:00"), currency: "EUR", total: Total { sales: Int.max_value() - 1 } }
  fitting = Row { period: at("02:00"), currency: "EUR", total: Total { sales: 1 } }
  too_large = Row { ..fitting, total: Total { sales: 2 } }
  expect by_currency([first, fitting])[0].net == Int.max_value()
  expect by_currency([first, too_large]) fails error.Error { status: 422, .. }
}

test "a range has to be of whole periods, in order" {
  with_server(() => {
    expect provisional("01:30", "03:00").status() == 400
    expect provisional("01:00", "02:30").status() == 400
    expect provisional("03:00", "01:00").status() == 400
  })
}

test "an empty or reversed range that ends in an open period isn't final" {
  with_server(() => {
    for region in ["eu", "us"] { _ = post(region, 1, [marker("10:00")]) }
    expect final("10:00", "10:00").body == `{"is_final":true,"totals":[],"periods":[]}`
    expect entries(range("10:00", "10:00")).body == `{"entries":[]}`

    refused = [
      ("11:00", "11:00", "409 not_final"),
      ("11:00", "10:00", "400 reversed_range"),
      ("12:00", "11:00", "409 not_final"),
    ]
    for (from, to, answer) in refused {
      expect refusal(final(from, to)) == answer and refusal(entries(range(from, to))) == answer
    }

    expect refusal(provisional("12:00", "11:00", "&expected=true")) == "400 reversed_range"
    empty = provisional("11:00", "11:00", "&expected=true")
    expect empty.json_at("is_final") == "false" and empty.json_at("expected") == "[]"
    expect waited_for(empty) == ["eu", "us"]
  })
}

fn waited_for(reply: Reply) -> List<Text> {
  List.filled_by(reply.int_at("waiting_for.size"), i => reply.text_at("waiting_for.{i}.region"))
}

test "a period is final once every region has vouched for all of it, with no holes" {
  with_server(() => {
    _ = post("eu", 1, [order("01:10", "a", 500), marker("05:00")])
    refused = final("01:00", "02:00")
    expect refusal(refused) == "409 not_final"

    _ = post("us", 1, [marker("01:59")])
    _ = post("us", 3, [marker("02:30")])
    expect final("01:00", "02:00").status() == 409
    open = provisional("01:00", "02:00")
    expect open.json_at("is_final") == "false" and open.int_at("waiting_for.size") == 1
    expect open.text_at("waiting_for.0.held_up_by.type") == "hole"

    _ = post("us", 2, [order("01:59", "b", 30)])
    expect final("01:00", "02:00").int_at("totals.0.sales") == 530
    expect provisional("01:00", "02:00").json_at("waiting_for") == "[]"
    expect get_finality().text_at("final_before") == "2026-12-01T02:00:00Z"
  })
}

test "a marker vouches for nothing while an event before it waits for another region's" {
  with_server(() => {
    _ = post("eu", 1, [marker("02:00")])
    _ = post("us", 1, [needing("eu", 2, order("01:10", "a", 500)), marker("02:00")])
    expect final("01:00", "02:00").status() == 409
    expect provisional("01:00", "02:00").json_at("totals") == "[]"

    _ = post("eu", 2, [marker("02:00")])
    expect final("01:00", "02:00").int_at("totals.0.sales") == 500
  })
}

// Leaves 500 in the final period at 01:00, and 7 in the open one at 02:00.
fn finalize_one_period() {
  _ = post("eu", 1, [order("01:10", "a", 500), marker("02:00"), order("02:10", "b", 7)])
  _ = post("us", 1, [marker("02:00")])
}

test "finance is given nothing provisional, and a region no totals at all" {
  with_server(() => {
    finalize_one_period()
    both = provisional("01:00", "03:00")
    expect both.json_at("periods.0.is_final") == "true"
    expect both.json_at("periods.1.is_final") == "false"
    expect final("01:00", "03:00").status() == 409

    query = range("01:00", "02:00")
    expect client("finance").get("/totals/provisional?{query}").status() == 403
    expect client("operations").get("/totals/final?{query}").body == final("01:00", "02:00").body
    for path in ["/totals/provisional", "/totals/final", "/finality"] {
      expect client("eu").get("{path}?{query}").status() == 403
    }
  })
}

test "a late order counts in the first open period, and a late replay in none" {
  with_server(() => {
    finalize_one_period()
    published = final("01:00", "02:00")
    power_loss()
    start([])
    _ = post("us", 2, [order("01:10", "a", 500), order("01:20", "late", 30)])
    expect final("01:00", "02:00").body == published.body
    expect provisional("02:00", "03:00").int_at("totals.0.sales") == 37
  })
}

test "a new region holds up the open periods, and reopens none" {
  with_server(() => {
    finalize_one_period()
    start(["REGION_TOKENS={token_list(["asia", "eu", "us"])}"])
    _ = post("eu", 4, [marker("03:00")])
    _ = post("us", 2, [marker("03:00")])
    expect final("01:00", "02:00").status() == 200 and final("02:00", "03:00").status() == 409
    expect provisional("01:00", "02:00").json_at("waiting_for") == "[]"

    _ = post("asia", 1, [marker("03:00")])
    expect final("02:00", "03:00").status() == 200
  })
}

test "a refund with no order is in no total, and doesn't keep its period open" {
  with_server(() => {
    _ = post("eu", 1, [refund("01:20", "r", "a", 200), marker("02:00")])
    _ = post("us", 1, [marker("02:00")])
    expect final("01:00", "02:00").json_at("totals") == "[]"

    _ = post("us", 2, [order("01:10", "a", 500, "USD")])
    expect final("01:00", "02:00").json_at("totals") == "[]"
    expect lines_of(provisional("02:00", "03:00"))
      == [line("USD", orders: 1, sales: 500, refunds: 1, refunded: 200)]
  })
}

test "a region that retires with no holes holds up nothing" {
  with_server(() => {
    _ = post("eu", 1, [marker("03:00")])
    _ = post("us", 2, [retirement("01:30")])
    expect final("01:00", "02:00").status() == 409

    _ = post("us", 1, [order("01:10", "a", 500)])
    expect final("01:00", "03:00").int_at("totals.0.sales") == 500
    expect provisional("03:00", "04:00").int_at("waiting_for.size") == 1
  })
}

test "the future stays open when every region has retired" {
  with_server(() => {
    _ = post("eu", 1, [retirement("03:00")])
    _ = post("us", 1, [retirement("01:30")])
    expect get_finality().text_at("final_before") == "2026-12-01T03:00:00Z"
  })
}

test "operations see what the last period needs when every region has retired" {
  with_server(() => {
    _ = post("eu", 1, [order("03:10", "a", 500), retirement("03:30")])
    _ = post("us", 1, [retirement("01:30")])
    expect final("03:00", "04:00").status() == 409
    open = provisional("03:00", "04:00")
    expect open.int_at("waiting_for.size") == 2
    expect open.text_at("waiting_for.1.held_up_by.type") == "marker"

    _ = post("us", 2, [marker("04:00")])
    expect final("03:00", "04:00").int_at("totals.0.sales") == 500
  })
}

test "a successor's order moves if the latest-dated retirement has closed its hour" {
  with_server(() => {
    _ = post("eu", 1, [retirement("11:02")])
    _ = post("us", 1, [retirement("10:58")])
    expect get_finality().text_at("final_before") == "2026-12-01T11:00:00Z"

    start(["REGION_TOKENS={token_list(["asia", "eu", "us"])}"])
    _ = post("asia", 1, [order("10:59", "A", 5)])
    expect waited_for(provisional("11:00", "12:00")) == ["asia"]
    expect get_stream("eu").status() == 200 and not get_stream("eu").contains("held_up_by")

    _ = post("asia", 2, [marker("12:00")])
    moved = entries("{range("10:00", "12:00")}&moved=true")
    expect entry_ids(moved) == ["A"] and moved.text_at("entries.0.region") == "asia"
    expect moved.text_at("entries.0.period") == "2026-12-01T11:00:00Z"
  })
}

test "a marker doesn't take back a retirement" {
  with_server(() => {
    _ = post("eu", 1, [marker("03:00")])
    expect post("us", 1, [retirement("01:30"), marker("01:40")]).status() == 200
    _ = post("eu", 2, [marker("04:00")])
    expect final("01:00", "04:00").status() == 200
  })
}
