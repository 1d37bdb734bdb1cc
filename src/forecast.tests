import error
import format { Flat }
import json
import tasks
import server/scenarios { Reply, kill, start }
import ./samples { at, dated, empty_marker, marker, needing, order, refund }
import ./scenes { client, correct, final, line, lines_of, post, provisional, range, with_server }

with scenarios

fn with_expected(from: Str, to: Str, filters: Str = "") -> Reply {
  provisional(from, to, "{filters}&expected=true")
}

fn expected_in(from: Str, to: Str, filters: Str = "") -> List<Text> {
  lines_of(with_expected(from, to, filters), "expected")
}

fn expected_line(currency: Str, orders: Int, sales: Int) -> Text {
  json.object().put("currency", currency).put("orders", orders).put("sales", sales).finish()
}

fn euros(orders: Int, sales: Int) -> List<Text> { [expected_line("EUR", orders, sales)] }

fn euros_and_b3(orders: Int, sales: Int) -> List<Text> {
  euros(orders, sales) + [expected_line("USD", 1, 300)]
}

// ## One stuck stream, step by step

fn post_behind_a_hole() {
  _ = post("eu", 1, [order("09:10", "A-1", 5_000)])
  _ = post("us", 2, [order("09:20", "B-2", 700)])
  _ = post("us", 3, [dated(at("09:59") + 59s, order("09:59", "B-3", 300, "USD"))])
  _ = post("us", 4, [order("10:00", "B-4", 900)])
}

fn post_behind_a_dependency_and_correct() {
  _ = post("eu", 2, [needing("us", 1, order("09:30", "A-2", 40))])
  _ = post("eu", 3, [refund("09:40", "R-1", "A-1", 1_200)])
  expect correct("us", 2, order("09:20", "B-2", 800)).status() == 200
}

fn with_first_hour_final(scene: fn()) {
  with_server(() => {
    post_behind_a_hole()
    post_behind_a_dependency_and_correct()
    _ = post("us", 1, [order("09:05", "B-1", 60)])
    _ = post("us", 5, [marker("10:00")])
    _ = post("eu", 4, [marker("10:00")])
    scene()
  })
}

test "orders behind a hole are expected in their own hours" {
  with_server(() => {
    post_behind_a_hole()
    expect lines_of(with_expected("09:00", "10:00")) == [line("EUR", orders: 1, sales: 5_000)]
    expect expected_in("09:00", "10:00") == euros_and_b3(2, 5_700)
    expect with_expected("10:00", "11:00").json_at("totals") == "[]"
    expect expected_in("10:00", "11:00") == euros(1, 900)
    expect expected_in("11:00", "12:00").is_empty()
  })
}

test "a region expects its own figures, and the orders that wait in its stream" {
  with_server(() => {
    post_behind_a_hole()
    expect expected_in("09:00", "10:00", "&region=eu") == euros(1, 5_000)
    expect expected_in("09:00", "10:00", "&region=us") == euros_and_b3(1, 700)
    expect with_expected("09:00", "10:00", "&region=asia").status() == 422
  })
}

test "asking adds one field to the reply, and changes nothing else" {
  with_server(() => {
    post_behind_a_hole()
    filters = each("", "&region=us")
    plain = provisional("09:00", "10:00", filters).body
    expect not plain.contains("expected")
    expect provisional("09:00", "10:00", "{filters}&expected=false").body == plain

    asked = with_expected("09:00", "10:00", filters)
    expect asked.body == plain.trim_suffix("}") + `,"expected":` + asked.json_at("expected") + "}"
    expect provisional("09:00", "10:00", filters).body == plain
  })
}

test "only operations may ask, and only with true or false" {
  with_server(() => {
    for word in ["yes", "", "1", "TRUE"] {
      expect provisional("09:00", "10:00", "&expected={word}").status() == 400
    }

    expect client("finance")
        .get("/totals/provisional?{range("09:00", "10:00")}&expected=true")
        .status()
      == 403
  })
}

test "an order that waits for a dependency is expected, and a corrected one as it is now" {
  with_server(() => {
    post_behind_a_hole()
    post_behind_a_dependency_and_correct()
    expect expected_in("09:00", "10:00") == euros_and_b3(3, 5_840)
    kill()
    start([])
    expect expected_in("09:00", "10:00") == euros_and_b3(3, 5_840)
  })
}

test "a final hour expects what it has, and final totals ignore the question" {
  with_first_hour_final(() => {
    reply = with_expected("09:00", "10:00")
    expect reply.json_at("is_final") == "true"
    expect reply.json_at("totals.0")
      == line("EUR", orders: 4, sales: 5_900, refunds: 1, refunded: 1_200)
    expect lines_of(reply, "expected") == euros_and_b3(4, 5_900)

    asked = final("09:00", "10:00", "&expected={each("true", "yes")}")
    expect asked.status() == 200 and not asked.contains("expected")
    expect asked.body == final("09:00", "10:00").body
  })
}

test "a waiting order whose hour is final is expected in the first open one, until it's withdrawn" {
  with_first_hour_final(() => {
    stray = 9_007_199_254_740_991
    _ = post("eu", stray, [order("09:50", "A-9", 25)])
    expect expected_in("09:00", "10:00") == euros_and_b3(4, 5_900)
    expect lines_of(with_expected("10:00", "11:00")) == [line("EUR", orders: 1, sales: 900)]
    expect expected_in("10:00", "11:00") == euros(2, 925)

    _ = correct("eu", stray, empty_marker())
    expect expected_in("10:00", "11:00") == euros(1, 900)
  })
}

// ## Replays and refunds

test "a waiting replay of a counted order adds nothing, in any hour or region" {
  with_server(() => {
    _ = post("eu", 1, [order("09:10", "A-1", 5_000)])
    _ = post("us", 2, [order("09:10", "A-1", 5_000), order("10:10", "A-1", 7)])
    expect expected_in("09:00", "10:00") == euros(1, 5_000)
    expect expected_in("10:00", "11:00").is_empty()
    expect expected_in("09:00", "11:00", "&region=us").is_empty()
  })
}

test "waiting copies are one order, which goes by the first of them" {
  with_server(() => {
    _ = post("us", 2, [order("11:10", "A-1", 300)])
    _ = post("eu", 3, [order("10:10", "A-1", 20)])
    _ = post("eu", 2, [order("09:10", "A-1", 1)])
    expect expected_in("09:00", "12:00") == euros(1, 1)
    expect expected_in("10:00", "12:00").is_empty()
    expect expected_in("09:00", "12:00", "&region=eu") == euros(1, 1)
    expect expected_in("09:00", "12:00", "&region=us") == euros(1, 300)
  })
}

test "a currency has a line for an order of nothing, and none for a refund" {
  with_server(() => {
    _ = post("eu", 1, [order("08:10", "A-1", 500), order("09:10", "A-2", 0, "USD")])
    _ = post("eu", 3, [refund("09:20", "R-1", "A-1", 100)])
    _ = post("us", 2, [order("09:30", "B-1", 0, "CHF")])
    expect with_expected("09:00", "10:00").text_at("totals.0.currency") == "EUR"
    expect expected_in("09:00", "10:00") == [expected_line("CHF", 1, 0), expected_line("USD", 1, 0)]
  })
}

test "a waiting order that makes a sum overflow is refused" {
  var state = State {}
  state.streams.add_region("eu")
  _ = state.streams.receive("eu", 2, order("01:10", "a", 2), at("09:00"))
  scope = Scope { from: at("01:00"), to: at("02:00"), region: none }
  room = each(1, 2)
  sales = Int.max_value() - room
  counted = [Line { currency: "EUR", total: Flat(Total { orders: 1, sales }), net: sales }]
  if room == 2 {
    expect expected(state, scope, counted)[0].sales == Int.max_value()
  } else {
    expect expected(state, scope, counted) fails error.Error { status: 422, .. }
  }
}

test "an order is expected once, whether it's asked for before, while or after it's merged" {
  set_time_limit(120s)
  with_server(() => {
    regions = ["eu", "us"]
    for region in regions {
      _ = post(region, 2, [order("09:10", "A-1", 500), order("09:20", region, 1)])
    }

    replies = simulate(() => tasks.map_index(3, i => {
      if i < regions.size { _ = post(regions[i], 1, [marker("09:00")]) }
      with_expected("09:00", "10:00")
    }))

    for reply in replies {
      if reply.end is :status(200) { expect lines_of(reply, "expected") == euros(3, 502) }
    }

    expect expected_in("09:00", "10:00") == euros(3, 502)
  })
}
