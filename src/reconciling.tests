// Finance looks into two hours that have a failover, a held refund and a late order.
import server/scenarios { Reply, start }
import ./samples { marker, order, refund, retirement }
import ./scenes { client, post, range, token_list, with_server, with_stopped_server }

with scenarios

fn on_day(clock: Str) -> Text { "2026-12-01T{clock}" }

fn hours(from: Int, to: Int) -> Text {
  range(on_day("{from.zero_pad(2)}:00"), on_day("{to.zero_pad(2)}:00"))
}

fn totals(query: Str) -> Reply { client("finance").get("/totals/final?{query}") }

fn provisional(query: Str) -> Reply { client("operations").get("/totals/provisional?{query}") }

fn refusal(reply: Reply) -> Text { "{reply.status()} {reply.text_at("error")}" }

// ## The events

fn post_first_hour() {
  replayed = order(on_day("09:10"), "A-1", 5_000)
  _ = post("eu", 1, [replayed, order(on_day("09:05"), "A-10", 300, "USD"), marker(on_day("10:00"))])
  _ = post("us", 1, [replayed, order(on_day("09:00"), "A-2", 700)])
  _ = post("us", 3, [refund(on_day("09:40"), "R-1", "A-1", 1_200)])
  _ = post("us", 4, [refund(on_day("09:50"), "R-2", "B-1", 100)])
}

fn close_first_hour() { _ = post("us", 5, [marker(on_day("10:00"))]) }

fn post_second_hour() {
  late = order(on_day("09:30"), "B-1", 900)
  _ = post("us", 6, [late])
  _ = post("eu", 4, [late, refund(on_day("10:15"), "R-3", "A-1", 500)])
}

fn close_second_hour() {
  _ = post("eu", 6, [marker(on_day("11:00"))])
  _ = post("us", 7, [marker(on_day("11:00"))])
}

fn with_second_hour_open(scene: fn()) {
  with_server(() => {
    post_first_hour()
    close_first_hour()
    post_second_hour()
    scene()
  })
}

// All of those events, as the build 7593b0d stored them. upgrades.tests says how it was copied.
const third_layout = embed "../test/old-data/layout-3/"

// Runs the scene on a fresh server, and again on the data of a build that kept no entries.
fn with_both_hours_final(scene: fn()) {
  if each(false, true) {
    with_stopped_server(third_layout, () => {
      start([])
      scene()
    })
  } else {
    with_second_hour_open(() => {
      close_second_hour()
      scene()
    })
  }
}

// ## Totals by region

test "an order is in the region whose copy was counted, and a refund in its order's" {
  with_both_hours_final(() => {
    expect totals("{hours(9, 10)}&region=eu").json_at("totals")
      == `[{"currency":"EUR","orders":1,"sales":5000,"refunds":1,"refunded":1200,"net":3800},`
        + `{"currency":"USD","orders":1,"sales":300,"refunds":0,"refunded":0,"net":300}]`
    expect totals("{hours(9, 10)}&region=us").json_at("totals")
      == `[{"currency":"EUR","orders":1,"sales":700,"refunds":0,"refunded":0,"net":700}]`

    late = `[{"currency":"EUR","orders":1,"sales":900,"refunds":1,"refunded":100,"net":800}]`
    expect totals("{hours(10, 11)}&region=us").json_at("totals") == late
    expect totals("{hours(9, 11)}&region=us").json_at("periods.1.totals") == late
  })
}

test "a region's totals aren't final until every region has vouched" {
  with_server(() => {
    post_first_hour()
    query = "{hours(9, 10)}&region=eu"
    expect refusal(totals(query)) == "409 not_final"
    open = provisional(query)
    expect open.json_at("is_final") == "false" and open.json_at("periods.0.is_final") == "false"
    expect open.json_at("waiting_for") == provisional(hours(9, 10)).json_at("waiting_for")

    close_first_hour()
    expect totals(query).status() == 200
  })
}

test "operations see a region's provisional totals" {
  with_second_hour_open(() => {
    reply = provisional("{hours(10, 11)}&region=eu")
    expect reply.json_at("totals")
      == `[{"currency":"EUR","orders":0,"sales":0,"refunds":1,"refunded":500,"net":-500}]`
    expect reply.int_at("waiting_for.size") == 2
  })
}

test "a region may be asked for once it has retired, or has no token" {
  with_second_hour_open(() => {
    if each(false, true) { _ = post("us", 7, [retirement(on_day("10:30"))]) }
    start(["REGION_TOKENS={token_list(["asia", "eu"])}"])
    expect totals("{hours(9, 10)}&region=us").int_at("totals.0.sales") == 700
    expect provisional("{hours(10, 11)}&region=us").int_at("totals.0.sales") == 900
    expect totals("{hours(9, 10)}&region=asia").body == `{"is_final":true,"totals":[],"periods":[]}`
  })
}

test "any other name gets 422, unless the range is refused" {
  with_both_hours_final(() => {
    for name in ["zz", "", "e", "EU"] {
      for path in ["/totals/final", "/totals/provisional"] {
        staff = client("operations")
        expect refusal(staff.get("{path}?{hours(9, 10)}&region={name}")) == "422 unknown_region"
        expect refusal(staff.get("{path}?{hours(10, 9)}&region={name}")) == "400 reversed_range"
      }

      expect refusal(totals("{hours(9, 12)}&region={name}")) == "409 not_final"
    }
  })
}
