// Finance looks into two hours that have a failover, a held refund and a late order.
import codec
import server/scenarios { kill, start }
import ./samples { at, marker, order, refund, retirement }
import ./scenes {
  client, entries, entry_ids, final, line, lines_of, next_of, post, provisional, range, refusal,
  token_list, with_server,
}

with scenarios

const first_hour = range("09:00", "10:00")
const second_hour = range("10:00", "11:00")
const both_hours = range("09:00", "11:00")

// Follows `next` to the end, and returns the ids on all of the pages.
fn ids_from(cursor: Str, query: Str) -> List<Text> {
  page = entries("{query}&cursor={cursor}")
  entry_ids(page) + ids_from(next_of(page) else return entry_ids(page), query)
}

// ## The events

fn post_first_hour() {
  replayed = order("09:10", "A-1", 5_000)
  _ = post("eu", 1, [replayed, order("09:05", "A-10", 300, "USD"), marker("10:00")])
  _ = post("us", 1, [replayed, order("09:00", "A-2", 700)])
  _ = post("us", 3, [refund("09:40", "R-1", "A-1", 1_200)])
  _ = post("us", 4, [refund("09:50", "R-2", "B-1", 100)])
}

fn close_first_hour() { _ = post("us", 5, [marker("10:00")]) }

fn post_second_hour() {
  late = order("09:30", "B-1", 900)
  _ = post("us", 6, [late])
  _ = post("eu", 4, [late, refund("10:15", "R-3", "A-1", 500)])
}

fn close_second_hour() {
  _ = post("eu", 6, [marker("11:00")])
  _ = post("us", 7, [marker("11:00")])
}

// upgrades.tests compares a server that was sent these with an earlier build's data of the same.
pub fn post_both_hours() {
  post_first_hour()
  close_first_hour()
  post_second_hour()
  close_second_hour()
}

fn with_second_hour_open(scene: fn()) {
  with_server(() => {
    post_first_hour()
    close_first_hour()
    post_second_hour()
    scene()
  })
}

fn with_both_hours_final(scene: fn()) {
  with_server(() => {
    post_both_hours()
    scene()
  })
}

// ## Totals by region

test "an order is in the region whose copy was counted, and a refund in its order's" {
  with_both_hours_final(() => {
    expect lines_of(final("09:00", "10:00", "&region=eu")) == [
      line("EUR", orders: 1, sales: 5_000, refunds: 1, refunded: 1_200),
      line("USD", orders: 1, sales: 300),
    ]
    expect lines_of(final("09:00", "10:00", "&region=us")) == [line("EUR", orders: 1, sales: 700)]

    late = [line("EUR", orders: 1, sales: 900, refunds: 1, refunded: 100)]
    expect lines_of(final("10:00", "11:00", "&region=us")) == late
    expect lines_of(final("09:00", "11:00", "&region=us"), "periods.1.totals") == late
  })
}

test "a region's totals aren't final until every region has vouched" {
  with_server(() => {
    post_first_hour()
    expect refusal(final("09:00", "10:00", "&region=eu")) == "409 not_final"
    open = provisional("09:00", "10:00", "&region=eu")
    expect open.json_at("is_final") == "false" and open.json_at("periods.0.is_final") == "false"
    expect open.json_at("waiting_for") == provisional("09:00", "10:00").json_at("waiting_for")

    close_first_hour()
    expect final("09:00", "10:00", "&region=eu").status() == 200
  })
}

test "operations see a region's provisional totals" {
  with_second_hour_open(() => {
    reply = provisional("10:00", "11:00", "&region=eu")
    expect lines_of(reply) == [line("EUR", orders: 0, sales: 0, refunds: 1, refunded: 500)]
    expect reply.int_at("waiting_for.size") == 2
  })
}

test "a region may be asked for once it has retired, or has no token" {
  with_second_hour_open(() => {
    if each(false, true) { _ = post("us", 7, [retirement("10:30")]) }
    start(["REGION_TOKENS={token_list(["asia", "eu"])}"])
    expect final("09:00", "10:00", "&region=us").int_at("totals.0.sales") == 700
    expect provisional("10:00", "11:00", "&region=us").int_at("totals.0.sales") == 900
    expect final("09:00", "10:00", "&region=asia").body
      == `{"is_final":true,"totals":[],"periods":[]}`
  })
}

test "any other name gets 422, unless the range is refused" {
  with_both_hours_final(() => {
    for name in ["zz", "", "e", "EU"] {
      for path in ["/totals/final", "/totals/provisional", "/entries/final"] {
        staff = client("operations")
        expect refusal(staff.get("{path}?{first_hour}&region={name}")) == "422 unknown_region"
        expect refusal(staff.get("{path}?{range("10:00", "09:00")}&region={name}"))
          == "400 reversed_range"
      }

      expect refusal(final("09:00", "12:00", "&region={name}")) == "409 not_final"
      expect refusal(entries("{range("09:00", "12:00")}&region={name}")) == "409 not_final"
    }
  })
}

// ## Entries

test "once an hour is final it has an entry for each order and refund that counts in it" {
  with_server(() => {
    post_first_hour()
    expect refusal(entries(first_hour)) == "409 not_final"

    close_first_hour()
    page = entries(first_hour)
    expect entry_ids(page) == ["A-1", "A-10", "A-2", "R-1"] and next_of(page) is none
    expect page.json_at("entries.0") == first_order and page.json_at("entries.3") == first_refund

    post_second_hour()
    close_second_hour()
    expect entries(first_hour).body == page.body
  })
}

const first_order: Text = `{"type":"order","order_id":"A-1","amount":5000,"currency":"EUR",`
  + `"at":"2026-12-01T09:10:00Z","period":"2026-12-01T09:00:00Z",`
  + `"region":"eu","event":{"region":"eu","sequence":1}}`

const first_refund: Text = `{"type":"refund","refund_id":"R-1","order_id":"A-1","amount":1200,`
  + `"currency":"EUR","at":"2026-12-01T09:40:00Z","period":"2026-12-01T09:00:00Z",`
  + `"order_period":"2026-12-01T09:00:00Z","region":"eu","event":{"region":"us","sequence":3}}`

test "a late order shows its own time, and a refund its order's period" {
  with_both_hours_final(() => {
    page = entries(second_hour)
    expect entry_ids(page) == ["B-1", "R-2", "R-3"]
    for i in 0..3 {
      expect page.text_at("entries.{i}.period") == "2026-12-01T10:00:00Z"
    }

    expect page.text_at("entries.0.at") == "2026-12-01T09:30:00Z"
    expect page.text_at("entries.0.region") == "us"
    expect page.text_at("entries.1.order_period") == "2026-12-01T10:00:00Z"
    expect page.text_at("entries.2.order_period") == "2026-12-01T09:00:00Z"

    earlier = entries(first_hour)
    expect entry_ids(earlier) == ["A-1", "A-10", "A-2", "R-1"]
    expect earlier.json_at("entries.0") == first_order
    expect earlier.json_at("entries.3") == first_refund
  })
}

test "filters may be combined" {
  with_both_hours_final(() => {
    expect entry_ids(entries("{first_hour}&region=us")) == ["A-2"]
    expect entry_ids(entries("{first_hour}&region=eu&currency=EUR")) == ["A-1", "R-1"]
    expect entry_ids(entries("{both_hours}&moved=true")) == ["B-1", "R-2"]
    expect entry_ids(entries("{both_hours}&moved=false&region=us")) == ["A-2"]
    expect entries("{both_hours}&currency=JPY").body == `{"entries":[]}`
  })
}

test "the entries refuse a malformed range, filter or limit, and a region's token" {
  with_both_hours_final(() => {
    malformed = [
      "currency=eur", "currency=", "moved=", "moved=1", "moved=on", "moved=TRUE", "moved",
    ]
    for filter in malformed { expect entries("{first_hour}&{filter}").status() == 400 }

    for limit in [0, 1_001] { expect entries("{first_hour}&limit={limit}").status() == 400 }

    expect entries(range("09:30", "10:00")).status() == 400
    expect entries("").status() == 400
    expect client("eu").get("/entries/final?{first_hour}").status() == 403
  })
}

// ## Look-ups

test "a look-up has only what's final, and an open order looks like one that was never sent" {
  with_second_hour_open(() => {
    page = entries("order_id=A-1&limit=2")
    expect entry_ids(page) == ["A-1", "R-1"] and next_of(page) is none
    for id in ["B-1", "never"] {
      reply = entries("order_id={id}")
      expect reply.status() == 200 and reply.body == `{"entries":[]}`
    }

    expect refusal(entries("order_id=A-1&{both_hours}")) == "409 not_final"
  })
}

test "a look-up finds nothing before any period is final" {
  with_server(() => {
    post_first_hour()
    expect entries("order_id=A-1").body == `{"entries":[]}`
  })
}

test "a look-up may have a range, filters and pages" {
  with_both_hours_final(() => {
    expect entry_ids(entries("order_id=A-1")) == ["A-1", "R-1", "R-3"]
    expect entry_ids(entries("order_id=A-1&{second_hour}")) == ["R-3"]
    expect entry_ids(entries("order_id=B-1&moved=true&region=us&currency=EUR")) == ["B-1", "R-2"]
    expect entries("order_id=A-1&region=us").body == `{"entries":[]}`
    expect ids_from("", "order_id=A-1&limit=1") == ["A-1", "R-1", "R-3"]
  })
}

test "a look-up is refused for half a range, a malformed id or an unknown region" {
  with_both_hours_final(() => {
    for bound in ["from", "to"] {
      expect entries("order_id=A-1&{bound}=2026-12-01T10:00:00Z").status() == 400
    }

    expect entries("order_id=").status() == 400
    expect entries("order_id={"x".repeat(201)}").status() == 400
    expect refusal(entries("order_id=A-1&region=zz")) == "422 unknown_region"
  })
}

// ## Pages

test "following `next` gives each entry once, across a restart and new events" {
  with_both_hours_final(() => {
    query = "{both_hours}&limit=2"
    first = entries(query)
    kill()
    start([])
    _ = post("eu", 7, [order("09:10", "A-3", 1), marker("12:00")])
    _ = post("us", 8, [marker("12:00")])
    expect entry_ids(first) == ["A-1", "A-10"]
    expect ids_from(first.text_at("next"), query) == ["A-2", "R-1", "B-1", "R-2", "R-3"]
  })
}

test "no cursor gives an entry outside the range or the filters" {
  with_both_hours_final(() => {
    _ = post("eu", 7, [order("11:10", "open", 1)])
    for cursor in odd_cursors() {
      expect ids_from(cursor, second_hour) == ["B-1", "R-2", "R-3"]
      expect ids_from(cursor, "{second_hour}&region=eu") == ["R-3"]
      expect ids_from(cursor, "order_id=B-1") == ["B-1", "R-2"]
    }

    for period in [at("11:00"), end_of_9999] {
      expect entries("{both_hours}&cursor={made_up_cursor(period, "open")}").body
        == `{"entries":[]}`
    }
  })
}

// One is from another query, one can't be read, and the rest name no entry.
pub fn odd_cursors() -> List<Text> {
  [
    entries("{both_hours}&limit=2").text_at("next"),
    "nonsense",
    made_up_cursor(year_1, "A-1"),
    made_up_cursor(at("10:00"), "A"),
    made_up_cursor(at("10:00"), "A".repeat(10_000)),
  ]
}

const year_1 = Moment.from_seconds(-62_135_596_800)
pub const end_of_9999 = Moment.from_seconds(253_402_297_200)

pub fn made_up_cursor(period: Moment, id: Str) -> Text {
  codec.base64_url("{period.seconds()} order {id}")
}

test "ids go by their bytes, whatever they hold, and a refund may have its order's" {
  with_server(() => {
    sorted: List<Text> = [
      "\0",
      " ",
      "\"",
      "B",
      "a",
      "a\0",
      "a\0b",
      "a\u{1}",
      "a+&",
      "é".repeat(100),
      "\u{ffff}",
      "😀",
    ]
    _ = post("eu", 1, sorted.reversed().map(id => order("01:10", id, 1)) + [marker("02:00")])
    _ = post("us", 1, sorted.reversed().map(id => refund("01:05", id, id, 1)) + [marker("02:00")])
    expect ids_from("", "{range("01:00", "02:00")}&limit=1") == sorted + sorted
    for id in sorted {
      expect ids_from("", "order_id={id.percent_encode()}&limit=1") == [id, id]
    }
  })
}
