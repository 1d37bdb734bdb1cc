// Most of these start the server on a data folder that an earlier build wrote, so that no such
// build is needed. Each was copied after a clean stop, without the files that the store makes
// again: `state.room`, `store/room` and `state.repeats`.
import shlex
import server/scenarios { anonymous, becomes_true, kill, run_command, start }
import ./reconciling { end_of_9999, made_up_cursor, odd_cursors, post_both_hours }
import ./samples { at, marker, order, refund }
import ./scenes {
  client, correct, entries, entry_ids, final, get_finality, get_held_refunds, get_notices,
  get_status, get_stream, line, lines_of, next_of, post, provisional, range, token_list,
  with_stopped_server,
}

with scenarios

// ## Regions

// From the first build (1fc4b6b), with the regions ".eu" and "us". ".eu" posted 1, a marker at
// 01:00.
const dotted_region = embed "../test/old-data/dotted-region/"

test "a region that the first build stored as .eu goes on vouching" {
  with_stopped_server(dotted_region, () => {
    start(["REGION_TOKENS={token_list([".eu", "us"])}"])
    expect post(".eu", 2, [marker("02:00")]).status() == 200
    expect post("us", 1, [marker("02:00")]).status() == 200
    expect get_finality().text_at("final_before") == "2026-12-01T02:00:00Z"
  })
}

test "on fresh data .eu is refused, and that start stores no region" {
  with_stopped_server([], () => {
    names = each([".eu", "us"], ["asia", ".eu"])
    expect run_command("REGION_TOKENS={token_list(names)}").exit_code == 2

    start(["REGION_TOKENS={token_list(["us"])}"])
    status = get_status()
    expect status.int_at("regions.size") == 1 and status.text_at("regions.0.region") == "us"
  })
}

test "whatever its name, a stored region lets the server start, and can post if a path holds it" {
  set_time_limit(120s)
  pieces = ["a", ".", "/", ";", "-", "..", "%2E"]
  names = pieces.flat_map(a => pieces.flat_map(b => ["{a}", "{a}{b}", "{a}{b}a", "a{a}{b}"]))
  regions = Set.of(names).keys()
  tokens = token_list(regions)
  with_stopped_server([], () => {
    stored = run_command("REGION_TOKENS={shlex.quote(tokens)}", program: "store_regions")
    expect stored.exit_code == 0

    start(["REGION_TOKENS={tokens}"])
    for region in regions {
      has_path = anonymous().get("/regions/{region.percent_encode()}").status() == 401
      expect post(region, 1, [marker("01:00")]).status() == if has_path { 200 } else { 400 }
    }
  })
}

// ## Held refunds

// From the first build, with "eu" and "us". "us" posted 1, refund R-1 of A-1 for 1200 at 09:40, and
// 2, a marker at 10:00.
const held_refund = embed "../test/old-data/held-refund/"

test "a refund that the first build held is counted before its order's period is final" {
  with_stopped_server(held_refund, () => {
    start([])
    expect get_status().int_at("held_refunds") == 1

    _ = post("eu", 1, [order("09:10", "A-1", 5_000), marker("10:00")])
    expect lines_of(final("09:00", "10:00"))
      == [line("EUR", orders: 1, sales: 5_000, refunds: 1, refunded: 1_200)]
    expect get_held_refunds().json_at("refunds") == "[]"
  })
}

test "a refund that the first build held can be replaced, and its first order then has none" {
  with_stopped_server(held_refund, () => {
    start([])
    _ = post("eu", 1, [
      order("09:10", "B-1", 5_000),
      refund("09:40", "R-1", "B-1", 700),
      order("09:10", "A-1", 300),
      marker("10:00"),
    ])
    expect lines_of(final("09:00", "10:00"))
      == [line("EUR", orders: 2, sales: 5_300, refunds: 1, refunded: 700)]
  })
}

// ## Notices and final reports

// From the builds 1fc4b6b and 81b0977, before corrections left notices. In both, the hour from
// 09:00 is final, and "us" has posted three events, including a differing replay and a late order.
const first_layout = embed "../test/old-data/layout-1/"
const second_layout = embed "../test/old-data/layout-2/"

test "an earlier build's notices and final report are as it gave them, even after a correction" {
  with_stopped_server(each(first_layout, second_layout), () => {
    start([])
    _ = post("us", 5, [order("09:30", "A-3", 1)])
    expect correct("us", 5, marker("10:00")).status() == 200
    start([])

    newest = get_notices("limit=1")
    expect newest.text_at("notices.0.id") == "A-3"
    expect get_notices("cursor={newest.text_at("next")}").json_at("notices")
      == `[{"id":"A-2","event":{"region":"us","sequence":3},`
        + `"problem":{"type":"moved","period":"2026-12-01T10:00:00Z"}},`
        + `{"id":"A-1","event":{"region":"us","sequence":1},`
        + `"problem":{"type":"conflict","first_copy":{"region":"eu","sequence":1}}}]`

    totals = `[{"currency":"EUR","orders":1,"sales":5000,"refunds":1,"refunded":1200,"net":3800}]`
    expect final("09:00", "10:00").body
      == `{"is_final":true,"totals":`
        + totals
        + `,"periods":[{"start":"2026-12-01T09:00:00Z","is_final":true,"totals":`
        + totals
        + "}]}"
  })
}

test "what an earlier build counted has its entries and its region" {
  with_stopped_server(each(first_layout, second_layout), () => {
    start([])
    expect final("09:00", "10:00", "&region=eu").int_at("totals.0.net") == 3_800

    page = entries("{range("09:00", "10:00")}&region=eu")
    expect page.int_at("entries.size") == 2
    expect page.int_at("entries.0.amount") == 5_000 and page.int_at("entries.1.amount") == 1_200
    expect entries("order_id=A-1").body == page.body
  })
}

// ## Entries

// From 7593b0d, which kept no entries. It was sent the events of `post_both_hours`.
const third_layout = embed "../test/old-data/layout-3/"

// Each range with each region and filter, whether or not it's valid.
fn queries_to_compare() -> List<Text> {
  hours = [("09:00", "10:00"), ("10:00", "11:00"), ("09:00", "11:00"), ("09:00", "12:00")]
  odd_hours = [("10:00", "09:00"), ("09:30", "10:00")]
  ranges = (hours[..] + odd_hours).map(((from, to)) => range(from, to))
    + ["", "from={at("10:00")}", "to={at("10:00")}"]

  regions = ["", "&region=eu", "&region=us", "&region=zz", "&region=", "&region=e", "&region=EU"]
  scopes = ranges.flat_map(hours_asked => regions.map(region => hours_asked + region))
  scopes.flat_map(scope => ["/totals/final?{scope}", "/totals/provisional?{scope}"])
    + scopes.map(scope => "/entries/final?{scope}")
    + ranges.flat_map(asked => entry_filters().map(filter => "/entries/final?{asked}&{filter}"))
}

fn entry_filters() -> List<Text> {
  narrowing: List<Text> = [
    "currency=JPY", "currency=EUR&region=eu", "moved=true", "moved=false&region=us", "limit=2",
    "order_id=A-1", "order_id=A-1&limit=1", "order_id=A-1&region=us",
    "order_id=B-1&moved=true&region=us&currency=EUR",
  ]
  malformed: List<Text> = [
    "currency=eur",
    "currency=",
    "moved=",
    "moved=1",
    "moved=on",
    "moved=TRUE",
    "moved",
    "limit=0",
    "limit=1001",
    "order_id=",
    "order_id={"x".repeat(201)}",
    "order_id=A-1&region=zz",
  ]
  cursors =
    odd_cursors() + [made_up_cursor(at("11:00"), "open"), made_up_cursor(end_of_9999, "open")]
  narrowing + malformed + cursors.flat_map(cursor => {
    ["cursor={cursor}", "cursor={cursor}&region=eu", "cursor={cursor}&order_id=B-1"]
  })
}

// Asks everything, and again with an order in an open period, and again once that's final.
fn replies_to_compare() -> List<Text> {
  at_first = every_page()
  _ = post("eu", 7, [order("11:10", "open", 1)])
  while_open = every_page()

  kill()
  start([])
  _ = post("eu", 8, [order("09:10", "A-3", 1), marker("12:00")])
  _ = post("us", 8, [marker("12:00")])
  at_first + while_open + every_page()
}

fn every_page() -> List<Text> { queries_to_compare().flat_map(path => pages_of(path)) }

fn pages_of(path: Str, cursor: Str = "") -> List<Text> {
  page = client("operations").get(path + cursor)
  shown = "{path} {page.status()} {page.body}"
  [shown] + pages_of(path, "&cursor={next_of(page) else return [shown]}")
}

test "data that had no entries gives every reply that a fresh server does" {
  set_time_limit(120s)
  with_stopped_server(third_layout, () => {
    start([])
    upgraded = replies_to_compare()

    start(["DATA=fresh"])
    expect get_stream("eu").int_at("highest") == 0
    post_both_hours()
    expect upgraded == replies_to_compare()
  })
}

test "whatever fails in the first start on older data, it ends up with each entry once" {
  set_time_limit(5m)
  with_stopped_server(third_layout, () => {
    simulate(() => start([]))

    // A simulation may hold the server's task back, so that `start` returns before it has run.
    expect becomes_true(1m, () => get_finality().end is :status(200))
    expect entry_ids(entries(range("09:00", "11:00")))
      == ["A-1", "A-10", "A-2", "R-1", "B-1", "R-2", "R-3"]
    expect entry_ids(entries("order_id=A-1")) == ["A-1", "R-1", "R-3"]
    expect final("09:00", "11:00", "&region=eu").json_at("totals.0")
      == line("EUR", orders: 1, sales: 5_000, refunds: 2, refunded: 1_700)
  })
}

// ## Totals by region, and a backlog

// From 7c17ce6, which kept a total's shares in one row. The hour from 09:00 is final. From 10:00,
// "eu" has A-2 for 40 counted, its 5 is R-2 of "a-2" for 9, which is held, and A-3 for 2 is in a
// backlog. "us" has a hole at 4, and its 5 is B-3 at 10:20, corrected from 5 to 6 and then to 7.
const fourth_layout = embed "../test/old-data/layout-4/"

test "an earlier build's totals by region are kept, and its backlog is added to them" {
  with_stopped_server(fourth_layout, () => {
    for _ in 0..2 {
      start([])
      expect lines_of(final("09:00", "10:00", "&region=eu"))
        == [line("EUR", orders: 1, sales: 5_000, refunds: 1, refunded: 1_200)]
      expect lines_of(final("09:00", "10:00", "&region=us"))
        == [line("EUR", orders: 1, sales: 700), line("USD", orders: 1, sales: 300)]

      expect becomes_true(5s, () => get_stream("eu").int_at("waiting") == 0)
      expect lines_of(provisional("10:00", "11:00", "&region=eu"))
        == [line("EUR", orders: 2, sales: 42)]
    }
  })
}

test "whatever fails in the first start, each region keeps its totals" {
  set_time_limit(5m)
  with_stopped_server(fourth_layout, () => {
    simulate(() => start([]))

    // A simulation may hold the server's task back, so that `start` returns before it has run.
    expect becomes_true(1m, () => get_finality().end is :status(200))
    expect lines_of(final("09:00", "10:00", "&region=eu"))
      == [line("EUR", orders: 1, sales: 5_000, refunds: 1, refunded: 1_200)]
  })
}

test "an earlier build's corrections aren't remembered, but the version that it left is" {
  with_stopped_server(fourth_layout, () => {
    start([])
    expect post("us", 5, [order("10:20", "B-3", 5)]).status() == 409
    expect correct("us", 5, order("10:20", "B-3", 6)).status() == 200
    expect post("us", 5, [order("10:20", "B-3", 7)]).int_at("repeated") == 1
  })
}

// ## Each stage, in small batches

fn Ledger.finish(edit self, stage: UpgradeStage, limit: Int) {
  var next: Text? = ""
  while next is some(cursor) { next = @upgrade(stage, cursor, limit) }
}

test "each of an earlier build's shares gets a row, however many fit in a change" {
  var ledger = Ledger()
  var expected = Map<(Moment, Text, Text), Total>()
  for hour in 1..=4 {
    period = at("0{hour}:00")
    var by_region = Map<Text, Total>()
    for region in 0..hour {
      share = Total { orders: hour, sales: region, refunds: 5, refunded: 6 }
      by_region["{region}"] = share
      expected[(period, "EUR", "{region}")] = share
    }

    ledger.entries.joined_shares.put((period, "EUR"), by_region)
  }

  limit = each(1, 3, 100)
  expect ledger.upgrade(:split_shares, "", limit) is not none
  expect ledger.entries.shares.size() == min(limit, expected.size)
  ledger.finish(:split_shares, limit)
  expect ledger.entries.shares.all().to_map() == expected and not ledger.has_joined_shares()
}

test "refunds that an earlier build held are released after the upgrade, even if it was cut short" {
  var ledger = Ledger()
  for number in 0..5 {
    ledger.pay_back("01:20", "r{number}", ["a", "b"][number % 2], 1 << number)
  }

  ledger.held_by_order.clear()
  if each(false, true) { _ = ledger.upgrade(:list_held_refunds, "", 2) }

  ledger.finish(:list_held_refunds, 2)
  expect ledger.upgrade(:list_held_refunds, "", 2) is none

  ledger.sell("01:10", "a", 500)
  expect ledger.euros("01:00").refunded == 1 + 4 + 16
  expect ledger.held_refunds.all().keys() == ["r1", "r3"]
}

test "what an earlier build counted gets each entry once, even if the upgrade was cut short" {
  var ledger = Ledger()
  for number in 0..5 {
    ledger.sell("0{5 - number}:10", "{number}", 100 << number)
    ledger.pay_back("03:20", "{number}", "{number / 2}", 1 << number)
  }

  expected = replace(edit ledger.entries, Entries())
  _ = ledger.upgrade(:enter_orders, "", each(0, 3, 5))
  _ = ledger.upgrade(:enter_refunds, "", each(0, 3))

  stages = [UpgradeStage.enter_orders, :enter_refunds]
  for stage in stages { ledger.finish(stage, 2) }
  for stage in stages { expect ledger.upgrade(stage, "", 2) is none }

  upgraded = ledger.entries
  expect upgraded.by_period.all().to_list() == expected.by_period.all().to_list()
  expect upgraded.refunds_by_order.all().to_list() == expected.refunds_by_order.all().to_list()
  expect upgraded.shares.all().to_list() == expected.shares.all().to_list()
}
