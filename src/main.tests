import json
import shlex
import tasks
import server/scenarios {
  anonymous, becomes_true, kill, power_loss, run_command, set_disk_fault, start, start_command,
  wait,
}
import ./events { Event }
import ./samples { marker, order, refund, retirement }
import ./scenes { client, final, get_status, line, lines_of, post, token_list, with_server }

with scenarios

test "only operations staff see the status" {
  with_server(() => {
    expect get_status().text_at("regions.1.region") == "us"
    expect client("finance").get("/status").status() == 403
    expect client("eu").get("/status").status() == 403
    expect client("stranger").get("/status").status() == 401
    expect anonymous().get("/status").status() == 401
  })
}

test "a region stays when its token is taken away" {
  with_server(() => {
    start(["REGION_TOKENS={token_list(["asia", "eu"])}"])
    expect get_status().int_at("regions.size") == 3
  })
}

test "a region with a slash in its name can use its stream" {
  with_server(() => {
    start(["REGION_TOKENS={token_list(["eu", "eu/west"])}"])
    path = "/regions/eu%2Fwest"
    expect post("eu/west", 2, [marker("01:00")]).status() == 200
    expect client("eu/west").put("{path}/events/2", json.encode(marker("02:00"))).status() == 200
    expect client("eu/west").get(path).int_at("missing") == 1
    expect client("eu").get(path).status() == 403
  })
}

test "a region may have any ordinary name" {
  with_server(() => {
    names = ["eu-west-1", "us_1.shop.example", "São Paulo", "東京.2"]
    start(["REGION_TOKENS={token_list(names)}"])
    for name in names { expect post(name, 1, [marker("01:00")]).status() == 200 }
  })
}

// Every ASCII character, some that aren't, and every short run of those that a path gives a
// meaning.
fn odd_names() -> List<Text> {
  pieces = ["", "a", ".", "/", "\\", "..", ";", " ", "%2E", "%2F"]
  runs = pieces.flat_map(a => pieces.flat_map(b => pieces.map(c => "{a}{b}{c}")))
  characters = List.filled_by(127, i => "{Char(u8(i + 1))}")
  others: List<Text> = ["é", "e\u{301}", "\u{85}", "\u{202e}", "東京", "é".repeat(127)]
  Set.of(runs + characters + others).keys()
}

test "whatever its name, a region is either refused at the start or able to retire" {
  set_time_limit(120s)
  with_server(() => {
    kill()
    for name in odd_names() {
      server = start_command("REGION_TOKENS={shlex.quote(token_list([name]))}")
      if server.wait_for_exit(1s) == 2 { continue }
      expect post(name, 1, [retirement("01:00")]).status() == 200
      server.signal(:kill)
    }

    // A name that was refused has left nothing behind.
    start([])
    for region in ["eu", "us"] { _ = post(region, 1, [marker("02:00")]) }
    expect final("01:00", "02:00").status() == 200
  })
}

test "the server won't start if one caller has two roles" {
  with_server(() => {
    kill()
    outcome = run_command("FINANCE_TOKENS={token_list([each("operations", "eu")])}")
    expect outcome.exit_code == 2
    expect run_command("OPERATIONS_TOKENS={token_list(["eu"])}").exit_code == 2
  })
}

test "a backlog too long for one change is merged in the background, even after a crash" {
  set_time_limit(120s)
  with_server(() => {
    for first in [2, 1_002, 2_002] {
      _ = post("eu", first, List.filled_by(1_000, i => order("01:10", "{first + i}", 1)))
    }

    _ = post("eu", 3_002, [marker("02:00")])
    _ = post("us", 1, [marker("02:00")])
    expect post("eu", 1, [order("01:10", "1", 1)]).text_at("stream.held_up_by.type") == "backlog"
    kill()
    start([])
    expect becomes_true(5s, () => final("01:00", "02:00").status() == 200)
    expect final("01:00", "02:00").int_at("totals.0.orders") == 3_001
  })
}

test "a period stays open through a long release, which outlasts a full disk and a power loss" {
  set_time_limit(120s)
  with_server(() => {
    for first in [1, 1_001, 2_001] {
      _ = post("us", first, List.filled_by(1_000, i => refund("01:20", "{first + i}", "a", 1)))
    }

    _ = post("us", 3_001, [marker("02:00")])
    expect post("eu", 1, [order("01:10", "a", 5_000), marker("02:00")]).status() == 200
    set_disk_fault(:full)
    wait(5s)
    expect final("01:00", "02:00").status() == 409

    set_disk_fault(:ok)
    if each(false, true) {
      power_loss()
      start([])
    }

    expect becomes_true(2m, () => final("01:00", "02:00").status() == 200)
    expect lines_of(final("01:00", "02:00"))
      == [line("EUR", orders: 1, sales: 5_000, refunds: 3_000, refunded: 3_000)]
  })
}

// Both regions send the same order and refund, as after a failover, and one order of their own.
fn failover_batch(region: Str) -> List<Event> {
  [
    order("01:10", "a", 500),
    refund("01:20", "r", "a", 200),
    order("01:30", region, 1),
    marker("02:00"),
  ]
}

test "whatever fails while two regions post, nothing acknowledged is lost or counted twice" {
  set_time_limit(5m)
  with_server(() => {
    regions = ["eu", "us"]
    replies = simulate(() => {
      tasks.map_index(2, i => post(regions[i], 1, failover_batch(regions[i])))
    })

    for i, region in regions {
      retry = post(region, 1, failover_batch(region))
      expect retry.status() == 200
      if replies[i].end is :status(200) { expect retry.int_at("stored") == 0 }
    }

    expect lines_of(final("01:00", "02:00"))
      == [line("EUR", orders: 3, sales: 502, refunds: 1, refunded: 200)]
  })
}

test "whatever fails, a report that finance was once given stays the same" {
  set_time_limit(5m)
  with_server(() => {
    _ = post("eu", 1, [order("01:10", "a", 500), marker("02:00")])

    // The late order is in the report only if it's merged before the marker.
    replies = simulate(() => tasks.map_index(2, i => {
      _ = if i == 0 {
        post("us", 1, [marker("02:00")])
      } else {
        post("eu", 3, [order("01:20", "late", 30)])
      }

      final("01:00", "02:00")
    }))

    power_loss()
    start([])
    expect post("eu", 3, [order("01:20", "late", 30), order("01:30", "later", 1)]).status() == 200
    for given in replies {
      if given.end is :status(200) { expect final("01:00", "02:00").body == given.body }
    }
  })
}

test "finance still gets its report after a restart on a full disk" {
  with_server(() => {
    _ = post("eu", 1, [order("01:10", "a", 500), refund("01:20", "r", "b", 1), marker("02:00")])
    _ = post("us", 1, [marker("02:00")])
    set_disk_fault(:full)
    kill()
    start([])
    expect post("us", 2, [marker("03:00")]).status() == 507
    expect final("01:00", "02:00").int_at("totals.0.sales") == 500
  })
}
