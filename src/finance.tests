import server/scenarios { anonymous }
import server/two_worlds
import ./samples { marker, order, refund }
import ./scenes { client, correct, post, range, with_server }

with scenarios

test "finance can't tell what has happened since the last final period" {
  set_time_limit(120s)
  two_worlds.run(with_server, worlds => {
    _ = post("eu", 1, [order("01:10", "a", 500), marker("02:00")])
    _ = post("us", 1, [refund("01:20", "final", "a", 100), marker("02:00")])
    provisional = [
      order("02:00", "open", 7, "USD"),
      order("01:20", "late", 30),
      order("01:10", "a", 501),
      refund("01:30", "counted", "a", 200),
      refund("01:30", "held", "unknown", 9),
      marker("04:00"),
    ]
    _ = worlds.secretly(
      owner: client("operations"),
      outsiders: [client("finance"), anonymous()],
      () => {
        _ = post("us", 4, [order("01:40", "corrected", 60)])
        expect correct("us", 4, marker("02:00")).status() == 200
        post("eu", 3, provisional)
      },
    )

    hours = ["01:00", "02:00", "03:00"]
    ranges = hours.flat_map(from => hours.map(to => range(from, to)))
    worlds.also_get(ranges.map(query => "/totals/final?{query}"))
    worlds.also_get(ranges.map(query => "/totals/final?{query}&region=eu"))
    for filter in ["limit=1", "limit=2", "region=eu", "currency=USD", "moved=true"] {
      worlds.also_get(ranges.map(query => "/entries/final?{query}&{filter}"))
    }

    for id in ["a", "open", "late", "unknown", "corrected"] {
      worlds.also_get([1, 2, 3].map(limit => "/entries/final?order_id={id}&limit={limit}"))
    }

    worlds.also_get(["/totals/provisional?{range("01:00", "03:00")}"])
  })
}
