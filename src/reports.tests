import server/scenarios
import ./samples { order }
import ./scenes { client, post, provisional, with_server }

with scenarios

test "an order that another region replays counts once" {
  with_server(() => {
    _ = post("eu", 1, [order("01:10", "a", 500)])
    _ = post("us", 1, [order("01:10", "a", 500), order("01:20", "b", 30)])
    expect provisional("01:00", "02:00").int_at("totals.0.sales") == 530
    expect client("operations").get("/status").int_at("duplicates_removed") == 1
  })
}

test "a report has just its range, and keeps currencies apart" {
  with_server(() => {
    _ = post("eu", 1, [order("00:59", "a", 1), order("02:10", "b", 20), order("03:00", "c", 300)])
    _ = post("us", 1, [order("01:00", "d", 4_000, "USD"), order("02:59", "e", 50_000, "USD")])
    reply = provisional("01:00", "03:00")
    expect reply.text_at("totals.0.currency") == "EUR" and reply.int_at("totals.0.sales") == 20
    expect reply.int_at("totals.1.orders") == 2 and reply.int_at("totals.1.sales") == 54_000
    expect reply.int_at("periods.size") == 2
    expect reply.text_at("periods.1.start") == "2027-03-01T02:00:00Z"
    expect reply.int_at("periods.1.totals.1.sales") == 50_000
  })
}

test "a range has to be of whole periods, in order" {
  with_server(() => {
    expect provisional("01:30", "03:00").status() == 400
    expect provisional("01:00", "02:30").status() == 400
    expect provisional("03:00", "01:00").status() == 400
  })
}
