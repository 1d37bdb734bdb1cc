import ./samples { at }

test "each of an older release's shares gets a row, however many fit in a change" {
  var entries = Entries()
  var expected = Map<(Moment, Text, Text), Total>()
  for hour in 1..=4 {
    period = at("0{hour}:00")
    var by_region = Map<Text, Total>()
    for region in 0..hour {
      share = Total { orders: hour, sales: region, refunds: 5, refunded: 6 }
      by_region["{region}"] = share
      expected[(period, "EUR", "{region}")] = share
    }

    entries.joined_shares.put((period, "EUR"), by_region)
  }

  limit = each(1, 3, 100)
  expect entries.split_joined_shares(limit) and entries.shares.size() == min(limit, expected.size)
  while entries.split_joined_shares(limit) {}
  expect entries.shares.all().to_map() == expected and not entries.has_joined_shares()
}
