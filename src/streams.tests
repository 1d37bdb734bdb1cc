import ./merging
import ./rule_checks { rule_broken_by }
import ./samples { at, marker, needing, order }
import ./state { State }

type SmallSequence = Int where 1 <= it <= 12

test "the holes are exactly the runs of missing numbers" (arrivals: List<SmallSequence>) {
  var streams = Streams(), seen = Set<Int>()
  streams.add_region("eu")
  for sequence in arrivals {
    expect streams.receive("eu", sequence, marker("01:00"), at("09:00")) == not seen.has(sequence)
    seen.add(sequence)
  }

  var expected = List<Hole>(), previous = 0
  for sequence in seen.keys().sorted() {
    if sequence > previous + 1 {
      expected.push(Hole { first: previous + 1, last: sequence - 1 })
    }

    previous = sequence
  }

  expect streams.holes_from("eu", 1, 100) == expected
  expect streams.missing_count("eu") == expected.sum(hole => hole.last - hole.first + 1)
}

fn three_regions() -> Streams {
  var streams = Streams()
  for region in ["asia", "eu", "us"] { streams.add_region(region) }
  streams
}

fn Streams.deliver(edit self, region: Str, sequence: Sequence, event: Event) {
  _ = @receive(region, sequence, event, at("09:00"))
  var state = State { streams: copy self }
  merging.advance(edit state)
  self = state.streams
}

fn Streams.point(self) -> List<Int> { @regions.all().values().map(stream => stream.merged) }

test "a marker behind a hole vouches for nothing" {
  var streams = three_regions()
  streams.deliver("eu", 2, marker("02:00"))
  expect streams.stream("eu").vouched_before == Moment.epoch()
  expect streams.holdup("eu") == :hole(Hole { first: 1, last: 1 })

  streams.deliver("eu", 1, order("01:10", "a", 500))
  expect streams.stream("eu").vouched_before == at("02:00")
  expect streams.holdup("eu") == :marker
}

test "neither an earlier marker nor an order moves what a region has vouched for" {
  var streams = three_regions()
  streams.deliver("eu", 1, marker("02:00"))
  streams.deliver("eu", 2, marker("01:00"))
  streams.deliver("eu", 3, order("03:00", "a", 500))
  expect streams.stream("eu").vouched_before == at("02:00")
}

test "an event waits for all that it depends on, and for what those wait for" {
  var streams = three_regions()
  streams.deliver("eu", 1, marker("01:00"))
  streams.deliver("asia", 1, needing("us", 1, needing("eu", 1, marker("01:00"))))
  streams.deliver("asia", 2, marker("02:00"))
  streams.deliver("us", 1, needing("eu", 2, marker("01:00")))
  expect streams.point() == [0, 1, 0]
  expect streams.holdup("asia") is :dependency(held) and held.depends_on.region == "us"

  streams.deliver("eu", 2, marker("01:00"))
  expect streams.point() == [2, 2, 1]
}

test "regions that wait for each other are told apart from one that waits for them" {
  var streams = three_regions()
  streams.deliver("asia", 1, needing("eu", 1, marker("01:00")))
  streams.deliver("eu", 1, needing("us", 1, marker("01:00")))
  streams.deliver("us", 1, needing("eu", 1, marker("01:00")))
  expect streams.point() == [0, 0, 0]
  expect streams.holdup(each("eu", "us")) is :circular_dependency(_)
  expect streams.holdup("asia") is :dependency(_)
}

test "regions wait for each other even if one is also waiting for a third" {
  var streams = three_regions()
  streams.deliver("eu", 1, needing("us", 1, needing("asia", 1, marker("01:00"))))
  streams.deliver("us", 1, needing("eu", 1, marker("01:00")))
  expect streams.holdup("eu") is :circular_dependency(held) and held.depends_on.region == "us"
  expect streams.holdup("us") is :circular_dependency(_)
}

// ## The store's rules

// Event 1 of "eu" is merged, and a marker at 3 and an order at 4 are waiting. The marker was
// corrected to 00:30, and back to 01:00.
fn two_events_waiting() -> State {
  var streams = three_regions()
  for sequence in [1, 3] { streams.deliver("eu", sequence, marker("01:00")) }
  streams.deliver("eu", 4, order("01:10", "a", 500))
  for clock in ["00:30", "01:00"] { streams.replace(3, marker(clock)) }
  State { streams }
}

fn Streams.replace(edit self, sequence: Sequence, event: Event) {
  _ = @correct("eu", sequence, event, at("09:00")) catch _ { panic("it can be corrected") }
}

test "the rules protect what has arrived" {
  before = two_events_waiting()
  lost = "no region or event is lost"
  expect rule_broken_by(before, state => state.streams.regions.remove("us")) == lost
  expect rule_broken_by(before, state => state.streams.events.remove(("eu", 3))) == lost
  expect rule_broken_by(before, state => state.streams.events.put(("eu", 1), marker("02:00")))
    == lost
  expect rule_broken_by(before, state => state.streams.replace(3, marker("02:00"))) is none
  expect rule_broken_by(before, state => state.streams.events.put(("us", 1), marker("02:00")))
    == "a region writes only its own events"
}

test "the rules let only an order's dependencies change without a notice" {
  before = two_events_waiting()
  redirected = needing("us", 1, order("01:10", "a", 500))
  expect rule_broken_by(before, state => state.streams.replace(4, redirected)) is none

  other = each(marker("01:10"), order("01:11", "a", 500), order("01:10", "a", 501))
  expect rule_broken_by(before, state => state.streams.events.put(("eu", 4), other))
    == "a replaced order or refund leaves a notice"
}

test "the rules remember every correction, and refuse an earlier one" {
  before = two_events_waiting()
  undone = "no retry undoes a correction"
  unrecorded_or_earlier = marker(each("02:00", "00:30"))
  expect rule_broken_by(before, state => state.streams.events.put(("eu", 3), unrecorded_or_earlier))
    == undone

  version = ("eu", 3, marker("00:30").fingerprint())
  expect rule_broken_by(before, state => state.streams.versions.remove(version)) == undone
  expect rule_broken_by(before, state => state.streams.versions.put(version, :post)) == undone
}
