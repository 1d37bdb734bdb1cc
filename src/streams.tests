import ./samples { at, marker }

type SmallSequence = Int where 1 <= it <= 12

test "the holes are exactly the runs of missing numbers" (arrivals: List<SmallSequence>) {
  var streams = Streams(), seen = Set<Int>()
  streams.add_region("eu")
  for sequence in arrivals {
    expect streams.receive("eu", sequence, marker("01:00"), at("09:00")) == not seen.has(sequence)
    seen.add(sequence)
  }

  var expected = List<Hole>(), previous = 0
  for sequence in seen.keys().sorted() {
    if sequence > previous + 1 {
      expected.push(Hole { first: previous + 1, last: sequence - 1 })
    }

    previous = sequence
  }

  expect streams.holes_from("eu", 1, 100) == expected
  expect streams.missing_count("eu") == expected.sum(hole => hole.last - hole.first + 1)
}
