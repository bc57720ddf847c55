import ./helpers { gap_after }

// Two camels that carry 8 jars each, at this well.
fn crossing_at(mile: Size) -> Crossing {
  var crossing = Crossing.new(gap_after(mile), 8)
  for _ in 0..2 { crossing.add_camel() }
  crossing
}

// The gap after mile 113 is 14 miles wide.
fn miles_and_trips(planned: [Offset]) -> List<(Int, Int)> {
  survey(crossing_at(113), planned, stride: 2).map(depot => (depot.mile, depot.trips))
}

test "a gap that one load covers needs no depot" {
  expect survey(crossing_at(89), [2], stride: 2).is_empty()
}

test "each depot needs jars for the herd, and for the shuttles that pass it" {
  // The herd takes 6 jars at each, and a shuttle leaves 2. The 3 that pass the first take 18 more.
  expect miles_and_trips([3, 6]) == [(3, 12), (6, 3)]
}

test "the guide adds depots where the plan stops short, or leaves too long a leg" {
  expect miles_and_trips([]) == [(2, 4), (4, 2), (6, 1)]
  expect miles_and_trips([3]).map(depot => depot.0) == [3, 5, 7]
  expect miles_and_trips([4]).map(depot => depot.0) == [2, 4, 6]
}

test "depots past the last that's needed are ignored" {
  expect miles_and_trips([3, 6, 9, 500]) == miles_and_trips([3, 6])
}

test "jars that are on their way, or in the sand, are counted" {
  var crossing = crossing_at(113)
  depots = survey(crossing, [3, 6], stride: 2)
  expect crossing.send(0, 8, shuttle_trip([], depots[0], 8))
  for _ in 0..=6 {
    expect survey(crossing, [3, 6], stride: 2)[0].trips == 11
    crossing.pass_hour()
  }
}

test "a hopeless plan needs countless trips" {
  expect survey(crossing_at(436_273_009), [], stride: 2)[0].trips == countless
}

test "a shuttle tops up on its way out, and takes just enough on its way back" {
  stops = shuttle_trip([Depot { mile: 2, leg: 2 }], Depot { mile: 5, leg: 3 }, 8)
  expect stops.map(stop => (stop.mile, stop.jars_taken(), stop.jars_left()))
    == [(2, 2, 0), (5, 0, 2), (2, 2, 0), (0, 0, 0)]
}

test "a camel that's crossing takes only what it needs from the last depot" {
  stops = crossing_trip([Depot { mile: 2, leg: 2 }, Depot { mile: 5, leg: 3 }], 12, 8)
  expect stops.map(stop => (stop.mile, stop.jars_taken())) == [(2, 2), (5, 2), (12, 0)]
}
