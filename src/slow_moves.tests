import ./samples { arrival, day, departure, describe, flock, trip }

fn transit_of(reports: [Report]) -> Text {
  describe(moves.join(reports).flat_map(move => in_transit(flock("A"), move, day(99))))
}

test "a flock is possible at both ends of a move of over 7 days, between its nearest dates" {
  expect transit_of(trip("M1 croft hill", 1, 8)) == ""
  expect transit_of(trip("M1 croft hill", 1, 20) + trip("M1 croft hill", 2, 30))
    == "croft 2..20 overlong, hill 2..20 overlong"
  expect transit_of([departure("M1 croft hill", day(1)), arrival("M1 croft mart", day(9))])
    == "croft 1..9 overlong, hill 1..9 overlong, mart 1..9 overlong"
  expect transit_of(trip("M1 croft hill", 1, 100)) == ""
}
