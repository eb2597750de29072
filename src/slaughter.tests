import ./moves { Report }
import ./samples {
  arrival, day, departure, from_market, holding, none_stayed, part_trip, trip, whole_trip,
}

// The holdings where the flock may have live sheep on that day. "works" and "yard" are abattoirs,
// and it's now day 99.
fn alive_at(reports: [Report], on: Int = 99) -> Text {
  living = samples.history("A", holding("croft"), reports, day(99))
    .living([holding("works"), holding("yard")])
    .filter(stay => stay.start <= day(on) <= stay.end)
  Set.of(living.map(stay => Text(stay.holding))).keys().sorted().join(" ")
}

test "sheep are slaughtered the moment that they arrive, and the rest of the flock lives on" {
  expect alive_at(whole_trip("M1 croft works", 1, 2), on: 1) == "croft"
  expect alive_at(whole_trip("M1 croft works", 1, 2), on: 2) == ""
  expect alive_at(part_trip("M1 croft works", 1, 2)) == "croft"
  expect alive_at(whole_trip("M1 croft Works", 1, 2)) == "Works"
}

test "an arrival is enough, though without some_stayed it leaves the flock possible at home" {
  expect alive_at(none_stayed([arrival("M1 croft works", day(1))])) == ""
  expect alive_at([arrival("M1 croft works", day(1))]) == "croft"
  expect alive_at([from_market(arrival("M1 croft works", day(1)))]) == "croft"
}

test "sheep whose arrival can't be found aren't slaughtered, even if another lot was" {
  lost = Report { ..departure("M2 croft works", day(5)), some_stayed: false }
  expect alive_at([lost]) == "works"
  expect alive_at([lost, arrival("M2 croft works", day(100))]) == "works"
  expect alive_at(part_trip("M1 croft works", 1, 2) + [lost]) == "works"
}

test "any move off an abattoir spares all of the flock's lots there" {
  off = each(
    whole_trip("M2 works croft", 3, 4),
    [arrival("M2 works croft", day(3))],
    [departure("M2 works croft", day(100))],
    [departure("M2 hill croft", day(3)), arrival("M2 works croft", day(3))],
  )
  reports = part_trip("M1 croft works", 1, 2) + off + whole_trip("M3 croft works", 10, 11)
  expect alive_at(reports).contains("works")
}

test "but not at another abattoir" {
  expect alive_at(whole_trip("M1 croft works", 1, 2) + whole_trip("M2 works yard", 3, 4), on: 2)
    == "works"
  expect alive_at(whole_trip("M1 croft works", 1, 2) + whole_trip("M2 works yard", 3, 4)) == ""
}

test "no lot is slaughtered where its flock was first kept" {
  history = samples.history("A", holding("works"), whole_trip("M1 hill works", 1, 2), day(99))
  expect history.living([holding("works")]) == history.stays
}

test "sheep whose destination is disputed are still followed to the other" {
  reports = whole_trip("M1 croft works", 1, 2) + [from_market(arrival("M1 croft mart", day(2)))]
  expect alive_at(reports) == "mart"
}

test "an arrival elsewhere doesn't show that they got to the abattoir" {
  expect alive_at(none_stayed([
    departure("M1 croft works", day(1)),
    arrival("M1 croft mart", day(2)),
  ])) == "mart works"
}

test "sheep that arrived are slaughtered, wherever they came from" {
  expect alive_at([departure("M1 croft works", day(1)), arrival("M1 mart works", day(2))])
    == "croft"
}

test "during a move of over 7 days, they may be alive only at its origin" {
  slow = trip("M1 croft works", 1, 20)
  expect alive_at(slow, on: 10) == "croft"
}
