import ./moves { Report }
import ./samples { arrival, day, departure, from_market, holding }

fn whole(reports: [Report]) -> List<Report> {
  reports.map(report => Report { ..report, some_stayed: false })
}

fn trip(route: Str, on: Int) -> List<Report> {
  whole([departure(route, day(on)), arrival(route, day(on + 1))])
}

fn part(reports: [Report]) -> List<Report> {
  reports.map(report => Report { ..report, some_stayed: true })
}

// The holdings where the flock may have live sheep on that day. "works" and "yard" are abattoirs,
// and it's now day 99.
fn alive_at(reports: [Report], on: Int = 99) -> Text {
  living = samples.history("A", holding("croft"), reports, day(99))
    .living([holding("works"), holding("yard")])
    .filter(stay => stay.start <= day(on) <= stay.end)
  Set.of(living.map(stay => Text(stay.holding))).keys().sorted().join(" ")
}

test "sheep are slaughtered the moment that they arrive, and the rest of the flock lives on" {
  expect alive_at(trip("M1 croft works", 1), on: 1) == "croft"
  expect alive_at(trip("M1 croft works", 1), on: 2) == ""
  expect alive_at(part(trip("M1 croft works", 1))) == "croft"
  expect alive_at(trip("M1 croft Works", 1)) == "Works"
}

test "an arrival is enough, though without some_stayed it leaves the flock possible at home" {
  expect alive_at(whole([arrival("M1 croft works", day(1))])) == ""
  expect alive_at([arrival("M1 croft works", day(1))]) == "croft"
  expect alive_at([from_market(arrival("M1 croft works", day(1)))]) == "croft"
}

test "sheep whose arrival can't be found aren't slaughtered, even if another lot was" {
  lost = Report { ..departure("M2 croft works", day(5)), some_stayed: false }
  expect alive_at([lost]) == "works"
  expect alive_at([lost, arrival("M2 croft works", day(100))]) == "works"
  expect alive_at(part(trip("M1 croft works", 1)) + [lost]) == "works"
}

test "any move off an abattoir spares all of the flock's lots there" {
  off = each(
    trip("M2 works croft", 3),
    [arrival("M2 works croft", day(3))],
    [departure("M2 works croft", day(100))],
    [departure("M2 hill croft", day(3)), arrival("M2 works croft", day(3))],
  )
  reports = part(trip("M1 croft works", 1)) + off + trip("M3 croft works", 10)
  expect alive_at(reports).contains("works")
}

test "but not at another abattoir" {
  expect alive_at(trip("M1 croft works", 1) + trip("M2 works yard", 3), on: 2) == "works"
  expect alive_at(trip("M1 croft works", 1) + trip("M2 works yard", 3)) == ""
}

test "no lot is slaughtered where its flock was first kept" {
  history = samples.history("A", holding("works"), trip("M1 hill works", 1), day(99))
  expect history.living([holding("works")]) == history.stays
}

test "sheep whose destination is disputed are still followed to the other" {
  reports = trip("M1 croft works", 1) + [from_market(arrival("M1 croft mart", day(2)))]
  expect alive_at(reports) == "mart"
}

test "an arrival elsewhere doesn't show that they got to the abattoir" {
  expect alive_at(whole([departure("M1 croft works", day(1)), arrival("M1 croft mart", day(2))]))
    == "mart works"
}

test "sheep that arrived are slaughtered, wherever they came from" {
  expect alive_at([departure("M1 croft works", day(1)), arrival("M1 mart works", day(2))])
    == "croft"
}

test "during a move of over 7 days, they may be alive only at its origin" {
  slow = [departure("M1 croft works", day(1)), arrival("M1 croft works", day(20))]
  expect alive_at(slow, on: 10) == "croft"
}
