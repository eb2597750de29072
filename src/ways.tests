import ./moves { Report }
import ./samples {
  all_from_market, arrival, day, day_of, departure, from_market, holding, none_stayed, trip,
}

fn describe(way: Way) -> Text {
  :move(Passage { document, from, left, doubt }) = way else return "unreported"
  why = if doubt is some(reason) { " {reason.name}" } else { "" }
  "{document} {from} {day_of(left.earliest)}..{day_of(left.latest)}{why}"
}

// The ways into a flock's stays on one holding, as of day 99.
fn ways_to(place: Str, reports: [Report], is_home_named: Bool = true) -> Text {
  home: Holding? = if is_home_named { holding("croft") } else { none }
  found = samples.history("A", home, reports, day(99))
    .lots()
    .filter(lot => lot.stay.holding == holding(place))
    .flat_map(lot => lot.ways_in.map(way => describe(way)))
  Set.of(found).keys().join(", ")
}

test "a move is a way to its destination, and not back" {
  reports = each(trip("M1 croft hill", 1, 2), [departure("M1 croft hill", day(1))])
  expect ways_to("hill", reports) == "M1 croft 1..1"
  expect ways_to("croft", reports) == ""
}

test "where reports disagree, it may have left any of its origins at any of its times" {
  reports = trip("M1 croft hill", 1, 4) + trip("M1 shore park", 3, 4)
  expect ways_to(each("hill", "park"), reports) == "M1 croft 1..3, M1 shore 1..3"
  expect ways_to("hill", trip("M1 croft hill", 5, 3)) == "M1 croft 3..5"
}

test "with no departure it may have left at any time before, unless it took the last sheep" {
  came = Report { ..arrival("M1 croft hill", day(4)), some_stayed: false }
  expect ways_to("hill", [came]) == "M1 croft 4..4"
  expect ways_to("hill", [Report { ..came, some_stayed: true }])
    == "M1 croft 4..4, M1 croft ..4 no_departure"
}

test "a move of over 7 days may have left as late as it arrived" {
  expect ways_to("hill", trip("M1 croft hill", 1, 9)) == "M1 croft 1..1, M1 croft 1..9 overlong"
}

test "one that's dated wholly in the future may have left at any time" {
  expect ways_to("hill", trip("M1 croft hill", 900, 901)) == "M1 croft ..99"
}

test "a flock that turns up came unreported, and so did one whose home isn't named" {
  expect ways_to("hill", trip("M1 hill mart", 1, 2)) == "unreported"
  expect ways_to("croft", trip("M1 croft mart", 1, 2), is_home_named: false) == "unreported"
}

test "so did those that it may have left behind" {
  sale = [from_market(arrival("M1 croft mart", day(2)))]
  lots = samples.history("A", none, sale, day(99)).lots()
  expect (try lots.first_where(lot => lot.stay.doubt == :rest_unsaid)).ways_in == [:unreported]
}

test "a second sale from home only shows that sheep came back if the first took them all" {
  sales = trip("M1 croft mart", 1, 2) + trip("M2 croft mart", 5, 6)
  expect ways_to("croft", none_stayed(sales)) == "unreported"
  expect ways_to("croft", sales) == ""
  expect ways_to("croft", all_from_market(sales)) == ""
}
