import ./leftovers { to_the_hill, trip }
import ./moves { Report }
import ./samples { arrival, day, departure, document, from_market, holding }

// Why M3 is a later lot, if it is one.
fn supply_after(reports: [Report]) -> Supply? {
  find([holding("croft")], counts.traffic_of(moves.join(reports), day(99))).get(document("M3"))
}

test "a move isn't a later lot if one of its reports dates it before the other left" {
  lots = to_the_hill() + trip("M2 hill croft", 5, 100) + trip("M3 hill mart", 7, 100)
  (on, expected) = each<(Int, Supply?)>((6, :enough_left), (4, none))
  expect supply_after(lots + [from_market(departure("M3 hill mart", day(on), 100))]) == expected
}

test "a home with no count may have had any number left" {
  expect supply_after(trip("M2 croft hill", 5, 1) + trip("M3 croft mart", 7, 500))
    == :uncounted_home
}
