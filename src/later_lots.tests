import ./moves { Report }
import ./samples { all_went, day, departure, document, from_market, holding, october, went }

// Why M3 is a later lot, if it is one.
fn supply_after(reports: [Report]) -> Supply? {
  find([holding("croft")], counts.traffic_of(moves.join(reports), day(99))).get(document("M3"))
}

test "a move isn't a later lot if one of its reports dates it before the other left" {
  lots =
    all_went("M1 croft hill", 1, 200) + went("M2 hill croft", 5, 100) + went("M3 hill mart", 7, 100)
  (on, expected) = each<(Int, Supply?)>((6, :enough_left), (4, none))
  expect supply_after(lots + [from_market(departure("M3 hill mart", october(on, 8), 100))])
    == expected
}

test "a home with no count may have had any number left" {
  expect supply_after(went("M2 croft hill", 5, 1) + went("M3 croft mart", 7, 500))
    == :uncounted_home
}
