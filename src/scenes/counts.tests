// Sheep that only the counts show to have been left behind.
import server/scenarios { Peers }
import ../main { FakeFlock, FakeRegisters, list_for, nine_visits }
import ../moves { Animals, Report }
import ../samples {
  all_from_market, all_went, arrival, departure, from_market, none_stayed, october, part_of_flock,
  some_went, went, years_ago,
}
import ./flocks { kept }
import ./reading { holdings_in, outline, visits_in }

with scenarios
with Peers = FakeRegisters {}

// ## Too few leave

// 200 of A go to the hill, and B comes to it after they should have left.
fn hill_grazing(returns: [Report]) -> List<FakeFlock> {
  [kept("A", all_went("M1 HA Hill", 2, 200) + returns), kept("B", all_went("M1 HB Hill", 20))]
}

test "if most of a flock is left on the hill, it's possible there, and so is a later contact" {
  (returned, missing) = each((5, 195), (179, 21))
  printed = list_for(hill_grazing(went("M2 Hill HA", 5, returned)))
  expect visits_in(printed) == """
    1. HA (recorded)
      A, the affected flock, here since 2026-10-05 09:00
    2. Hill (possible)
      A, the affected flock, possibly here since 2026-10-05 08:00 [possible: fewer of A left than came]
      B, possible contact, here since 2026-10-20 09:00
        2026-10-20 09:00 at Hill: B was with A [possible: fewer of A left than came]
    """
  expect printed.ends_with(
    "Discrepancies\n  A, at Hill: a shortfall of {missing} sheep after move M2, 2026-10-05 08:00\n"
  )
}

test "a tenth of them may go unaccounted for" {
  printed = list_for(hill_grazing(went("M2 Hill HA", 5, 180)))
  expect holdings_in(printed) == "HA (recorded)" and not printed.contains("Discrepancies")
}

test "a move that says that none stayed is believed, but its shortfall is shown" {
  printed = list_for(hill_grazing(all_went("M2 Hill HA", 5, 179)))
  expect holdings_in(printed) == "HA (recorded)"
  expect printed.contains("Discrepancies\n  A, at Hill: a shortfall of 21 sheep")
}

test "a later move can make up a shortfall, and take the flock off" {
  visitors = [
    kept("C", all_went("M1 HC Hill", 3) + went("M2 Hill HC", 4)),
    kept("D", all_went("M1 HD Hill", 7) + went("M2 Hill HD", 8)),
  ]
  returns = went("M2 Hill HA", 5, 5) + went("M3 Hill HA", 10, 190)
  printed = list_for(hill_grazing(returns) + visitors)
  expect holdings_in(printed) == "HA (recorded), HC (recorded), HD (possible)"
  expect not printed.contains("B, ") and not printed.contains("Discrepancies")
}

test "where the counts of a move out differ, the largest is taken" {
  miscounted = from_market(arrival("M2 Hill HA", october(5, 9), 20))
  printed = list_for(hill_grazing(went("M2 Hill HA", 5, 200) + [miscounted]))
  expect holdings_in(printed) == "HA (recorded)"
  expect printed.contains("A, move M2: the animal counts differ")
  expect not printed.contains("shortfall")
}

// Half of them go on to the mart. The farm register calls that move M2.
fn half_sold(market_document: Str) -> List<FakeFlock> {
  repeated = all_from_market(went("{market_document} Hill Mart", 5, 100))
  hill_grazing(went("M2 Hill Mart", 5, 100) + repeated)
}

test "a move that both registers report under one number takes its sheep off once" {
  printed = list_for(half_sold("M2"))
  expect visits_in(printed) == """
    1. Mart (recorded)
      A, the affected flock, here since 2026-10-05 09:00
    2. Hill (possible)
      A, the affected flock, possibly here since 2026-10-05 08:00 [possible: fewer of A left than came]
      B, possible contact, here since 2026-10-20 09:00
        2026-10-20 09:00 at Hill: B was with A [possible: fewer of A left than came]
    """
  expect printed.contains("Discrepancies\n  A, at Hill: a shortfall of 100 sheep")
}

test "under two numbers it counts twice, and clears the hill" {
  printed = list_for(half_sold("S2"))
  expect holdings_in(printed) == "Mart (recorded)" and not printed.contains("Discrepancies")
}

test "a contact's shortfall is shown too, but not that of a flock that isn't listed" {
  (date, is_listed) = each((3, true), (6, false))
  lost = all_went("M1 HB Hill", date) + all_went("M2 Hill HB", 7, 30)
  printed =
    list_for([kept("A", all_went("M1 HA Hill", 2) + went("M2 Hill HA", 5)), kept("B", lost)])
  expect printed.contains("B, at Hill: a shortfall of 10 sheep") == is_listed
}

// ## The rest leave later

// B sold 40 through the mart in 2019, in two lots. A grazes its home, and later C visits A's.
fn old_sale(first_lot: Animals) -> List<FakeFlock> {
  sale = some_went("B1 HB Mart", -28)
    + went("B2 Mart X", -27, first_lot)
    + all_went("B3 Mart Y", -26, 40 - first_lot)
  [
    kept("A", all_went("A1 HA HB", 2) + all_went("A2 HB HA", 9)),
    kept("B", years_ago(7, sale)),
    kept("C", all_went("C1 HC HA", 12) + all_went("C2 HA HC", 13)),
  ]
}

test "a sale in two lots puts no other holding in doubt, however few were in the second" {
  flocks = old_sale(each(20, 37))
  expect holdings_in(list_for(flocks))
    == "HA (recorded), HB (recorded), X (recorded), Y (recorded), HC (recorded)"
  expect outline(list_for(flocks, "--window 0 --visits 1 --seen HA"))
    .starts_with("Visits / 1. HB (recorded) / No time for / 2. HC (recorded) / Seen already")
}

test "nor does its second lot carry what the flock had caught elsewhere" {
  sale = some_went("B1 HB Mart", 2) + went("B2 Mart X", 3, 20) + went("B3 Mart Y", 9, 20)
  flocks = [kept("A", all_went("A1 HA HB", 5)), kept("B", sale)]
  expect list_for(flocks, nine_visits).contains("Linked by flock name only\n  X: B\n  Y: B\n")
}

fn between_two_lots(first: Animals, second: Animals) -> List<FakeFlock> {
  lots = went("A2 Hill HA", 5, first) + went("A3 Hill HA", 10, second)
  [
    kept("A", all_went("A1 HA Hill", 2, 200) + lots),
    kept("D", all_went("D1 HD Hill", 7) + all_went("D2 Hill HD", 8)),
  ]
}

test "a contact between the two lots is possible because fewer left than came" {
  (first, second) = each((5, 190), (185, 15))
  printed = list_for(between_two_lots(first, second), each("--window 0", nine_visits))
  expect holdings_in(printed) == "HA (recorded), HD (possible)" and not printed.contains("found")
  expect printed.contains(
    "2026-10-07 09:00 at Hill: D was with A [possible: fewer of A left than came]\n"
  )
}

test "but if too few were left for the second, an arrival is missing" {
  expect list_for(between_two_lots(185, 16))
    .contains("at Hill: D was with A [possible: no arrival found for A]\n")
}

// ## Another lot comes, and a report is missing

// Of 200 on the hill, some come home. The rest follow an hour after 20 more have set out for it.
fn crossing_on_the_hill(first_lot: [Report], rest: Animals) -> List<FakeFlock> {
  lost = some_went("A3 HA Hill", 10, 20)[..1]
  last = none_stayed([
    departure("A4 Hill HA", october(10, 9), rest),
    arrival("A4 Hill HA", october(10, 10), rest),
  ])
  [
    kept("A", some_went("A1 HA Hill", 2, 200) + first_lot + lost + last),
    kept("B", all_went("B1 HB Hill", 20)),
  ]
}

test "a missing arrival doesn't clear a hill, whether the papers or the counts show an earlier lot" {
  (first, rest) = each((150, 50), (185, 15))
  unsaid = went("A2 Hill HA", 5, first)
  first_lot = each(part_of_flock(unsaid), unsaid, none_stayed(unsaid))
  printed = list_for(crossing_on_the_hill(first_lot, rest), each("--window 0", nine_visits))
  expect visits_in(printed) == """
    1. HA (recorded)
      A, the affected flock
    2. Hill (possible)
      A, the affected flock, possibly here since 2026-10-10 08:00 [possible: no arrival found for A]
      B, possible contact, here since 2026-10-20 09:00
        2026-10-20 09:00 at Hill: B was with A [possible: no arrival found for A]
    """
  expect printed.contains("Arrivals not found\n  A, move A3: HA to Hill, 20 animals")
}

test "but if too few of the earlier lot were left to make up the move out, the others had come" {
  flocks = crossing_on_the_hill(went("A2 Hill HA", 5, each(195, 200)), 20)
  expect holdings_in(list_for(flocks)) == "HA (recorded)"
}

test "a missing departure clears a hill where only the counts show an earlier lot" {
  reports = some_went("A1 HA Hill", 2, 200)
    + went("A2 Hill HA", 5, 150)
    + some_went("A3 HA Hill", 10, 30)
    + none_stayed([arrival("A4 Hill HA", october(11, 9), 50)])
  printed = list_for([kept("A", reports), kept("B", all_went("B1 HB Hill", 20))])
  expect holdings_in(printed) == "HA (recorded)"
  expect printed.contains("Discrepancies\n  A, at Hill: a shortfall of 30 sheep")
}
