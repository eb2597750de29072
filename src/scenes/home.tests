// Moves from home that don't say whether some stayed.
import server/scenarios { Peers }
import ../main { FakeFlock, FakeRegisters, at_works, list_for, nine_visits }
import ../moves { Report }
import ../samples {
  all_from_market, all_went, arrival, from_market, none_stayed, october, some_went, went, years_ago,
}
import ./flocks { kept }
import ./reading { holdings_in, outline, visits_in }

with scenarios
with Peers = FakeRegisters {}

fn visitor_at_home() -> FakeFlock {
  kept("B", all_went("B1 HB HA", 10) + all_went("B2 HA HB", 11))
}

// ## One sale

// Ten of A's lambs are sold through the mart, and B comes to their home afterward.
fn lamb_sale(to_mart: Report) -> List<FakeFlock> {
  [kept("A", [to_mart] + went("M2 Mart Buyer", 3, 10)), kept("B", all_went("M1 HB HA", 20))]
}

fn lambs_at_mart() -> Report { arrival("M1 HA Mart", october(2, 9), 10) }

test "a sale that doesn't give some_stayed leaves the flock possible at home" {
  to_mart = each(from_market(lambs_at_mart()), lambs_at_mart())
  expect visits_in(list_for(lamb_sale(to_mart))) == """
    1. Buyer (recorded)
      A, the affected flock, here since 2026-10-03 09:00
    2. HA (possible)
      A, the affected flock, possibly here since 2026-10-02 09:00 [possible: no report tells whether some of A stayed]
      B, possible contact, here since 2026-10-20 09:00
        2026-10-20 09:00 at HA: B was with A [possible: no report tells whether some of A stayed]
    """
}

test "but not if it says that none stayed" {
  whole = Report { ..lambs_at_mart(), some_stayed: false }
  to_mart = each(from_market(whole), whole)
  expect holdings_in(list_for(lamb_sale(to_mart))) == "Buyer (recorded)"
}

// ## Several sales

test "an old sale doesn't let a later one clear the home" {
  sales = years_ago(7, went("A1 HA X", -29, 10))
    + some_went("A2 HA X", -29, 10)
    + all_from_market(went("A3 HA Mart", 2, 10))
  expect holdings_in(list_for([kept("A", sales), visitor_at_home()]))
    == "Mart (recorded), X (possible), HA (possible), HB (possible)"
}

test "a second sale leaves the first buyer only possible, since the home has no count" {
  sales = went("A1 HA X", 2, 10) + went("A2 HA Y", 20, 10)
  expect visits_in(list_for([kept("A", sales), kept("B", [])])) == """
    1. Y (recorded)
      A, the affected flock, here since 2026-10-20 09:00
    2. X (possible)
      A, the affected flock, possibly here since 2026-10-02 09:00 [possible: no departure found for A]
    3. HA (possible)
      A, the affected flock, possibly here since 2026-10-02 08:00 [possible: no report tells whether some of A stayed]
    """
}

test "between two lots from home, the reason is that no report tells whether some stayed" {
  outing = each(List<Report>(), some_went("A3 HA Hill", -9) + all_went("A4 Hill HA", -5))
  flocks = [kept("A", outing + went("A1 HA X", 2, 10) + went("A2 HA Y", 20, 10)), visitor_at_home()]
  expect list_for(flocks, each("--window 0", nine_visits))
    .contains("at HA: B was with A [possible: no report tells whether some of A stayed]\n")
}

// ## Lambs that go to an abattoir

fn ten_to_works() -> List<FakeFlock> { [kept("A", went("A1 HA Works", 2, 10)), visitor_at_home()] }

test "lambs that go to an abattoir leave the ewes possible at home, and so is a later contact" {
  expect visits_in(list_for(ten_to_works(), at_works)) == """
    1. HA (possible)
      A, the affected flock, possibly here since 2026-10-02 08:00 [possible: no report tells whether some of A stayed]
    2. HB (possible)
      B, possible contact, here since 2026-10-11 09:00
        2026-10-10 09:00 at HA: B was with A [possible: no report tells whether some of A stayed]
    """
  expect outline(list_for(ten_to_works(), "{at_works} --visits 9"))
    == "Visits / 1. HA (possible) / 2. HB (possible)"
}

test "that's so whether or not the abattoir is named" {
  expect holdings_in(list_for(ten_to_works())) == "Works (recorded), HA (possible), HB (possible)"
}

test "but not if their move says that none stayed" {
  flocks = [kept("A", all_went("A1 HA Works", 2, 10)), visitor_at_home()]
  expect holdings_in(list_for(flocks, at_works)) == ""
}

test "a contact that sends lambs in that way stays on the list too" {
  flocks = [
    kept("A", all_went("A1 HA HB", 2) + all_went("A2 HB HA", 3)),
    kept("B", went("B1 HB Works", 10, 10)),
  ]
  printed = list_for(flocks, at_works)
  expect holdings_in(printed) == "HA (recorded), HB (possible)"
  expect printed.contains("2. HB (possible)\n  B, possible contact")
}

test "once a home has a count, selling that many clears it, whatever lambs were born there" {
  summer = none_stayed(went("A1 HA Hill", -121, 100) + went("A2 Hill HA", -29, 100))
  printed = list_for([kept("A", summer + went("A3 HA Works", 2, 95)), kept("B", [])], at_works)
  expect printed.contains("Holdings to visit: 0 recorded, 0 possible.\n")
  expect not printed.contains("Discrepancies")
}
