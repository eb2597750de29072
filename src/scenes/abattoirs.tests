// What --abattoir does to the list and the plan.
import server/scenarios { Behavior, Peers, checkpoint, run_command, set_peer, set_peer_behavior }
import ../main { FakeFlock, FakeRegisters, at_works, list_for, with_registers }
import ../samples { all_from_market, all_went, arrival, from_market, october, some_went }
import ./flocks { kept, market_day, to_mart_and_home, trace_ard }
import ./reading { holdings_in, outline, visits_in }

with scenarios
with Peers = FakeRegisters {}

// Part of B goes to Works on 10 September, and part of A on 2 October.
fn lambs_to_works() -> List<FakeFlock> {
  [kept("A", some_went("A1 HA Works", 2)), kept("B", some_went("B1 HB Works", -20))]
}

test "two lots that went to one abattoir are only a contact if it isn't named" {
  (options, expected) = each(
    (at_works, "HA (recorded)"),
    ("--window 0", "HA (recorded), Works (recorded), HB (recorded)"),
  )
  expect holdings_in(list_for(lambs_to_works(), options)) == expected
}

test "slaughtered sheep leave nothing for those that come within the window" {
  flocks = lambs_to_works() + [kept("C", some_went("C1 HC Works", 5))]
  expect holdings_in(list_for(flocks, "--window 30 --abattoir Works")) == "HA (recorded)"
}

test "nor are they in a plan" {
  flocks = lambs_to_works() + [kept("C", some_went("C1 HC Works", 5))]
  expect outline(list_for(flocks, "--window 30 --abattoir Works --visits 9 --off-island Works"))
    == "Not on the list: Works / Visits / 1. HA (recorded)"
}

fn sold_for_slaughter() -> List<FakeFlock> {
  [to_mart_and_home("A"), kept("B", some_went("B1 HB Mart", 2) + all_went("B2 Mart Works", 3))]
}

test "what they met on the way still counts" {
  expect holdings_in(list_for(sold_for_slaughter(), at_works)) == "HA (recorded), HB (recorded)"
}

test "though it links their home by flock name only" {
  expect outline(list_for(sold_for_slaughter(), "{at_works} --visits 9"))
    == "Visits / 1. HA (recorded) / Linked by flock name only / HB: B"
}

test "a flock with no sheep left drops off, but keeps its place in chains and its discrepancies" {
  miscounted = all_from_market(all_went("B1 HB HA", 2, 38))
  reports =
    all_went("B1 HB HA", 2) + miscounted + all_went("B2 HA HC", 4) + all_went("B3 HC Works", 6)
  (plan, move) =
    each(("", ""), (" --visits 9", "\n    2026-10-04 09:00 at HC: B came from HA on move B2"))
  printed = list_for([kept("A", []), kept("B", reports), kept("C", [])], at_works + plan)
  expect visits_in(printed) == """
    1. HA (recorded)
      A, the affected flock
    2. HC (recorded)
      C, recorded contact
        2026-10-02 09:00 at HA: B was with A{move}
        2026-10-04 09:00 at HC: C was with B
    """
  expect printed.cut_text("C was with B\n\n").1 == """
    Discrepancies
      B, move B1: the animal counts differ
        farm register: HB to HA, 40 animals, departure 2026-10-02 08:00
        farm register: HB to HA, 40 animals, arrival 2026-10-02 09:00
        market register: HB to HA, 38 animals, departure 2026-10-02 08:00
        market register: HB to HA, 38 animals, arrival 2026-10-02 09:00

    """
}

test "its shortfalls and missing arrivals are shown too, but only if a chain leads to it" {
  (date, is_contact) = each((3, true), (6, false))
  lost = all_went("B1 HB Hill", date)[..1] + all_went("B2 Hill Works", 7, 30)
  grazed = all_went("A1 HA Hill", 2) + all_went("A2 Hill HA", 5)
  printed = list_for([kept("A", grazed), kept("B", lost)], at_works)
  expect holdings_in(printed) == "HA (recorded)"
  expect printed.contains("B, at Hill: a shortfall of 10 sheep") == is_contact
  expect printed.contains("Arrivals not found\n  B, move B1: ") == is_contact
}

test "the affected flock's discrepancies are shown, however long ago it was slaughtered" {
  miscounted = from_market(arrival("A1 HA Works", october(-20, 9), 38))
  printed = list_for([kept("A", all_went("A1 HA Works", -20) + [miscounted])], at_works)
  expect holdings_in(printed) == "" and printed.count("A, move A1: the animal counts differ") == 1
}

test "if all of the affected flock was slaughtered, there may be nothing to visit" {
  options = at_works + each("", " --visits 9")
  expect list_for([kept("A", all_went("A1 HA Works", 2))], options) == """
    Contacts of A from 2026-10-01 00:00 to 2027-03-01 09:00 UTC, with a window of 0 days.
    Holdings to visit: 0 recorded, 0 possible.

    Moves of A
      A1: HA to Works, 40 animals, departure 2026-10-02 08:00, arrival 2026-10-02 09:00

    """
}

test "an empty list is marked as incomplete like any other, and an unknown flock gets none" {
  with_registers([kept("A", all_went("A1 HA Works", 2))], scene: () => {
    expect run_command("Z --since 2026-10-01 {at_works}").exit_code == 1

    set_peer("market", :status(503))
    run = run_command("A --since 2026-10-01 {at_works}")
    expect run.exit_code == 3 and run.stdout.starts_with("INCOMPLETE: ")
    expect run.stdout.contains("Holdings to visit: 0 recorded, 0 possible.")
  })
}

fn turned_away(name: Str) -> FakeFlock {
  kept(name, all_went("{name}1 H{name} Works", 2) + all_went("{name}2 Works H{name}", 3))
}

test "lots that are turned away meet each other, but not the slaughtered" {
  flocks = [turned_away("A"), turned_away("B"), kept("C", some_went("C1 HC Works", 2))]
  printed = list_for(flocks, at_works + each("", " --visits 9"))
  expect holdings_in(printed) == "HA (recorded), HB (recorded)" and not printed.contains("HC")
  expect printed.contains("    2026-10-02 09:00 at Works: B was with A\n")
}

test "several abattoirs may be named, and their names are compared exactly" {
  (name, expected) =
    each(("Works", "HA (recorded)"), ("works", "HA (recorded), Works (recorded), HB (recorded)"))
  var flocks = lambs_to_works()
  flocks[0].reports.append(some_went("A2 HA Yard", 4))
  expect holdings_in(list_for(flocks, "--window 0 --abattoir {name} --abattoir Yard")) == expected
}

test "an abattoir that the registers don't have changes nothing" {
  command = trace_ard + each("", " --visits 2")
  with_registers(market_day(), scene: () => {
    expect run_command("{command} --abattoir Works") == run_command(command)
  })
}

test "one that no register could give is a wrong option" {
  with_registers(lambs_to_works(), scene: () => {
    for name in [`""`, `"Works "`] {
      expect run_command("A --since 2026-10-01 --window 0 --abattoir {name}").exit_code == 2
    }
  })
}

test "an arrival at an abattoir that can't be found doesn't clear the flock" {
  lost = kept("B", all_went("B1 HB Mart", 2) + all_went("B2 Mart Works", 3)[..1])
  printed = list_for([to_mart_and_home("A"), lost], at_works + each("", " --visits 9"))
  expect holdings_in(printed) == "HA (recorded), Works (possible)"
  expect printed.contains("Arrivals not found\n  B, move B2: ")
}

test "a flock that's listed at an abattoir with no move may have met a lot that was turned away" {
  with_registers([turned_away("A")], scene: () => {
    body = `{"holding":"Works","flocks":["G"]}`
    set_peer_behavior("market", Behavior { path: "/flocks?holding=Works", body })
    printed = run_command("A --since 2026-10-01 {at_works}").stdout
    expect printed.contains("G, possible contact [possible: no arrival found for G]")
  })
}

test "the registers aren't asked who else was slaughtered" {
  with_registers(lambs_to_works(), scene: () => {
    since = checkpoint()
    expect run_command("A --since 2026-10-01 {at_works}").exit_code == 0
    expect since.outgoing_calls("GET /flocks?holding=Works").is_empty()
  })
}
