// The plan that --visits prints.
import server/scenarios { Peers, run_command, set_peer }
import ../main { FakeFlock, FakeRegisters, list_for, nine_visits, with_registers }
import ../moves { Report }
import ../samples { all_went, some_went, went }
import ./flocks { kept, to_mart_and_home }
import ./reading { holdings_in, outline, visits_in }

with scenarios
with Peers = FakeRegisters {}

// B's lambs meet A at the mart. N shares B's home, and never moves.
fn autumn_sale(onward: [Report]) -> List<FakeFlock> {
  [
    to_mart_and_home("A"),
    kept("B", some_went("B1 HB Mart", 2) + onward),
    FakeFlock { name: "N", home: "HB" },
  ]
}

fn sold() -> List<Report> { all_went("B2 Mart Buyer", 3) }

// ## Where the complaint is carried

test "a croft whose lambs never came home is linked by flock name only" {
  expect list_for(autumn_sale(sold()), nine_visits) == """
    Contacts of A from 2026-10-01 00:00 to 2027-03-01 09:00 UTC, with a window of 0 days.
    Holdings to visit: 2 recorded, 0 possible.

    Visits

    1. HA (recorded)
      A, the affected flock, here since 2026-10-03 09:00

    2. Buyer (recorded)
      B, recorded contact, here since 2026-10-03 09:00
        2026-10-02 09:00 at Mart: B was with A
        2026-10-03 09:00 at Buyer: B came from Mart on move B2

    Linked by flock name only
      HB: B, N

    Moves of A
      A1: HA to Mart, 40 animals, departure 2026-10-02 08:00, arrival 2026-10-02 09:00
      A2: Mart to HA, 40 animals, departure 2026-10-03 08:00, arrival 2026-10-03 09:00

    """
}

test "without --visits, it's on the list like the others" {
  expect holdings_in(list_for(autumn_sale(sold())))
    == "HA (recorded), HB (recorded), Buyer (recorded)"
}

test "lambs that come home bring it to the others from then" {
  printed = list_for(autumn_sale(sold() + all_went("B3 Buyer HB", 10)), nine_visits)
  expect outline(printed) == "Visits / 1. HA (recorded) / 2. HB (recorded)"
  expect visits_in(printed).cut_text("2. HB (recorded)\n").1 == """
      B, recorded contact
        2026-10-02 09:00 at Mart: B was with A
        2026-10-03 09:00 at Buyer: B came from Mart on move B2
        2026-10-10 09:00 at HB: B came from Buyer on move B3
      N, recorded contact
        2026-10-02 09:00 at Mart: B was with A
        2026-10-03 09:00 at Buyer: B came from Mart on move B2
        2026-10-10 09:00 at HB: B came from Buyer on move B3
        2026-10-10 09:00 at HB: N was with B
    """
}

test "a lot that left home before they came doesn't carry it" {
  onward = sold() + all_went("B3 Buyer HB", 10) + some_went("B4 HB Hill", 8)
  expect outline(list_for(autumn_sale(onward), nine_visits))
    == "Visits / 1. HA (recorded) / 2. HB (recorded) / Linked by flock name only / Hill: B"
}

test "one that left afterward does" {
  onward = sold() + all_went("B3 Buyer HB", 10) + some_went("B4 HB Hill", 12)
  expect visits_in(list_for(autumn_sale(onward), nine_visits)).cut_text("3. ").1 == """
    Hill (recorded)
      B, recorded contact, here since 2026-10-12 09:00
        2026-10-02 09:00 at Mart: B was with A
        2026-10-03 09:00 at Buyer: B came from Mart on move B2
        2026-10-10 09:00 at HB: B came from Buyer on move B3
        2026-10-12 09:00 at Hill: B came from HB on move B4
    """
}

fn shared_park() -> List<FakeFlock> {
  lambs = all_went("B2 Mart Park", 3) + all_went("B3 Park Buyer", 5)
  autumn_sale(lambs + some_went("B4 HB Park", 7) + all_went("B5 Park HB", 9))
}

test "a flock can pick it up from ground that its own sheep have left" {
  printed = list_for(shared_park(), "--window 3 --visits 9")
  expect outline(printed) == "Visits / 1. HA (recorded) / 2. Buyer (recorded) / 3. HB (recorded)"
  expect visits_in(printed).cut_text("3. HB (recorded)\n").1?.cut_text("\n  N").0 == """
      B, recorded contact
        2026-10-02 09:00 at Mart: B was with A
        2026-10-03 09:00 at Park: B came from Mart on move B2
        2026-10-07 09:00 at Park: B grazed after B, which left 2026-10-05 08:00
        2026-10-09 09:00 at HB: B came from Park on move B5
    """
}

test "but only within the window" {
  expect outline(list_for(shared_park(), "--window 2 --visits 9"))
    == "Visits / 1. HA (recorded) / 2. Buyer (recorded) / Linked by flock name only / HB: B, N"
}

test "lambs whose arrival is missing may have brought it home, from when they set out" {
  printed = list_for(autumn_sale(all_went("B2 Mart HB", 3)[..1]), nine_visits)
  expect outline(printed) == "Visits / 1. HA (recorded) / 2. HB (possible)"
  expect visits_in(printed).cut_text("2. HB (possible)\n").1 == """
      B, possible contact
        2026-10-02 09:00 at Mart: B was with A
        2026-10-03 08:00 at HB: B came from Mart on move B2 [possible: no arrival found for B]
      N, possible contact
        2026-10-02 09:00 at Mart: B was with A
        2026-10-03 08:00 at HB: B came from Mart on move B2 [possible: no arrival found for B]
        2026-10-03 08:00 at HB: N was with B [possible: no arrival found for B]
    """
  expect printed.contains("Arrivals not found\n  B, move B2: ")
}

test "a chain that's only possible through sheep that were left behind says so" {
  onward = all_went("B2 Mart Hill", 3) + went("B3 Hill Buyer", 5, 5) + some_went("B4 HB Hill", 7)
  expect visits_in(list_for(autumn_sale(onward), nine_visits)).cut_text("3. ").1 == """
    Hill (possible)
      B, possible contact, here since 2026-10-07 09:00 [possible: fewer of B left than came]
        2026-10-02 09:00 at Mart: B was with A
        2026-10-03 09:00 at Hill: B came from Mart on move B2
    """
}

test "so does one through a move that may have left later than it's dated" {
  slow = [some_went("B4 HB Hill", 5)[0], some_went("B4 HB Hill", 20)[1]]
  expect list_for(autumn_sale(all_went("B2 Mart HB", 10) + slow), nine_visits).contains(
    "2026-10-10 09:00 at Hill: B came from HB on move B4 [possible: a move of B is dated as taking over 7 days]\n"
  )
}

// ## Headings and options

fn busy_sale() -> List<FakeFlock> {
  visitor = kept("E", all_went("E1 HE HC", 5) + all_went("E2 HC HE", 6))
  autumn_sale(sold()) + [to_mart_and_home("C"), to_mart_and_home("D"), visitor]
}

test "a plan with all five headings" {
  printed =
    list_for(busy_sale(), "--window 0 --visits 2 --seen HA --off-island Buyer --off-island Oban")
  expect printed.contains("Holdings to visit: 2 recorded, 0 possible.\nNot on the list: Oban\n")
  expect outline(printed)
    == "Not on the list: Oban / Visits / 1. HC (recorded) / 2. HD (recorded) / "
      + "No time for / 3. HE (recorded) / Off the island / 4. Buyer (recorded) / "
      + "Seen already / HA: A / Linked by flock name only / HB: B, N"
}

test "chains run through holdings that have been seen" {
  options = "--window 0 --visits 2 --seen HA --seen HC --off-island Buyer --off-island HB"
  printed = list_for(busy_sale(), options)
  expect outline(printed)
    == "Visits / 1. HD (recorded) / 2. HE (recorded) / Off the island / 3. Buyer (recorded) / "
      + "Seen already / HA: A / HC: C / Linked by flock name only / HB: B, N"
  expect printed.contains("2026-10-05 09:00 at HC: E was with C\n")
}

test "holdings that are equally urgent go by their characters' codes" {
  lots = ["a", "Z", "H2", "H10"].flat_map(place => some_went("M{place} HA {place}", 2))
  expect outline(list_for([kept("A", lots), kept("B", [])], "--window 0 --visits 2"))
    == "Visits / 1. H10 (recorded) / 2. H2 (recorded) / "
      + "No time for / 3. HA (recorded) / 4. Z (recorded) / 5. a (recorded)"
}

test "a plan needs a visit, and its other options need a plan" {
  with_registers(autumn_sale(sold()), scene: () => {
    for options in ["--visits 0", "--visits -1", "--seen HA", "--off-island Buyer"] {
      expect run_command("A --since 2026-10-01 --window 0 {options}").exit_code == 2
    }
  })
}

test "a plan is marked as incomplete, as a list is" {
  with_registers(autumn_sale(sold()), scene: () => {
    set_peer("market", :status(503))
    run = run_command("A --since 2026-10-01 {nine_visits}")
    expect run.exit_code == 3 and run.stdout.starts_with("INCOMPLETE: ")
    expect run.stdout.contains("Linked by flock name only\n  HB: B, N\n")
  })
}
