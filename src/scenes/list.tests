// The list, and what it makes of reports that are missing or at odds.
import server/scenarios {
  Behavior, CommandResult, Peers, checkpoint, run_command, set_peer_behavior,
}
import ../main { FakeFlock, FakeRegisters, list_for, with_registers }
import ../moves { Report }
import ../samples {
  all_went, arrival, day, departure, from_market, none_stayed, october, part_of_flock, some_went,
  went,
}
import ./flocks { handed_over, kept, market_day, trace_ard }
import ./reading { holdings_in, visits_in }

with scenarios
with Peers = FakeRegisters {}

test "the list for a market day" {
  with_registers(market_day(), scene: () => {
    expected = """
      Contacts of ARD from 2026-10-01 00:00 to 2027-03-01 09:00 UTC, with a window of 14 days.
      Holdings to visit: 3 recorded, 1 possible.

      1. Ardmore (recorded)
        ARD, the affected flock, here since 2026-10-03 16:00

      2. 79/101/0001 (recorded)
        BAL, recorded contact, here since 2026-10-05 01:00
          2026-10-03 11:00 at Mart: BAL was with ARD

      3. Common (recorded)
        DUN, recorded contact, here since 2026-10-12 01:00
          2026-10-03 11:00 at Mart: BAL was with ARD
          2026-10-12 01:00 at Common: DUN grazed after BAL, which left 2026-10-05 00:00

      4. Farr&Sons (possible)
        CUL, possible contact, here since 2026-10-03 13:00
          2026-10-03 09:00 at Mart: CUL was with ARD [possible: no arrival found for CUL]
        FAR, possible contact
          2026-10-03 09:00 at Mart: CUL was with ARD [possible: no arrival found for CUL]
          2026-10-03 13:00 at Farr&Sons: FAR was with CUL

      Moves of ARD
        M1: Ardmore to Mart, 40 animals or 38 animals, departure 2026-10-03 08:00, arrival 2026-10-03 09:00
        M2: Mart to Ardmore, 40 animals, departure 2026-10-03 15:00, arrival 2026-10-03 16:00

      Discrepancies
        ARD, move M1: the animal counts differ
          farm register: Ardmore to Mart, 40 animals, departure 2026-10-03 08:00
          farm register: Ardmore to Mart, 40 animals, arrival 2026-10-03 09:00
          market register: Ardmore to Mart, 38 animals, arrival 2026-10-03 09:00

      Arrivals not found
        CUL, move M6: Culaig to Mart, 40 animals, departure 2026-10-03 07:00, arrival not found

      """
    expect run_command(trace_ard) == CommandResult { stdout: expected }
  })
}

test "the window decides who grazed too soon after" {
  with_registers(market_day(), scene: () => {
    for (days, is_listed) in [(0, false), (7, false), (8, true), (Int.max_value(), true)] {
      run = run_command("ARD --since 2026-10-01 --window {days}")
      expect run.exit_code == 0 and run.stdout.contains("DUN") == is_listed
    }
  })
}

test "a contact's discrepancies are shown too, and sheep that stayed behind are visited" {
  var flocks = market_day()
  lambs = departure("M3 Balnahard Mart", october(3, 9), 12)
  flocks[1].reports.push(from_market(Report { ..lambs, some_stayed: true }))
  with_registers(flocks, scene: () => {
    printed = run_command(trace_ard).stdout
    expect printed.contains("BAL, move M3: the animal counts differ; the times differ; only some")
    expect printed.contains(
      "market register: Balnahard to Mart, 12 animals, some stayed, departure"
    )
    expect printed.contains("Balnahard (recorded)") and printed.contains("EAS was with BAL")
  })
}

test "the complaint may have begun today" {
  with_registers(market_day(), scene: () => {
    run = run_command(trace_ard.replace("2026-10-01", "2027-03-01"))
    expect run.exit_code == 0 and run.stdout.contains("Holdings to visit: 1 recorded, 0 possible.")
  })
}

test "a move of no animals makes contacts like any other" {
  printed = list_for([kept("A", some_went("A1 HA HB", 2, 0)), kept("B", [])])
  expect visits_in(printed) == """
    1. HA (recorded)
      A, the affected flock
    2. HB (recorded)
      A, the affected flock, here since 2026-10-02 09:00
      B, recorded contact
        2026-10-02 09:00 at HB: B was with A
    """
  expect not printed.contains("Discrepancies")
}

test "each question is asked once, and only where a contact leads" {
  with_registers(market_day(), scene: () => {
    since = checkpoint()
    _ = run_command(trace_ard)
    expect since.outgoing_calls("GET /moves?flock=BAL").size == 2
    expect since.outgoing_calls("GET /flocks?holding=Mart").size == 2
    expect since.outgoing_calls("GET /flocks?holding=Balnahard").is_empty()
  })
}

// ## Missing reports

test "a last arrival that can't be found leaves the destination on the list" {
  sent = FakeFlock {
    name: "ARD",
    home: "Ardmore",
    reports: handed_over("M1 Ardmore Hill", october(3, 0))[..1],
  }

  with_registers([sent, FakeFlock { name: "BAL", home: "Hill" }], scene: () => {
    printed = run_command(trace_ard).stdout
    expect printed.contains("1. Hill (possible)\n  ARD, the affected flock, possibly here since")
    expect printed.contains("BAL was with ARD [possible: no arrival found for ARD]")
  })
}

test "if two lots cross and a departure is missing, both holdings are listed" {
  lambs = part_of_flock(handed_over("M1 Home Hill", october(3, 0)))
  reports =
    lambs + handed_over("M2 Hill Home", october(3, 23)) + [arrival("M3 Home Hill", october(4, 5))]
  with_registers([FakeFlock { name: "ARD", home: "Home", reports }], scene: () => {
    printed = run_command(trace_ard).stdout
    expect printed.contains("1. Hill (recorded)\n  ARD, the affected flock, here since")
    expect printed.contains("2. Home (possible)\n  ARD, the affected flock, possibly here since")
  })
}

test "a flock that a register lists with no arrival is a possible contact" {
  with_registers(market_day(), scene: () => {
    body = `{"holding":"Common","flocks":["GOT"]}`
    set_peer_behavior("market", Behavior { path: "/flocks?holding=Common", body })
    expect run_command(trace_ard).stdout.contains("GOT, possible contact [possible: no arrival")
  })
}

test "an arrival that's dated in the future is among those not found" {
  reports = [departure("M1 Ardmore Hill", day(4)), arrival("M1 Ardmore Hill", day(900))]
  with_registers([FakeFlock { name: "ARD", home: "Ardmore", reports }], scene: () => {
    expect run_command(trace_ard).stdout.contains("Arrivals not found\n  ARD, move M1: ")
  })
}

// ## Reports that are at odds

test "a move whose destination is disputed doesn't take off sheep that came home afterward" {
  outing = handed_over("M1 Home Mart", october(3, 6)) + handed_over("M2 Mart Home", october(3, 14))
  reports = outing + [from_market(arrival("M1 Home Lairage", october(3, 18)))]
  visitor = FakeFlock {
    name: "BAL",
    home: "Croft",
    reports: handed_over("M3 Croft Home", october(33, 0)),
  }

  with_registers([FakeFlock { name: "ARD", home: "Home", reports }, visitor], scene: () => {
    printed = run_command(trace_ard).stdout
    expect printed.contains("1. Home (recorded)\n  ARD, the affected flock, here since")
    expect printed.contains("at Home: BAL was with ARD")
  })
}

test "a move whose origin is disputed only takes the flock off where nothing else put it" {
  move = [departure("A1 HA Mart", october(2, 8)), arrival("A1 HB Mart", october(2, 9))]
  printed = list_for([kept("A", none_stayed(move)), kept("B", [])])
  expect visits_in(printed) == """
    1. HA (possible)
      A, the affected flock [possible: reports disagree for A]
    2. Mart (possible)
      A, the affected flock, possibly here since 2026-10-02 08:00 [possible: no arrival found for A]
    3. HB (possible)
      B, possible contact
        2026-10-01 00:00 at HB: B was with A [possible: no arrival found for A]
    """
  expect printed.contains("Discrepancies\n  A, move A1: the holdings differ\n")
}

test "a day trip with one time for both moves makes no later visitor a recorded contact" {
  routes = ["M1 Home Mart", "M2 Mart Home"]
  reports =
    routes.map(route => departure(route, day(3))) + routes.map(route => arrival(route, day(3)))
  later =
    handed_over("M3 Croft Mart", october(63, 0)) + handed_over("M4 Mart Croft", october(63, 6))
  flocks = [
    FakeFlock { name: "ARD", home: "Home", reports },
    FakeFlock { name: "BAL", home: "Croft", reports: later },
  ]
  with_registers(flocks, scene: () => {
    printed = run_command(trace_ard).stdout
    expect printed.contains("Home (possible)") and printed.contains("Mart (possible)")
    expect printed.contains("BAL, possible contact")
    expect printed.contains("BAL was with ARD [possible: order of moves unclear for ARD]")
  })
}

test "if the registers keep a flock on different holdings, both are possible" {
  with_registers([FakeFlock { name: "ARD", home: "Ardmore" }], scene: () => {
    body = `{"flock":"ARD","first_holding":"Hill","reports":[]}`
    set_peer_behavior("market", Behavior { path: "/moves", body })
    printed = run_command(trace_ard).stdout
    for place in ["Ardmore", "Hill"] {
      expect printed.contains(
        "{place} (possible)\n  ARD, the affected flock [possible: reports disagree"
      )
    }
  })
}

test "reports that are at odds over holdings and dates are named as such" {
  reports = [
    departure("M1 Ardmore Hill", day(4)),
    arrival("M1 Ardmore Mart", day(3)),
    departure("M2 Mart Hill", day(900)),
  ]
  with_registers([FakeFlock { name: "ARD", home: "Ardmore", reports }], scene: () => {
    printed = run_command(trace_ard).stdout
    expect printed.contains("ARD, move M1: the holdings differ; it arrives before it departs\n")
    expect printed.contains("ARD, move M2: it's dated in the future\n")
  })
}

// ## Slow moves

// A reaches the hill on 20 October, and B has visited its home a few days before.
fn slow_move(left: Moment) -> List<FakeFlock> {
  [
    kept("A", none_stayed([departure("M1 HA Hill", left), arrival("M1 HA Hill", october(20, 9))])),
    kept("B", all_went("M1 HB HA", 15) + went("M2 HA HB", 16)),
  ]
}

test "a move that's dated as taking over 7 days leaves the flock possible in between" {
  (left, written) = each(
    (october(20, 8) - 24h * 365, "2025-10-20 08:00"),
    (october(13, 9) - 1m, "2026-10-13 08:59"),
  )
  printed = list_for(slow_move(left))
  expect visits_in(printed) == """
    1. Hill (recorded)
      A, the affected flock, here since 2026-10-20 09:00
    2. HB (possible)
      B, possible contact, here since 2026-10-16 09:00
        2026-10-15 09:00 at HA: B was with A [possible: a move of A is dated as taking over 7 days]
    """
  expect printed.cut_text("Discrepancies\n").1 == """
      A, move M1: it arrives more than 7 days after it departs
        farm register: HA to Hill, 40 animals, departure {written}
        farm register: HA to Hill, 40 animals, arrival 2026-10-20 09:00

    """
}

test "a move may take exactly 7 days" {
  printed = list_for(slow_move(october(13, 9)))
  expect holdings_in(printed) == "Hill (recorded)" and not printed.contains("Discrepancies")
}
