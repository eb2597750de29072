// These tests run the real main against two fake registers. Each begins on 2027-03-01 at 09:00 UTC.
import json
import random
import server/scenarios {
  Behavior, CommandResult, FakeResponse, PeerRequest, Peers, checkpoint, peer_address, run_command,
  set_peer, set_peer_behavior,
}
import ./island { HoldingNumber, Island }
import ./moves { Animals, Report }
import ./samples {
  all_from_market, all_went, arrival, day, departure, from_market, none_stayed, october,
  part_of_flock, some_went, went, years_ago,
}
import ./scenes/flocks { handed_over, kept, market_day, to_mart_and_home, trace_ard }
import ./scenes/reading {
  flocks_listed, holdings_in, holdings_named, list_in, outline, paperwork_in, visits_in,
}

// ## The fake registers

// Only the farm register knows where a flock was first kept.
pub data FakeFlock { name: Text, home: Text, reports: List<Report> = [] }

pub shared type FakeRegisters { flocks: List<FakeFlock> = [] }

fn FakeFlock.reports_in(self, register: Str) -> List<Report> {
  @reports.filter(report => report.register.name == register)
}

fn report_json(report: Report) -> Text {
  var reply = json.object()
    .put("document", "{report.document}")
    .put("event", report.event.name)
    .put("from", "{report.from}")
    .put("to", "{report.to}")
    .put("at", "{report.at}")
    .put("animals", report.animals)
  if report.some_stayed is some(some_stayed) { reply = reply.put("some_stayed", some_stayed) }
  reply.finish()
}

pub fn moves_json(flocks: [FakeFlock], register: Str, name: Str) -> Text {
  known = flocks.filter(flock => flock.name == name)
  reports = known.flat_map(flock => flock.reports_in(register)).map(report => report_json(report))
  var reply = json.object().put("flock", name).raw_list("reports", reports)
  if register == "farm" and known is [flock] { reply = reply.put("first_holding", flock.home) }
  reply.finish()
}

fn flocks_json(flocks: [FakeFlock], register: Str, place: Str) -> Text {
  listed = flocks.filter(flock => {
    (register == "farm" and flock.home == place)
      or flock.reports_in(register)
        .any(report => "{report.from}" == place or "{report.to}" == place)
  })

  json.object().put("holding", place).put("flocks", listed.map(flock => copy flock.name)).finish()
}

pub FakeRegisters is Peers {
  fn respond(edit self, request: PeerRequest) -> FakeResponse {
    if request.route is ["GET", "moves"] and request.query.get("flock") is some(name) {
      return FakeResponse { body: moves_json(@flocks, request.peer, name) }
    }

    if request.route is ["GET", "flocks"] and request.query.get("holding") is some(place) {
      return FakeResponse { body: flocks_json(@flocks, request.peer, place) }
    }

    FakeResponse { status: 404 }
  }
}

// ## Running the command

with scenarios
with Peers = FakeRegisters {}

pub fn with_registers(flocks: [FakeFlock], tokens: [Str] = [], scene: fn()) {
  Peers.flocks = copy flocks
  urls: [Str] = ["FARM_URL={peer_address("farm")}", "MARKET_URL={peer_address("market")}"]
  scenarios.run(main, autostart: false, settings: urls + tokens, scene)
}

// Returns what's printed about flock A.
pub fn list_for(flocks: [FakeFlock], options: Str = "--window 0") -> Text {
  var printed = ""
  with_registers(flocks, scene: () => {
    run = run_command("A --since 2026-10-01 {options}")
    expect run.exit_code == 0
    printed = run.stdout
  })

  printed
}

pub const nine_visits = "--window 0 --visits 9"
pub const at_works = "--window 0 --abattoir Works"

// ## A market day

test "the list for a market day" {
  with_registers(market_day(), scene: () => {
    expected = """
      Contacts of ARD from 2026-10-01 00:00 to 2027-03-01 09:00 UTC, with a window of 14 days.
      Holdings to visit: 3 recorded, 1 possible.

      1. Ardmore (recorded)
        ARD, the affected flock, here since 2026-10-03 16:00

      2. 79/101/0001 (recorded)
        BAL, recorded contact, here since 2026-10-05 01:00
          2026-10-03 11:00 at Mart: BAL was with ARD

      3. Common (recorded)
        DUN, recorded contact, here since 2026-10-12 01:00
          2026-10-03 11:00 at Mart: BAL was with ARD
          2026-10-12 01:00 at Common: DUN grazed after BAL, which left 2026-10-05 00:00

      4. Farr&Sons (possible)
        CUL, possible contact, here since 2026-10-03 13:00
          2026-10-03 09:00 at Mart: CUL was with ARD [possible: no arrival found for CUL]
        FAR, possible contact
          2026-10-03 09:00 at Mart: CUL was with ARD [possible: no arrival found for CUL]
          2026-10-03 13:00 at Farr&Sons: FAR was with CUL

      Moves of ARD
        M1: Ardmore to Mart, 40 animals or 38 animals, departure 2026-10-03 08:00, arrival 2026-10-03 09:00
        M2: Mart to Ardmore, 40 animals, departure 2026-10-03 15:00, arrival 2026-10-03 16:00

      Discrepancies
        ARD, move M1: the animal counts differ
          farm register: Ardmore to Mart, 40 animals, departure 2026-10-03 08:00
          farm register: Ardmore to Mart, 40 animals, arrival 2026-10-03 09:00
          market register: Ardmore to Mart, 38 animals, arrival 2026-10-03 09:00

      Arrivals not found
        CUL, move M6: Culaig to Mart, 40 animals, departure 2026-10-03 07:00, arrival not found

      """
    expect run_command(trace_ard) == CommandResult { stdout: expected }
  })
}

test "the window decides who grazed too soon after" {
  with_registers(market_day(), scene: () => {
    for (days, is_listed) in [(0, false), (7, false), (8, true), (Int.max_value(), true)] {
      run = run_command("ARD --since 2026-10-01 --window {days}")
      expect run.exit_code == 0 and run.stdout.contains("DUN") == is_listed
    }
  })
}

test "a contact's discrepancies are shown too, and sheep that stayed behind are visited" {
  var flocks = market_day()
  lambs = departure("M3 Balnahard Mart", october(3, 9), 12)
  flocks[1].reports.push(from_market(Report { ..lambs, some_stayed: true }))
  with_registers(flocks, scene: () => {
    printed = run_command(trace_ard).stdout
    expect printed.contains("BAL, move M3: the animal counts differ; the times differ; only some")
    expect printed.contains(
      "market register: Balnahard to Mart, 12 animals, some stayed, departure"
    )
    expect printed.contains("Balnahard (recorded)") and printed.contains("EAS was with BAL")
  })
}

test "a last arrival that can't be found leaves the destination on the list" {
  sent = FakeFlock {
    name: "ARD",
    home: "Ardmore",
    reports: handed_over("M1 Ardmore Hill", october(3, 0))[..1],
  }

  with_registers([sent, FakeFlock { name: "BAL", home: "Hill" }], scene: () => {
    printed = run_command(trace_ard).stdout
    expect printed.contains("1. Hill (possible)\n  ARD, the affected flock, possibly here since")
    expect printed.contains("BAL was with ARD [possible: no arrival found for ARD]")
  })
}

test "if two lots cross and a departure is missing, both holdings are listed" {
  lambs = part_of_flock(handed_over("M1 Home Hill", october(3, 0)))
  reports =
    lambs + handed_over("M2 Hill Home", october(3, 23)) + [arrival("M3 Home Hill", october(4, 5))]
  with_registers([FakeFlock { name: "ARD", home: "Home", reports }], scene: () => {
    printed = run_command(trace_ard).stdout
    expect printed.contains("1. Hill (recorded)\n  ARD, the affected flock, here since")
    expect printed.contains("2. Home (possible)\n  ARD, the affected flock, possibly here since")
  })
}

test "a move whose destination is disputed doesn't take off sheep that came home afterward" {
  outing = handed_over("M1 Home Mart", october(3, 6)) + handed_over("M2 Mart Home", october(3, 14))
  reports = outing + [from_market(arrival("M1 Home Lairage", october(3, 18)))]
  visitor = FakeFlock {
    name: "BAL",
    home: "Croft",
    reports: handed_over("M3 Croft Home", october(33, 0)),
  }

  with_registers([FakeFlock { name: "ARD", home: "Home", reports }, visitor], scene: () => {
    printed = run_command(trace_ard).stdout
    expect printed.contains("1. Home (recorded)\n  ARD, the affected flock, here since")
    expect printed.contains("at Home: BAL was with ARD")
  })
}

test "a move whose origin is disputed only takes the flock off where nothing else put it" {
  move = [departure("A1 HA Mart", october(2, 8)), arrival("A1 HB Mart", october(2, 9))]
  printed = list_for([kept("A", none_stayed(move)), kept("B", [])])
  expect visits_in(printed) == """
    1. HA (possible)
      A, the affected flock [possible: reports disagree for A]
    2. Mart (possible)
      A, the affected flock, possibly here since 2026-10-02 08:00 [possible: no arrival found for A]
    3. HB (possible)
      B, possible contact
        2026-10-01 00:00 at HB: B was with A [possible: no arrival found for A]
    """
  expect printed.contains("Discrepancies\n  A, move A1: the holdings differ\n")
}

test "a move of no animals makes contacts like any other" {
  printed = list_for([kept("A", some_went("A1 HA HB", 2, 0)), kept("B", [])])
  expect visits_in(printed) == """
    1. HA (recorded)
      A, the affected flock
    2. HB (recorded)
      A, the affected flock, here since 2026-10-02 09:00
      B, recorded contact
        2026-10-02 09:00 at HB: B was with A
    """
  expect not printed.contains("Discrepancies")
}

test "a day trip with one time for both moves makes no later visitor a recorded contact" {
  routes = ["M1 Home Mart", "M2 Mart Home"]
  reports =
    routes.map(route => departure(route, day(3))) + routes.map(route => arrival(route, day(3)))
  later =
    handed_over("M3 Croft Mart", october(63, 0)) + handed_over("M4 Mart Croft", october(63, 6))
  flocks = [
    FakeFlock { name: "ARD", home: "Home", reports },
    FakeFlock { name: "BAL", home: "Croft", reports: later },
  ]
  with_registers(flocks, scene: () => {
    printed = run_command(trace_ard).stdout
    expect printed.contains("Home (possible)") and printed.contains("Mart (possible)")
    expect printed.contains("BAL, possible contact")
    expect printed.contains("BAL was with ARD [possible: order of moves unclear for ARD]")
  })
}

test "each question is asked once, and only where a contact leads" {
  with_registers(market_day(), scene: () => {
    since = checkpoint()
    _ = run_command(trace_ard)
    expect since.outgoing_calls("GET /moves?flock=BAL").size == 2
    expect since.outgoing_calls("GET /flocks?holding=Mart").size == 2
    expect since.outgoing_calls("GET /flocks?holding=Balnahard").is_empty()
  })
}

test "a flock that a register lists with no arrival is a possible contact" {
  with_registers(market_day(), scene: () => {
    body = `{"holding":"Common","flocks":["GOT"]}`
    set_peer_behavior("market", Behavior { path: "/flocks?holding=Common", body })
    expect run_command(trace_ard).stdout.contains("GOT, possible contact [possible: no arrival")
  })
}

test "if the registers keep a flock on different holdings, both are possible" {
  with_registers([FakeFlock { name: "ARD", home: "Ardmore" }], scene: () => {
    body = `{"flock":"ARD","first_holding":"Hill","reports":[]}`
    set_peer_behavior("market", Behavior { path: "/moves", body })
    printed = run_command(trace_ard).stdout
    for place in ["Ardmore", "Hill"] {
      expect printed.contains(
        "{place} (possible)\n  ARD, the affected flock [possible: reports disagree"
      )
    }
  })
}

test "reports that are at odds over holdings and dates are named as such" {
  reports = [
    departure("M1 Ardmore Hill", day(4)),
    arrival("M1 Ardmore Mart", day(3)),
    departure("M2 Mart Hill", day(900)),
  ]
  with_registers([FakeFlock { name: "ARD", home: "Ardmore", reports }], scene: () => {
    printed = run_command(trace_ard).stdout
    expect printed.contains("ARD, move M1: the holdings differ; it arrives before it departs\n")
    expect printed.contains("ARD, move M2: it's dated in the future\n")
  })
}

test "an arrival that's dated in the future is among those not found" {
  reports = [departure("M1 Ardmore Hill", day(4)), arrival("M1 Ardmore Hill", day(900))]
  with_registers([FakeFlock { name: "ARD", home: "Ardmore", reports }], scene: () => {
    expect run_command(trace_ard).stdout.contains("Arrivals not found\n  ARD, move M1: ")
  })
}

test "the complaint may have begun today" {
  with_registers(market_day(), scene: () => {
    run = run_command(trace_ard.replace("2026-10-01", "2027-03-01"))
    expect run.exit_code == 0 and run.stdout.contains("Holdings to visit: 1 recorded, 0 possible.")
  })
}

// ## Papers that leave sheep behind

// 200 of A go to the hill, and B comes to it after they should have left.
fn hill_grazing(returns: [Report]) -> List<FakeFlock> {
  [kept("A", all_went("M1 HA Hill", 2, 200) + returns), kept("B", all_went("M1 HB Hill", 20))]
}

test "if most of a flock is left on the hill, it's possible there, and so is a later contact" {
  (returned, missing) = each((5, 195), (179, 21))
  printed = list_for(hill_grazing(went("M2 Hill HA", 5, returned)))
  expect visits_in(printed) == """
    1. HA (recorded)
      A, the affected flock, here since 2026-10-05 09:00
    2. Hill (possible)
      A, the affected flock, possibly here since 2026-10-05 08:00 [possible: fewer of A left than came]
      B, possible contact, here since 2026-10-20 09:00
        2026-10-20 09:00 at Hill: B was with A [possible: fewer of A left than came]
    """
  expect printed.ends_with(
    "Discrepancies\n  A, at Hill: a shortfall of {missing} sheep after move M2, 2026-10-05 08:00\n"
  )
}

test "a tenth of them may go unaccounted for" {
  printed = list_for(hill_grazing(went("M2 Hill HA", 5, 180)))
  expect holdings_in(printed) == "HA (recorded)" and not printed.contains("Discrepancies")
}

test "a move that says that none stayed is believed, but its shortfall is shown" {
  printed = list_for(hill_grazing(all_went("M2 Hill HA", 5, 179)))
  expect holdings_in(printed) == "HA (recorded)"
  expect printed.contains("Discrepancies\n  A, at Hill: a shortfall of 21 sheep")
}

test "a later move can make up a shortfall, and take the flock off" {
  visitors = [
    kept("C", all_went("M1 HC Hill", 3) + went("M2 Hill HC", 4)),
    kept("D", all_went("M1 HD Hill", 7) + went("M2 Hill HD", 8)),
  ]
  returns = went("M2 Hill HA", 5, 5) + went("M3 Hill HA", 10, 190)
  printed = list_for(hill_grazing(returns) + visitors)
  expect holdings_in(printed) == "HA (recorded), HC (recorded), HD (possible)"
  expect not printed.contains("B, ") and not printed.contains("Discrepancies")
}

test "where the counts of a move out differ, the largest is taken" {
  miscounted = from_market(arrival("M2 Hill HA", october(5, 9), 20))
  printed = list_for(hill_grazing(went("M2 Hill HA", 5, 200) + [miscounted]))
  expect holdings_in(printed) == "HA (recorded)"
  expect printed.contains("A, move M2: the animal counts differ")
  expect not printed.contains("shortfall")
}

// Half of them go on to the mart. The farm register calls that move M2.
fn half_sold(market_document: Str) -> List<FakeFlock> {
  repeated = all_from_market(went("{market_document} Hill Mart", 5, 100))
  hill_grazing(went("M2 Hill Mart", 5, 100) + repeated)
}

test "a move that both registers report under one number takes its sheep off once" {
  printed = list_for(half_sold("M2"))
  expect visits_in(printed) == """
    1. Mart (recorded)
      A, the affected flock, here since 2026-10-05 09:00
    2. Hill (possible)
      A, the affected flock, possibly here since 2026-10-05 08:00 [possible: fewer of A left than came]
      B, possible contact, here since 2026-10-20 09:00
        2026-10-20 09:00 at Hill: B was with A [possible: fewer of A left than came]
    """
  expect printed.contains("Discrepancies\n  A, at Hill: a shortfall of 100 sheep")
}

test "under two numbers it counts twice, and clears the hill" {
  printed = list_for(half_sold("S2"))
  expect holdings_in(printed) == "Mart (recorded)" and not printed.contains("Discrepancies")
}

test "a contact's shortfall is shown too, but not that of a flock that isn't listed" {
  (date, is_listed) = each((3, true), (6, false))
  lost = all_went("M1 HB Hill", date) + all_went("M2 Hill HB", 7, 30)
  printed =
    list_for([kept("A", all_went("M1 HA Hill", 2) + went("M2 Hill HA", 5)), kept("B", lost)])
  expect printed.contains("B, at Hill: a shortfall of 10 sheep") == is_listed
}

// Ten of A's lambs are sold through the mart, and B comes to their home afterward.
fn lamb_sale(to_mart: Report) -> List<FakeFlock> {
  [kept("A", [to_mart] + went("M2 Mart Buyer", 3, 10)), kept("B", all_went("M1 HB HA", 20))]
}

fn lambs_at_mart() -> Report { arrival("M1 HA Mart", october(2, 9), 10) }

test "a sale that doesn't give some_stayed leaves the flock possible at home" {
  to_mart = each(from_market(lambs_at_mart()), lambs_at_mart())
  expect visits_in(list_for(lamb_sale(to_mart))) == """
    1. Buyer (recorded)
      A, the affected flock, here since 2026-10-03 09:00
    2. HA (possible)
      A, the affected flock, possibly here since 2026-10-02 09:00 [possible: no report tells whether some of A stayed]
      B, possible contact, here since 2026-10-20 09:00
        2026-10-20 09:00 at HA: B was with A [possible: no report tells whether some of A stayed]
    """
}

test "but not if it says that none stayed" {
  whole = Report { ..lambs_at_mart(), some_stayed: false }
  to_mart = each(from_market(whole), whole)
  expect holdings_in(list_for(lamb_sale(to_mart))) == "Buyer (recorded)"
}

// A reaches the hill on 20 October, and B has visited its home a few days before.
fn slow_move(left: Moment) -> List<FakeFlock> {
  [
    kept("A", none_stayed([departure("M1 HA Hill", left), arrival("M1 HA Hill", october(20, 9))])),
    kept("B", all_went("M1 HB HA", 15) + went("M2 HA HB", 16)),
  ]
}

test "a move that's dated as taking over 7 days leaves the flock possible in between" {
  (left, written) = each(
    (october(20, 8) - 24h * 365, "2025-10-20 08:00"),
    (october(13, 9) - 1m, "2026-10-13 08:59"),
  )
  printed = list_for(slow_move(left))
  expect visits_in(printed) == """
    1. Hill (recorded)
      A, the affected flock, here since 2026-10-20 09:00
    2. HB (possible)
      B, possible contact, here since 2026-10-16 09:00
        2026-10-15 09:00 at HA: B was with A [possible: a move of A is dated as taking over 7 days]
    """
  expect printed.cut_text("Discrepancies\n").1 == """
      A, move M1: it arrives more than 7 days after it departs
        farm register: HA to Hill, 40 animals, departure {written}
        farm register: HA to Hill, 40 animals, arrival 2026-10-20 09:00

    """
}

test "a move may take exactly 7 days" {
  printed = list_for(slow_move(october(13, 9)))
  expect holdings_in(printed) == "Hill (recorded)" and not printed.contains("Discrepancies")
}

// ## Plans

// B's lambs meet A at the mart. N shares B's home, and never moves.
fn autumn_sale(onward: [Report]) -> List<FakeFlock> {
  [
    to_mart_and_home("A"),
    kept("B", some_went("B1 HB Mart", 2) + onward),
    FakeFlock { name: "N", home: "HB" },
  ]
}

fn sold() -> List<Report> { all_went("B2 Mart Buyer", 3) }

test "a croft whose lambs never came home is linked by flock name only" {
  expect list_for(autumn_sale(sold()), nine_visits) == """
    Contacts of A from 2026-10-01 00:00 to 2027-03-01 09:00 UTC, with a window of 0 days.
    Holdings to visit: 2 recorded, 0 possible.

    Visits

    1. HA (recorded)
      A, the affected flock, here since 2026-10-03 09:00

    2. Buyer (recorded)
      B, recorded contact, here since 2026-10-03 09:00
        2026-10-02 09:00 at Mart: B was with A
        2026-10-03 09:00 at Buyer: B came from Mart on move B2

    Linked by flock name only
      HB: B, N

    Moves of A
      A1: HA to Mart, 40 animals, departure 2026-10-02 08:00, arrival 2026-10-02 09:00
      A2: Mart to HA, 40 animals, departure 2026-10-03 08:00, arrival 2026-10-03 09:00

    """
}

test "without --visits, it's on the list like the others" {
  expect holdings_in(list_for(autumn_sale(sold())))
    == "HA (recorded), HB (recorded), Buyer (recorded)"
}

test "lambs that come home bring it to the others from then" {
  printed = list_for(autumn_sale(sold() + all_went("B3 Buyer HB", 10)), nine_visits)
  expect outline(printed) == "Visits / 1. HA (recorded) / 2. HB (recorded)"
  expect visits_in(printed).cut_text("2. HB (recorded)\n").1 == """
      B, recorded contact
        2026-10-02 09:00 at Mart: B was with A
        2026-10-03 09:00 at Buyer: B came from Mart on move B2
        2026-10-10 09:00 at HB: B came from Buyer on move B3
      N, recorded contact
        2026-10-02 09:00 at Mart: B was with A
        2026-10-03 09:00 at Buyer: B came from Mart on move B2
        2026-10-10 09:00 at HB: B came from Buyer on move B3
        2026-10-10 09:00 at HB: N was with B
    """
}

test "a lot that left home before they came doesn't carry it" {
  onward = sold() + all_went("B3 Buyer HB", 10) + some_went("B4 HB Hill", 8)
  expect outline(list_for(autumn_sale(onward), nine_visits))
    == "Visits / 1. HA (recorded) / 2. HB (recorded) / Linked by flock name only / Hill: B"
}

test "one that left afterward does" {
  onward = sold() + all_went("B3 Buyer HB", 10) + some_went("B4 HB Hill", 12)
  expect visits_in(list_for(autumn_sale(onward), nine_visits)).cut_text("3. ").1 == """
    Hill (recorded)
      B, recorded contact, here since 2026-10-12 09:00
        2026-10-02 09:00 at Mart: B was with A
        2026-10-03 09:00 at Buyer: B came from Mart on move B2
        2026-10-10 09:00 at HB: B came from Buyer on move B3
        2026-10-12 09:00 at Hill: B came from HB on move B4
    """
}

fn shared_park() -> List<FakeFlock> {
  lambs = all_went("B2 Mart Park", 3) + all_went("B3 Park Buyer", 5)
  autumn_sale(lambs + some_went("B4 HB Park", 7) + all_went("B5 Park HB", 9))
}

test "a flock can pick it up from ground that its own sheep have left" {
  printed = list_for(shared_park(), "--window 3 --visits 9")
  expect outline(printed) == "Visits / 1. HA (recorded) / 2. Buyer (recorded) / 3. HB (recorded)"
  expect visits_in(printed).cut_text("3. HB (recorded)\n").1?.cut_text("\n  N").0 == """
      B, recorded contact
        2026-10-02 09:00 at Mart: B was with A
        2026-10-03 09:00 at Park: B came from Mart on move B2
        2026-10-07 09:00 at Park: B grazed after B, which left 2026-10-05 08:00
        2026-10-09 09:00 at HB: B came from Park on move B5
    """
}

test "but only within the window" {
  expect outline(list_for(shared_park(), "--window 2 --visits 9"))
    == "Visits / 1. HA (recorded) / 2. Buyer (recorded) / Linked by flock name only / HB: B, N"
}

test "lambs whose arrival is missing may have brought it home, from when they set out" {
  printed = list_for(autumn_sale(all_went("B2 Mart HB", 3)[..1]), nine_visits)
  expect outline(printed) == "Visits / 1. HA (recorded) / 2. HB (possible)"
  expect visits_in(printed).cut_text("2. HB (possible)\n").1 == """
      B, possible contact
        2026-10-02 09:00 at Mart: B was with A
        2026-10-03 08:00 at HB: B came from Mart on move B2 [possible: no arrival found for B]
      N, possible contact
        2026-10-02 09:00 at Mart: B was with A
        2026-10-03 08:00 at HB: B came from Mart on move B2 [possible: no arrival found for B]
        2026-10-03 08:00 at HB: N was with B [possible: no arrival found for B]
    """
  expect printed.contains("Arrivals not found\n  B, move B2: ")
}

fn busy_sale() -> List<FakeFlock> {
  visitor = kept("E", all_went("E1 HE HC", 5) + all_went("E2 HC HE", 6))
  autumn_sale(sold()) + [to_mart_and_home("C"), to_mart_and_home("D"), visitor]
}

test "a plan with all five headings" {
  printed =
    list_for(busy_sale(), "--window 0 --visits 2 --seen HA --off-island Buyer --off-island Oban")
  expect printed.contains("Holdings to visit: 2 recorded, 0 possible.\nNot on the list: Oban\n")
  expect outline(printed)
    == "Not on the list: Oban / Visits / 1. HC (recorded) / 2. HD (recorded) / "
      + "No time for / 3. HE (recorded) / Off the island / 4. Buyer (recorded) / "
      + "Seen already / HA: A / Linked by flock name only / HB: B, N"
}

test "chains run through holdings that have been seen" {
  options = "--window 0 --visits 2 --seen HA --seen HC --off-island Buyer --off-island HB"
  printed = list_for(busy_sale(), options)
  expect outline(printed)
    == "Visits / 1. HD (recorded) / 2. HE (recorded) / Off the island / 3. Buyer (recorded) / "
      + "Seen already / HA: A / HC: C / Linked by flock name only / HB: B, N"
  expect printed.contains("2026-10-05 09:00 at HC: E was with C\n")
}

test "holdings that are equally urgent go by their characters' codes" {
  lots = ["a", "Z", "H2", "H10"].flat_map(place => some_went("M{place} HA {place}", 2))
  expect outline(list_for([kept("A", lots), kept("B", [])], "--window 0 --visits 2"))
    == "Visits / 1. H10 (recorded) / 2. H2 (recorded) / "
      + "No time for / 3. HA (recorded) / 4. Z (recorded) / 5. a (recorded)"
}

test "a plan needs a visit, and its other options need a plan" {
  with_registers(autumn_sale(sold()), scene: () => {
    for options in ["--visits 0", "--visits -1", "--seen HA", "--off-island Buyer"] {
      expect run_command("A --since 2026-10-01 --window 0 {options}").exit_code == 2
    }
  })
}

test "a plan is marked as incomplete, as a list is" {
  with_registers(autumn_sale(sold()), scene: () => {
    set_peer("market", :status(503))
    run = run_command("A --since 2026-10-01 {nine_visits}")
    expect run.exit_code == 3 and run.stdout.starts_with("INCOMPLETE: ")
    expect run.stdout.contains("Linked by flock name only\n  HB: B, N\n")
  })
}

test "a chain that's only possible through sheep that were left behind says so" {
  onward = all_went("B2 Mart Hill", 3) + went("B3 Hill Buyer", 5, 5) + some_went("B4 HB Hill", 7)
  expect visits_in(list_for(autumn_sale(onward), nine_visits)).cut_text("3. ").1 == """
    Hill (possible)
      B, possible contact, here since 2026-10-07 09:00 [possible: fewer of B left than came]
        2026-10-02 09:00 at Mart: B was with A
        2026-10-03 09:00 at Hill: B came from Mart on move B2
    """
}

test "so does one through a move that may have left later than it's dated" {
  slow = [some_went("B4 HB Hill", 5)[0], some_went("B4 HB Hill", 20)[1]]
  expect list_for(autumn_sale(all_went("B2 Mart HB", 10) + slow), nine_visits).contains(
    "2026-10-10 09:00 at Hill: B came from HB on move B4 [possible: a move of B is dated as taking over 7 days]\n"
  )
}

// ## Abattoirs

// Part of B goes to Works on 10 September, and part of A on 2 October.
fn lambs_to_works() -> List<FakeFlock> {
  [kept("A", some_went("A1 HA Works", 2)), kept("B", some_went("B1 HB Works", -20))]
}

test "two lots that went to one abattoir are only a contact if it isn't named" {
  (options, expected) = each(
    (at_works, "HA (recorded)"),
    ("--window 0", "HA (recorded), Works (recorded), HB (recorded)"),
  )
  expect holdings_in(list_for(lambs_to_works(), options)) == expected
}

test "slaughtered sheep leave nothing for those that come within the window" {
  flocks = lambs_to_works() + [kept("C", some_went("C1 HC Works", 5))]
  expect holdings_in(list_for(flocks, "--window 30 --abattoir Works")) == "HA (recorded)"
}

test "nor are they in a plan" {
  flocks = lambs_to_works() + [kept("C", some_went("C1 HC Works", 5))]
  expect outline(list_for(flocks, "--window 30 --abattoir Works --visits 9 --off-island Works"))
    == "Not on the list: Works / Visits / 1. HA (recorded)"
}

fn sold_for_slaughter() -> List<FakeFlock> {
  [to_mart_and_home("A"), kept("B", some_went("B1 HB Mart", 2) + all_went("B2 Mart Works", 3))]
}

test "what they met on the way still counts" {
  expect holdings_in(list_for(sold_for_slaughter(), at_works)) == "HA (recorded), HB (recorded)"
}

test "though it links their home by flock name only" {
  expect outline(list_for(sold_for_slaughter(), "{at_works} --visits 9"))
    == "Visits / 1. HA (recorded) / Linked by flock name only / HB: B"
}

test "a flock with no sheep left drops off, but keeps its place in chains and its discrepancies" {
  miscounted = all_from_market(all_went("B1 HB HA", 2, 38))
  reports =
    all_went("B1 HB HA", 2) + miscounted + all_went("B2 HA HC", 4) + all_went("B3 HC Works", 6)
  (plan, move) =
    each(("", ""), (" --visits 9", "\n    2026-10-04 09:00 at HC: B came from HA on move B2"))
  printed = list_for([kept("A", []), kept("B", reports), kept("C", [])], at_works + plan)
  expect visits_in(printed) == """
    1. HA (recorded)
      A, the affected flock
    2. HC (recorded)
      C, recorded contact
        2026-10-02 09:00 at HA: B was with A{move}
        2026-10-04 09:00 at HC: C was with B
    """
  expect printed.cut_text("C was with B\n\n").1 == """
    Discrepancies
      B, move B1: the animal counts differ
        farm register: HB to HA, 40 animals, departure 2026-10-02 08:00
        farm register: HB to HA, 40 animals, arrival 2026-10-02 09:00
        market register: HB to HA, 38 animals, departure 2026-10-02 08:00
        market register: HB to HA, 38 animals, arrival 2026-10-02 09:00

    """
}

test "its shortfalls and missing arrivals are shown too, but only if a chain leads to it" {
  (date, is_contact) = each((3, true), (6, false))
  lost = all_went("B1 HB Hill", date)[..1] + all_went("B2 Hill Works", 7, 30)
  grazed = all_went("A1 HA Hill", 2) + all_went("A2 Hill HA", 5)
  printed = list_for([kept("A", grazed), kept("B", lost)], at_works)
  expect holdings_in(printed) == "HA (recorded)"
  expect printed.contains("B, at Hill: a shortfall of 10 sheep") == is_contact
  expect printed.contains("Arrivals not found\n  B, move B1: ") == is_contact
}

test "the affected flock's discrepancies are shown, however long ago it was slaughtered" {
  miscounted = from_market(arrival("A1 HA Works", october(-20, 9), 38))
  printed = list_for([kept("A", all_went("A1 HA Works", -20) + [miscounted])], at_works)
  expect holdings_in(printed) == "" and printed.count("A, move A1: the animal counts differ") == 1
}

test "if all of the affected flock was slaughtered, there may be nothing to visit" {
  options = at_works + each("", " --visits 9")
  expect list_for([kept("A", all_went("A1 HA Works", 2))], options) == """
    Contacts of A from 2026-10-01 00:00 to 2027-03-01 09:00 UTC, with a window of 0 days.
    Holdings to visit: 0 recorded, 0 possible.

    Moves of A
      A1: HA to Works, 40 animals, departure 2026-10-02 08:00, arrival 2026-10-02 09:00

    """
}

test "an empty list is marked as incomplete like any other, and an unknown flock gets none" {
  with_registers([kept("A", all_went("A1 HA Works", 2))], scene: () => {
    expect run_command("Z --since 2026-10-01 {at_works}").exit_code == 1

    set_peer("market", :status(503))
    run = run_command("A --since 2026-10-01 {at_works}")
    expect run.exit_code == 3 and run.stdout.starts_with("INCOMPLETE: ")
    expect run.stdout.contains("Holdings to visit: 0 recorded, 0 possible.")
  })
}

fn turned_away(name: Str) -> FakeFlock {
  kept(name, all_went("{name}1 H{name} Works", 2) + all_went("{name}2 Works H{name}", 3))
}

test "lots that are turned away meet each other, but not the slaughtered" {
  flocks = [turned_away("A"), turned_away("B"), kept("C", some_went("C1 HC Works", 2))]
  printed = list_for(flocks, at_works + each("", " --visits 9"))
  expect holdings_in(printed) == "HA (recorded), HB (recorded)" and not printed.contains("HC")
  expect printed.contains("    2026-10-02 09:00 at Works: B was with A\n")
}

test "several abattoirs may be named, and their names are compared exactly" {
  (name, expected) =
    each(("Works", "HA (recorded)"), ("works", "HA (recorded), Works (recorded), HB (recorded)"))
  var flocks = lambs_to_works()
  flocks[0].reports.append(some_went("A2 HA Yard", 4))
  expect holdings_in(list_for(flocks, "--window 0 --abattoir {name} --abattoir Yard")) == expected
}

test "an abattoir that the registers don't have changes nothing" {
  command = trace_ard + each("", " --visits 2")
  with_registers(market_day(), scene: () => {
    expect run_command("{command} --abattoir Works") == run_command(command)
  })
}

test "one that no register could give is a wrong option" {
  with_registers(lambs_to_works(), scene: () => {
    for name in [`""`, `"Works "`] {
      expect run_command("A --since 2026-10-01 --window 0 --abattoir {name}").exit_code == 2
    }
  })
}

test "an arrival at an abattoir that can't be found doesn't clear the flock" {
  lost = kept("B", all_went("B1 HB Mart", 2) + all_went("B2 Mart Works", 3)[..1])
  printed = list_for([to_mart_and_home("A"), lost], at_works + each("", " --visits 9"))
  expect holdings_in(printed) == "HA (recorded), Works (possible)"
  expect printed.contains("Arrivals not found\n  B, move B2: ")
}

test "a flock that's listed at an abattoir with no move may have met a lot that was turned away" {
  with_registers([turned_away("A")], scene: () => {
    body = `{"holding":"Works","flocks":["G"]}`
    set_peer_behavior("market", Behavior { path: "/flocks?holding=Works", body })
    printed = run_command("A --since 2026-10-01 {at_works}").stdout
    expect printed.contains("G, possible contact [possible: no arrival found for G]")
  })
}

test "the registers aren't asked who else was slaughtered" {
  with_registers(lambs_to_works(), scene: () => {
    since = checkpoint()
    expect run_command("A --since 2026-10-01 {at_works}").exit_code == 0
    expect since.outgoing_calls("GET /flocks?holding=Works").is_empty()
  })
}

// ## Moves from home that don't say whether some stayed

fn visitor_at_home() -> FakeFlock {
  kept("B", all_went("B1 HB HA", 10) + all_went("B2 HA HB", 11))
}

fn ten_to_works() -> List<FakeFlock> { [kept("A", went("A1 HA Works", 2, 10)), visitor_at_home()] }

test "lambs that go to an abattoir leave the ewes possible at home, and so is a later contact" {
  expect visits_in(list_for(ten_to_works(), at_works)) == """
    1. HA (possible)
      A, the affected flock, possibly here since 2026-10-02 08:00 [possible: no report tells whether some of A stayed]
    2. HB (possible)
      B, possible contact, here since 2026-10-11 09:00
        2026-10-10 09:00 at HA: B was with A [possible: no report tells whether some of A stayed]
    """
  expect outline(list_for(ten_to_works(), "{at_works} --visits 9"))
    == "Visits / 1. HA (possible) / 2. HB (possible)"
}

test "that's so whether or not the abattoir is named" {
  expect holdings_in(list_for(ten_to_works())) == "Works (recorded), HA (possible), HB (possible)"
}

test "but not if their move says that none stayed" {
  flocks = [kept("A", all_went("A1 HA Works", 2, 10)), visitor_at_home()]
  expect holdings_in(list_for(flocks, at_works)) == ""
}

test "a contact that sends lambs in that way stays on the list too" {
  flocks = [
    kept("A", all_went("A1 HA HB", 2) + all_went("A2 HB HA", 3)),
    kept("B", went("B1 HB Works", 10, 10)),
  ]
  printed = list_for(flocks, at_works)
  expect holdings_in(printed) == "HA (recorded), HB (possible)"
  expect printed.contains("2. HB (possible)\n  B, possible contact")
}

test "an old sale doesn't let a later one clear the home" {
  sales = years_ago(7, went("A1 HA X", -29, 10))
    + some_went("A2 HA X", -29, 10)
    + all_from_market(went("A3 HA Mart", 2, 10))
  expect holdings_in(list_for([kept("A", sales), visitor_at_home()]))
    == "Mart (recorded), X (possible), HA (possible), HB (possible)"
}

test "a second sale leaves the first buyer only possible, since the home has no count" {
  sales = went("A1 HA X", 2, 10) + went("A2 HA Y", 20, 10)
  expect visits_in(list_for([kept("A", sales), kept("B", [])])) == """
    1. Y (recorded)
      A, the affected flock, here since 2026-10-20 09:00
    2. X (possible)
      A, the affected flock, possibly here since 2026-10-02 09:00 [possible: no departure found for A]
    3. HA (possible)
      A, the affected flock, possibly here since 2026-10-02 08:00 [possible: no report tells whether some of A stayed]
    """
}

test "once a home has a count, selling that many clears it, whatever lambs were born there" {
  summer = none_stayed(went("A1 HA Hill", -121, 100) + went("A2 Hill HA", -29, 100))
  printed = list_for([kept("A", summer + went("A3 HA Works", 2, 95)), kept("B", [])], at_works)
  expect printed.contains("Holdings to visit: 0 recorded, 0 possible.\n")
  expect not printed.contains("Discrepancies")
}

// ## Lots that only the counts show

// Of 200 on the hill, some come home. The rest follow an hour after 20 more have set out for it.
fn crossing_on_the_hill(first_lot: [Report], rest: Animals) -> List<FakeFlock> {
  lost = some_went("A3 HA Hill", 10, 20)[..1]
  last = none_stayed([
    departure("A4 Hill HA", october(10, 9), rest),
    arrival("A4 Hill HA", october(10, 10), rest),
  ])
  [
    kept("A", some_went("A1 HA Hill", 2, 200) + first_lot + lost + last),
    kept("B", all_went("B1 HB Hill", 20)),
  ]
}

test "a missing arrival doesn't clear a hill, whether the papers or the counts show an earlier lot" {
  (first, rest) = each((150, 50), (185, 15))
  unsaid = went("A2 Hill HA", 5, first)
  first_lot = each(part_of_flock(unsaid), unsaid, none_stayed(unsaid))
  printed = list_for(crossing_on_the_hill(first_lot, rest), each("--window 0", nine_visits))
  expect visits_in(printed) == """
    1. HA (recorded)
      A, the affected flock
    2. Hill (possible)
      A, the affected flock, possibly here since 2026-10-10 08:00 [possible: no arrival found for A]
      B, possible contact, here since 2026-10-20 09:00
        2026-10-20 09:00 at Hill: B was with A [possible: no arrival found for A]
    """
  expect printed.contains("Arrivals not found\n  A, move A3: HA to Hill, 20 animals")
}

test "but if too few of the earlier lot were left to make up the move out, the others had come" {
  flocks = crossing_on_the_hill(went("A2 Hill HA", 5, each(195, 200)), 20)
  expect holdings_in(list_for(flocks)) == "HA (recorded)"
}

test "a missing departure clears a hill where only the counts show an earlier lot" {
  reports = some_went("A1 HA Hill", 2, 200)
    + went("A2 Hill HA", 5, 150)
    + some_went("A3 HA Hill", 10, 30)
    + none_stayed([arrival("A4 Hill HA", october(11, 9), 50)])
  printed = list_for([kept("A", reports), kept("B", all_went("B1 HB Hill", 20))])
  expect holdings_in(printed) == "HA (recorded)"
  expect printed.contains("Discrepancies\n  A, at Hill: a shortfall of 30 sheep")
}

// B sold 40 through the mart in 2019, in two lots. A grazes its home, and later C visits A's.
fn old_sale(first_lot: Animals) -> List<FakeFlock> {
  sale = some_went("B1 HB Mart", -28)
    + went("B2 Mart X", -27, first_lot)
    + all_went("B3 Mart Y", -26, 40 - first_lot)
  [
    kept("A", all_went("A1 HA HB", 2) + all_went("A2 HB HA", 9)),
    kept("B", years_ago(7, sale)),
    kept("C", all_went("C1 HC HA", 12) + all_went("C2 HA HC", 13)),
  ]
}

test "a sale in two lots puts no other holding in doubt, however few were in the second" {
  flocks = old_sale(each(20, 37))
  expect holdings_in(list_for(flocks))
    == "HA (recorded), HB (recorded), X (recorded), Y (recorded), HC (recorded)"
  expect outline(list_for(flocks, "--window 0 --visits 1 --seen HA"))
    .starts_with("Visits / 1. HB (recorded) / No time for / 2. HC (recorded) / Seen already")
}

test "nor does its second lot carry what the flock had caught elsewhere" {
  sale = some_went("B1 HB Mart", 2) + went("B2 Mart X", 3, 20) + went("B3 Mart Y", 9, 20)
  flocks = [kept("A", all_went("A1 HA HB", 5)), kept("B", sale)]
  expect list_for(flocks, nine_visits).contains("Linked by flock name only\n  X: B\n  Y: B\n")
}

fn between_two_lots(first: Animals, second: Animals) -> List<FakeFlock> {
  lots = went("A2 Hill HA", 5, first) + went("A3 Hill HA", 10, second)
  [
    kept("A", all_went("A1 HA Hill", 2, 200) + lots),
    kept("D", all_went("D1 HD Hill", 7) + all_went("D2 Hill HD", 8)),
  ]
}

test "a contact between the two lots is possible because fewer left than came" {
  (first, second) = each((5, 190), (185, 15))
  printed = list_for(between_two_lots(first, second), each("--window 0", nine_visits))
  expect holdings_in(printed) == "HA (recorded), HD (possible)" and not printed.contains("found")
  expect printed.contains(
    "2026-10-07 09:00 at Hill: D was with A [possible: fewer of A left than came]\n"
  )
}

test "but if too few were left for the second, an arrival is missing" {
  expect list_for(between_two_lots(185, 16))
    .contains("at Hill: D was with A [possible: no arrival found for A]\n")
}

test "between two lots from home, the reason is that no report tells whether some stayed" {
  outing = each(List<Report>(), some_went("A3 HA Hill", -9) + all_went("A4 Hill HA", -5))
  flocks = [kept("A", outing + went("A1 HA X", 2, 10) + went("A2 HA Y", 20, 10)), visitor_at_home()]
  expect list_for(flocks, each("--window 0", nine_visits))
    .contains("at HA: B was with A [possible: no report tells whether some of A stayed]\n")
}

// ## The order of the reports

test "here since gives the earliest lot, whichever is sent first and whoever reports it" {
  (early, late) = (some_went("B1 HB Hill", 5), some_went("B2 HB Hill", 20))
  lots = each(early + late, late + early, all_from_market(early) + late)
  flocks = [kept("A", some_went("A1 HA Hill", 2)), kept("B", lots)]
  expect list_for(flocks, each("--window 0", nine_visits))
    .contains("  B, recorded contact, here since 2026-10-05 09:00\n")
}

test "an earlier lot whose arrival is missing is given for a possible contact, but not a recorded one" {
  (met, expected) = each(
    (some_went("A1 HA Hill", 2), "recorded contact, here since 2026-10-20 09:00"),
    (some_went("A1 HA Hill", 2)[..1], "possible contact, possibly here since 2026-10-05 08:00"),
  )
  lots = some_went("B2 HB Hill", 20) + some_went("B1 HB Hill", 5)[..1]
  expect list_for([kept("A", met), kept("B", lots)], each("--window 0", nine_visits))
    .contains("  B, {expected}")
}

test "of two moves off at one time, the one with a departure vouches for the stay" {
  visitor = kept("B", all_went("B1 HB Mart", 2) + all_went("B2 Mart HB", 3))
  x = went("X Mart HA", 3, 20)
  y = [arrival("{each("W", "Y")} Mart Hill", october(3, 8), 20)]
  flocks = [kept("A", all_went("A1 HA Mart", 2) + each(x + y, y + x)), visitor]
  expect list_for(flocks, each("--window 0", nine_visits)).contains(". HB (recorded)\n")
}

// Any reports at all, with many equal times.
fn jumbled_flock(name: Str, edit rng: random.Rng) -> FakeFlock {
  places: List<Text> = ["H{name}", "Hill", "Mart"]
  var reports = List<Report>()
  for number in 0..rng.below(6) {
    route = "M{number} {places[rng.below(3)]} {places[rng.below(3)]}"
    on = 1 + rng.below(4)
    for _ in 0..1 + rng.below(3) {
      reports.push(Report {
        ..arrival(route, day(on + rng.below(2)), 10 * (1 + rng.below(2))),
        register: moves.Register.all[rng.below(2)],
        event: moves.Event.all[rng.below(2)],
        some_stayed: if rng.below(2) == 0 { none } else { rng.below(2) == 0 },
      })
    }
  }

  kept(name, reports)
}

test "nothing that's printed depends on the order in which a register answers" (seed: u64) {
  var rng = random.new(seed), flocks = List<FakeFlock>()
  for name in ["A", "B", "C", "D"] { flocks.push(jumbled_flock(name, edit rng)) }
  with_registers(copy flocks, scene: () => {
    for options in ["--window 0", nine_visits] {
      command = "A --since 2026-10-01 {options}"
      first = run_command(command)
      rng.shuffle(edit flocks)
      for edit flock in flocks { rng.shuffle(edit flock.reports) }
      Peers.flocks = copy flocks
      expect first.exit_code == 0 and run_command(command) == first
    }
  })
}

// ## Generated islands

fn question(world: Island) -> Text {
  "F0 --since {time.date(day(world.since))} --window {world.window}"
}

fn flocks_of(world: Island, loses_reports: Bool) -> List<FakeFlock> {
  List.filled_by(island.flock_count, number => FakeFlock {
    name: "F{number}",
    home: "H{island.first_holding(number)}",
    reports: world.reports(number, loses_reports),
  })
}

fn with_list_for(world: Island, loses_reports: Bool, check: fn(Str)) {
  with_registers(flocks_of(world, loses_reports), scene: () => {
    run = run_command(question(world))
    expect run.exit_code == 0
    check(run.stdout)
  })
}

test "the command finds every flock at risk" (world: Island, loses_reports: Bool) {
  with_list_for(world, loses_reports, printed => {
    listed = flocks_listed(printed)
    expect listed.has_all(world.at_risk())
    expect loses_reports or (listed == world.at_risk() and not printed.contains("(possible)"))
  })
}

test "it shows each move once, and every count that's in dispute" (
  world: Island,
  loses_reports: Bool,
) {
  with_list_for(world, loses_reports, printed => {
    for number, reports in world.moves(0, loses_reports) {
      is_recent = reports.any(report => report.at >= day(world.since))
      expect printed.count("\n  M{number}: ") == if is_recent { 1 } else { 0 }
    }

    for flock in 0..island.flock_count {
      is_listed = flocks_listed(printed).any(line => line.ends_with(" F{flock}"))
      for number, reports in world.moves(flock, loses_reports) {
        counts = Set.of(reports.map(report => " {report.animals} animals"))
        (_, below) = printed.cut_text("F{flock}, move M{number}: the animal counts differ\n")
        expect (below is not none) == (is_listed and counts.size > 1)
        if below is some(rest) {
          shown = rest.lines()[..reports.size]
          expect counts.all(count => shown.any(line => line.contains(count)))
        }
      }
    }
  })
}

test "each chain that it prints runs forward, from the affected flock to the listed one" (
  world: Island,
  loses_reports: Bool,
) {
  with_list_for(world, loses_reports, printed => {
    for entry in visits_in(printed).split_text("\n  F").list()[1..] {
      var carrier = "F0", date = "{time.date(day(world.since))}"
      for line in entry.lines().filter(line => line.starts_with("    ")) {
        [on, _, "at", _, target, _, _, source, ..] = line.words().list() else panic("not a contact")
        expect source.trim_suffix(",") == carrier and on >= date
        carrier = target
        date = on
      }

      expect carrier == "F{entry.cut(',').0}"
    }
  })
}

test "a plan has the list's holdings and paperwork, and hides no sheep that carry it" (
  world: Island,
  loses_reports: Bool,
) {
  with_list_for(world, loses_reports, list => {
    plan = run_command("{question(world)} --visits 2 --seen H1 --off-island H2").stdout
    expect holdings_named(plan) == holdings_named(list)
    expect paperwork_in(plan) == paperwork_in(list)

    name_only = holdings_named(plan.cut_text("Linked by flock name only\n").1 else "")
    carried = world.carried().map(line => Text(line.cut(' ').0))
    for place in holdings_named(list).filter(place => place != "H1") {
      if carried.has(place) { expect not name_only.has(place) }
      expect loses_reports or carried.has(place) or name_only.has(place)
    }
  })
}

test "each chain of a plan runs forward to its sheep, and says why if it's only possible" (
  world: Island,
  loses_reports: Bool,
) {
  with_list_for(world, loses_reports, list => {
    plan = run_command("{question(world)} --visits 2").stdout
    expect flocks_listed(list).has_all(flocks_listed(plan))
    for entry in visits_in(plan).split_text("\n  F").list()[1..] {
      var carrier = "F0", date = "{time.date(day(world.since))}"
      for line in entry.lines().filter(line => line.starts_with("    ")) {
        [on, _, "at", _, target, verb, _, source, ..] = line.words().list() else panic("not a link")
        expect carrier == if verb == "came" { target } else { source.trim_suffix(",") }
        expect on >= date
        carrier = target
        date = on
      }

      expect carrier == "F{entry.cut(',').0}"
      expect carrier == "F0" or entry.contains("possible contact") == entry.contains("[possible: ")
    }
  })
}

// No flock is first kept on H4, so it's the likeliest to slaughter any.
fn question_with_abattoirs(world: Island, other: HoldingNumber) -> Text {
  "{question(world)} --abattoir H4 --abattoir H{other}"
}

test "with abattoirs, the list has the live sheep at risk, and each name only shortens it" (
  world: Island,
  other: HoldingNumber,
  loses_reports: Bool,
) {
  with_list_for(world, loses_reports, with_none => {
    with_one = run_command("{question(world)} --abattoir H4").stdout
    with_both = run_command(question_with_abattoirs(world, other))
    listed = flocks_listed(with_both.stdout)
    expect with_both.exit_code == 0
    expect flocks_listed(with_none).has_all(flocks_listed(with_one))
    expect flocks_listed(with_one).has_all(listed)

    at_risk = world.at_risk([4, other])
    expect listed.has_all(at_risk)
    expect loses_reports or (listed == at_risk and not with_both.stdout.contains("(possible)"))
  })
}

test "and the plan goes by where live sheep carried it" (
  world: Island,
  other: HoldingNumber,
  loses_reports: Bool,
) {
  with_registers(flocks_of(world, loses_reports), scene: () => {
    command = question_with_abattoirs(world, other)
    list = run_command(command).stdout
    plan = run_command("{command} --visits 9").stdout
    expect holdings_named(plan) == holdings_named(list)
    expect paperwork_in(plan) == paperwork_in(list)

    carried = Set.of(world.carried([4, other]).map(line => Text(line.cut_last(' ').0)))
    expect flocks_listed(plan).has_all(carried)
    expect loses_reports or flocks_listed(plan) == carried
  })
}

// ## Mistakes and failures

test "a flock that neither register knows gets no list" {
  with_registers(market_day(), scene: () => {
    expect run_command(trace_ard.replace("ARD", "ADR"))
      == CommandResult { exit_code: 1, stderr: "flock-visits: neither register knows flock ADR\n" }
  })
}

test "a wrong command line is refused before any register is asked" {
  with_registers(market_day(), scene: () => {
    since = checkpoint()
    for date in ["2027-03-02", "2026-02-30", "soon"] {
      expect run_command(trace_ard.replace("2026-10-01", date)).exit_code == 2
    }

    for line in ["ARD --window 14", "ARD --since 2026-10-01", trace_ard.replace("14", "-1")] {
      expect run_command(line).exit_code == 2
    }

    expect since.outgoing_calls("GET").is_empty()
  })
}

test "both registers have to be named" {
  scenarios.run(
    main,
    autostart: false,
    settings: ["FARM_URL={peer_address("farm")}"],
    scene: () => {
      expect run_command(trace_ard)
        == CommandResult { exit_code: 2, stderr: "flock-visits: MARKET_URL isn't set\n" }
    },
  )
}

test "a token goes only to its own register" {
  with_registers(market_day(), ["MARKET_TOKEN=placeholder-token"], () => {
    since = checkpoint()
    expect run_command(trace_ard).exit_code == 0
    calls = since.outgoing_calls("GET /moves?flock=ARD")
    expect calls.size == 2 and calls.count(call => call.contains("placeholder-token")) == 1
  })
}

test "an error from a register is never taken for an empty answer" {
  with_registers(market_day(), scene: () => {
    set_peer(each("farm", "market"), :status(each(401, 404, 500, 503)))
    expect run_command(trace_ard).exit_code == 3
  })
}

test "nor is an answer that's damaged, or about something else" {
  good = moves_json(market_day(), "market", "ARD")
  body = each(
    "<html>",
    `{"flock":"ARD"}`,
    good.replace("ARD", "BAL"),
    good.replace("38", "-38"),
    good.replace("38", `38,"some_stayed":null`),
    good.replace("Mart", `\u001b[2J`),
    good.replace("Mart", `Mart\u00a0`),
    good.replace("2026-10-03", "2026-10-32"),
  )
  with_registers(market_day(), scene: () => {
    set_peer_behavior("market", Behavior { path: "/moves?flock=ARD", body: good })
    expect run_command(trace_ard).exit_code == 0

    set_peer_behavior("market", Behavior { path: "/moves?flock=ARD", body })
    expect run_command(trace_ard).exit_code == 3
  })
}

test "nor is a listing that's damaged, or of another holding" {
  body = each(`{"holding":"Mart"}`, `{"holding":"Hill","flocks":[]}`)
  with_registers(market_day(), scene: () => {
    set_peer_behavior(each("farm", "market"), Behavior { path: "/flocks?holding=Mart", body })
    run = run_command(trace_ard)
    expect run.exit_code == 3 and run.stdout.starts_with("INCOMPLETE: ")
  })
}

test "a call gets three tries of 10 seconds" {
  (delay, exit_code, calls) = each((9s, 0, 2), (11s, 3, 4))
  with_registers(market_day(), scene: () => {
    set_peer_behavior("market", Behavior { path: "/moves?flock=ARD", delay })
    since = checkpoint()
    expect run_command(trace_ard).exit_code == exit_code
    expect since.outgoing_calls("GET /moves?flock=ARD").size == calls
  })
}

test "a register that answers between its failures isn't given up on" {
  chain = List.filled_by(3, link => FakeFlock {
    name: "F{link}",
    home: "H{link}",
    reports: handed_over("M1 H{link} H{link + 1}", october(3, 4 * link)),
  })

  with_registers([FakeFlock { name: "ARD", home: "H0" }] + chain, scene: () => {
    set_peer_behavior("market", Behavior { path: "/flocks", response: :status(404) })
    printed = run_command(trace_ard).stdout
    expect printed.count("market register, about H") == 4 and not printed.contains("nothing more")
  })
}

test "if the market's register is down, the farm's still gives a list, marked as incomplete" {
  with_registers(market_day(), scene: () => {
    set_peer("market", :status(503))
    run = run_command(trace_ard)
    expect run.exit_code == 3 and run.stdout.starts_with("INCOMPLETE: ")
    expect run.stdout.contains(
      "BAL was with ARD [possible: no departure found for ARD] [possible: no arrival found for BAL]"
    )
    expect not run.stdout.contains("EAS")  // BAL had left its home before it could meet ARD.
    expect run.stdout.contains("market register, about ARD: ")
    expect run.stdout.count("market register, about") == 3
    expect run.stdout.ends_with("The market register was asked nothing more.\n")
  })
}

test "a flock whose moves can't be fetched is possible where it's listed" {
  with_registers(market_day(), scene: () => {
    for register in ["farm", "market"] {
      set_peer_behavior(register, Behavior { path: "/moves?flock=BAL", response: :status(500) })
    }

    run = run_command(trace_ard)
    expect run.exit_code == 3 and run.stdout.contains("Mart (possible)\n  BAL, possible contact")
    expect run.stdout.contains("FAR was with CUL")
  })
}

test "if neither register answers, the flock isn't called unknown" {
  with_registers(market_day(), scene: () => {
    for register in ["farm", "market"] { set_peer(register, :status(503)) }
    run = run_command(trace_ard)
    expect run.exit_code == 3 and run.stdout == ""
    expect run.stderr.contains("farm register, about ARD") and not run.stderr.contains("knows")
  })
}

test "whatever the network does, the list is whole or says that it isn't" {
  set_time_limit(120s)
  with_registers(market_day(), scene: () => {
    whole = list_in(run_command(trace_ard).stdout)
    for register in ["farm", "market"] { set_peer(register, :flaky(each(0, 20))) }
    run = simulate(() => run_command(trace_ard))
    if run.exit_code == 0 {
      expect list_in(run.stdout) == whole
    } else {
      expect run.stdout == "" or run.stdout.starts_with("INCOMPLETE: ")
    }
  })
}
