// These tests run the real main against two fake registers. Each begins on 2027-03-01 at 09:00 UTC.
import json
import server/scenarios {
  Behavior, CommandResult, FakeResponse, PeerRequest, Peers, checkpoint, peer_address, run_command,
  set_peer, set_peer_behavior,
}
import ./island { HoldingNumber, Island }
import ./moves { Animals, Report }
import ./samples { all_from_market, all_went, arrival, day, from_market, october, some_went, went }
import ./scenes/flocks { handed_over, kept, market_day, to_mart_and_home, trace_ard }
import ./scenes/reading {
  flocks_listed, holdings_in, holdings_named, list_in, outline, paperwork_in, visits_in,
}

// ## The fake registers

// Only the farm register knows where a flock was first kept.
pub data FakeFlock { name: Text, home: Text, reports: List<Report> = [] }

pub shared type FakeRegisters { pub flocks: List<FakeFlock> = [] }

fn FakeFlock.reports_in(self, register: Str) -> List<Report> {
  @reports.filter(report => report.register.name == register)
}

fn report_json(report: Report) -> Text {
  var reply = json.object()
    .put("document", "{report.document}")
    .put("event", report.event.name)
    .put("from", "{report.from}")
    .put("to", "{report.to}")
    .put("at", "{report.at}")
    .put("animals", report.animals)
  if report.some_stayed is some(some_stayed) { reply = reply.put("some_stayed", some_stayed) }
  reply.finish()
}

pub fn moves_json(flocks: [FakeFlock], register: Str, name: Str) -> Text {
  known = flocks.filter(flock => flock.name == name)
  reports = known.flat_map(flock => flock.reports_in(register)).map(report => report_json(report))
  var reply = json.object().put("flock", name).raw_list("reports", reports)
  if register == "farm" and known is [flock] { reply = reply.put("first_holding", flock.home) }
  reply.finish()
}

fn flocks_json(flocks: [FakeFlock], register: Str, place: Str) -> Text {
  listed = flocks.filter(flock => {
    (register == "farm" and flock.home == place)
      or flock.reports_in(register)
        .any(report => "{report.from}" == place or "{report.to}" == place)
  })

  json.object().put("holding", place).put("flocks", listed.map(flock => copy flock.name)).finish()
}

pub FakeRegisters is Peers {
  fn respond(edit self, request: PeerRequest) -> FakeResponse {
    if request.route is ["GET", "moves"] and request.query.get("flock") is some(name) {
      return FakeResponse { body: moves_json(@flocks, request.peer, name) }
    }

    if request.route is ["GET", "flocks"] and request.query.get("holding") is some(place) {
      return FakeResponse { body: flocks_json(@flocks, request.peer, place) }
    }

    FakeResponse { status: 404 }
  }
}

// ## Running the command

with scenarios
with Peers = FakeRegisters {}

pub fn with_registers(flocks: [FakeFlock], tokens: [Str] = [], scene: fn()) {
  Peers.flocks = copy flocks
  urls: [Str] = ["FARM_URL={peer_address("farm")}", "MARKET_URL={peer_address("market")}"]
  scenarios.run(main, autostart: false, settings: urls + tokens, scene)
}

// Returns what's printed about flock A.
pub fn list_for(flocks: [FakeFlock], options: Str = "--window 0") -> Text {
  var printed = ""
  with_registers(flocks, scene: () => {
    run = run_command("A --since 2026-10-01 {options}")
    expect run.exit_code == 0
    printed = run.stdout
  })

  printed
}

pub const nine_visits = "--window 0 --visits 9"
pub const at_works = "--window 0 --abattoir Works"

// ## Plans

// B's lambs meet A at the mart. N shares B's home, and never moves.
fn autumn_sale(onward: [Report]) -> List<FakeFlock> {
  [
    to_mart_and_home("A"),
    kept("B", some_went("B1 HB Mart", 2) + onward),
    FakeFlock { name: "N", home: "HB" },
  ]
}

fn sold() -> List<Report> { all_went("B2 Mart Buyer", 3) }

test "a croft whose lambs never came home is linked by flock name only" {
  expect list_for(autumn_sale(sold()), nine_visits) == """
    Contacts of A from 2026-10-01 00:00 to 2027-03-01 09:00 UTC, with a window of 0 days.
    Holdings to visit: 2 recorded, 0 possible.

    Visits

    1. HA (recorded)
      A, the affected flock, here since 2026-10-03 09:00

    2. Buyer (recorded)
      B, recorded contact, here since 2026-10-03 09:00
        2026-10-02 09:00 at Mart: B was with A
        2026-10-03 09:00 at Buyer: B came from Mart on move B2

    Linked by flock name only
      HB: B, N

    Moves of A
      A1: HA to Mart, 40 animals, departure 2026-10-02 08:00, arrival 2026-10-02 09:00
      A2: Mart to HA, 40 animals, departure 2026-10-03 08:00, arrival 2026-10-03 09:00

    """
}

test "without --visits, it's on the list like the others" {
  expect holdings_in(list_for(autumn_sale(sold())))
    == "HA (recorded), HB (recorded), Buyer (recorded)"
}

test "lambs that come home bring it to the others from then" {
  printed = list_for(autumn_sale(sold() + all_went("B3 Buyer HB", 10)), nine_visits)
  expect outline(printed) == "Visits / 1. HA (recorded) / 2. HB (recorded)"
  expect visits_in(printed).cut_text("2. HB (recorded)\n").1 == """
      B, recorded contact
        2026-10-02 09:00 at Mart: B was with A
        2026-10-03 09:00 at Buyer: B came from Mart on move B2
        2026-10-10 09:00 at HB: B came from Buyer on move B3
      N, recorded contact
        2026-10-02 09:00 at Mart: B was with A
        2026-10-03 09:00 at Buyer: B came from Mart on move B2
        2026-10-10 09:00 at HB: B came from Buyer on move B3
        2026-10-10 09:00 at HB: N was with B
    """
}

test "a lot that left home before they came doesn't carry it" {
  onward = sold() + all_went("B3 Buyer HB", 10) + some_went("B4 HB Hill", 8)
  expect outline(list_for(autumn_sale(onward), nine_visits))
    == "Visits / 1. HA (recorded) / 2. HB (recorded) / Linked by flock name only / Hill: B"
}

test "one that left afterward does" {
  onward = sold() + all_went("B3 Buyer HB", 10) + some_went("B4 HB Hill", 12)
  expect visits_in(list_for(autumn_sale(onward), nine_visits)).cut_text("3. ").1 == """
    Hill (recorded)
      B, recorded contact, here since 2026-10-12 09:00
        2026-10-02 09:00 at Mart: B was with A
        2026-10-03 09:00 at Buyer: B came from Mart on move B2
        2026-10-10 09:00 at HB: B came from Buyer on move B3
        2026-10-12 09:00 at Hill: B came from HB on move B4
    """
}

fn shared_park() -> List<FakeFlock> {
  lambs = all_went("B2 Mart Park", 3) + all_went("B3 Park Buyer", 5)
  autumn_sale(lambs + some_went("B4 HB Park", 7) + all_went("B5 Park HB", 9))
}

test "a flock can pick it up from ground that its own sheep have left" {
  printed = list_for(shared_park(), "--window 3 --visits 9")
  expect outline(printed) == "Visits / 1. HA (recorded) / 2. Buyer (recorded) / 3. HB (recorded)"
  expect visits_in(printed).cut_text("3. HB (recorded)\n").1?.cut_text("\n  N").0 == """
      B, recorded contact
        2026-10-02 09:00 at Mart: B was with A
        2026-10-03 09:00 at Park: B came from Mart on move B2
        2026-10-07 09:00 at Park: B grazed after B, which left 2026-10-05 08:00
        2026-10-09 09:00 at HB: B came from Park on move B5
    """
}

test "but only within the window" {
  expect outline(list_for(shared_park(), "--window 2 --visits 9"))
    == "Visits / 1. HA (recorded) / 2. Buyer (recorded) / Linked by flock name only / HB: B, N"
}

test "lambs whose arrival is missing may have brought it home, from when they set out" {
  printed = list_for(autumn_sale(all_went("B2 Mart HB", 3)[..1]), nine_visits)
  expect outline(printed) == "Visits / 1. HA (recorded) / 2. HB (possible)"
  expect visits_in(printed).cut_text("2. HB (possible)\n").1 == """
      B, possible contact
        2026-10-02 09:00 at Mart: B was with A
        2026-10-03 08:00 at HB: B came from Mart on move B2 [possible: no arrival found for B]
      N, possible contact
        2026-10-02 09:00 at Mart: B was with A
        2026-10-03 08:00 at HB: B came from Mart on move B2 [possible: no arrival found for B]
        2026-10-03 08:00 at HB: N was with B [possible: no arrival found for B]
    """
  expect printed.contains("Arrivals not found\n  B, move B2: ")
}

fn busy_sale() -> List<FakeFlock> {
  visitor = kept("E", all_went("E1 HE HC", 5) + all_went("E2 HC HE", 6))
  autumn_sale(sold()) + [to_mart_and_home("C"), to_mart_and_home("D"), visitor]
}

test "a plan with all five headings" {
  printed =
    list_for(busy_sale(), "--window 0 --visits 2 --seen HA --off-island Buyer --off-island Oban")
  expect printed.contains("Holdings to visit: 2 recorded, 0 possible.\nNot on the list: Oban\n")
  expect outline(printed)
    == "Not on the list: Oban / Visits / 1. HC (recorded) / 2. HD (recorded) / "
      + "No time for / 3. HE (recorded) / Off the island / 4. Buyer (recorded) / "
      + "Seen already / HA: A / Linked by flock name only / HB: B, N"
}

test "chains run through holdings that have been seen" {
  options = "--window 0 --visits 2 --seen HA --seen HC --off-island Buyer --off-island HB"
  printed = list_for(busy_sale(), options)
  expect outline(printed)
    == "Visits / 1. HD (recorded) / 2. HE (recorded) / Off the island / 3. Buyer (recorded) / "
      + "Seen already / HA: A / HC: C / Linked by flock name only / HB: B, N"
  expect printed.contains("2026-10-05 09:00 at HC: E was with C\n")
}

test "holdings that are equally urgent go by their characters' codes" {
  lots = ["a", "Z", "H2", "H10"].flat_map(place => some_went("M{place} HA {place}", 2))
  expect outline(list_for([kept("A", lots), kept("B", [])], "--window 0 --visits 2"))
    == "Visits / 1. H10 (recorded) / 2. H2 (recorded) / "
      + "No time for / 3. HA (recorded) / 4. Z (recorded) / 5. a (recorded)"
}

test "a plan needs a visit, and its other options need a plan" {
  with_registers(autumn_sale(sold()), scene: () => {
    for options in ["--visits 0", "--visits -1", "--seen HA", "--off-island Buyer"] {
      expect run_command("A --since 2026-10-01 --window 0 {options}").exit_code == 2
    }
  })
}

test "a plan is marked as incomplete, as a list is" {
  with_registers(autumn_sale(sold()), scene: () => {
    set_peer("market", :status(503))
    run = run_command("A --since 2026-10-01 {nine_visits}")
    expect run.exit_code == 3 and run.stdout.starts_with("INCOMPLETE: ")
    expect run.stdout.contains("Linked by flock name only\n  HB: B, N\n")
  })
}

test "a chain that's only possible through sheep that were left behind says so" {
  onward = all_went("B2 Mart Hill", 3) + went("B3 Hill Buyer", 5, 5) + some_went("B4 HB Hill", 7)
  expect visits_in(list_for(autumn_sale(onward), nine_visits)).cut_text("3. ").1 == """
    Hill (possible)
      B, possible contact, here since 2026-10-07 09:00 [possible: fewer of B left than came]
        2026-10-02 09:00 at Mart: B was with A
        2026-10-03 09:00 at Hill: B came from Mart on move B2
    """
}

test "so does one through a move that may have left later than it's dated" {
  slow = [some_went("B4 HB Hill", 5)[0], some_went("B4 HB Hill", 20)[1]]
  expect list_for(autumn_sale(all_went("B2 Mart HB", 10) + slow), nine_visits).contains(
    "2026-10-10 09:00 at Hill: B came from HB on move B4 [possible: a move of B is dated as taking over 7 days]\n"
  )
}

// ## Abattoirs

// Part of B goes to Works on 10 September, and part of A on 2 October.
fn lambs_to_works() -> List<FakeFlock> {
  [kept("A", some_went("A1 HA Works", 2)), kept("B", some_went("B1 HB Works", -20))]
}

test "two lots that went to one abattoir are only a contact if it isn't named" {
  (options, expected) = each(
    (at_works, "HA (recorded)"),
    ("--window 0", "HA (recorded), Works (recorded), HB (recorded)"),
  )
  expect holdings_in(list_for(lambs_to_works(), options)) == expected
}

test "slaughtered sheep leave nothing for those that come within the window" {
  flocks = lambs_to_works() + [kept("C", some_went("C1 HC Works", 5))]
  expect holdings_in(list_for(flocks, "--window 30 --abattoir Works")) == "HA (recorded)"
}

test "nor are they in a plan" {
  flocks = lambs_to_works() + [kept("C", some_went("C1 HC Works", 5))]
  expect outline(list_for(flocks, "--window 30 --abattoir Works --visits 9 --off-island Works"))
    == "Not on the list: Works / Visits / 1. HA (recorded)"
}

fn sold_for_slaughter() -> List<FakeFlock> {
  [to_mart_and_home("A"), kept("B", some_went("B1 HB Mart", 2) + all_went("B2 Mart Works", 3))]
}

test "what they met on the way still counts" {
  expect holdings_in(list_for(sold_for_slaughter(), at_works)) == "HA (recorded), HB (recorded)"
}

test "though it links their home by flock name only" {
  expect outline(list_for(sold_for_slaughter(), "{at_works} --visits 9"))
    == "Visits / 1. HA (recorded) / Linked by flock name only / HB: B"
}

test "a flock with no sheep left drops off, but keeps its place in chains and its discrepancies" {
  miscounted = all_from_market(all_went("B1 HB HA", 2, 38))
  reports =
    all_went("B1 HB HA", 2) + miscounted + all_went("B2 HA HC", 4) + all_went("B3 HC Works", 6)
  (plan, move) =
    each(("", ""), (" --visits 9", "\n    2026-10-04 09:00 at HC: B came from HA on move B2"))
  printed = list_for([kept("A", []), kept("B", reports), kept("C", [])], at_works + plan)
  expect visits_in(printed) == """
    1. HA (recorded)
      A, the affected flock
    2. HC (recorded)
      C, recorded contact
        2026-10-02 09:00 at HA: B was with A{move}
        2026-10-04 09:00 at HC: C was with B
    """
  expect printed.cut_text("C was with B\n\n").1 == """
    Discrepancies
      B, move B1: the animal counts differ
        farm register: HB to HA, 40 animals, departure 2026-10-02 08:00
        farm register: HB to HA, 40 animals, arrival 2026-10-02 09:00
        market register: HB to HA, 38 animals, departure 2026-10-02 08:00
        market register: HB to HA, 38 animals, arrival 2026-10-02 09:00

    """
}

test "its shortfalls and missing arrivals are shown too, but only if a chain leads to it" {
  (date, is_contact) = each((3, true), (6, false))
  lost = all_went("B1 HB Hill", date)[..1] + all_went("B2 Hill Works", 7, 30)
  grazed = all_went("A1 HA Hill", 2) + all_went("A2 Hill HA", 5)
  printed = list_for([kept("A", grazed), kept("B", lost)], at_works)
  expect holdings_in(printed) == "HA (recorded)"
  expect printed.contains("B, at Hill: a shortfall of 10 sheep") == is_contact
  expect printed.contains("Arrivals not found\n  B, move B1: ") == is_contact
}

test "the affected flock's discrepancies are shown, however long ago it was slaughtered" {
  miscounted = from_market(arrival("A1 HA Works", october(-20, 9), 38))
  printed = list_for([kept("A", all_went("A1 HA Works", -20) + [miscounted])], at_works)
  expect holdings_in(printed) == "" and printed.count("A, move A1: the animal counts differ") == 1
}

test "if all of the affected flock was slaughtered, there may be nothing to visit" {
  options = at_works + each("", " --visits 9")
  expect list_for([kept("A", all_went("A1 HA Works", 2))], options) == """
    Contacts of A from 2026-10-01 00:00 to 2027-03-01 09:00 UTC, with a window of 0 days.
    Holdings to visit: 0 recorded, 0 possible.

    Moves of A
      A1: HA to Works, 40 animals, departure 2026-10-02 08:00, arrival 2026-10-02 09:00

    """
}

test "an empty list is marked as incomplete like any other, and an unknown flock gets none" {
  with_registers([kept("A", all_went("A1 HA Works", 2))], scene: () => {
    expect run_command("Z --since 2026-10-01 {at_works}").exit_code == 1

    set_peer("market", :status(503))
    run = run_command("A --since 2026-10-01 {at_works}")
    expect run.exit_code == 3 and run.stdout.starts_with("INCOMPLETE: ")
    expect run.stdout.contains("Holdings to visit: 0 recorded, 0 possible.")
  })
}

fn turned_away(name: Str) -> FakeFlock {
  kept(name, all_went("{name}1 H{name} Works", 2) + all_went("{name}2 Works H{name}", 3))
}

test "lots that are turned away meet each other, but not the slaughtered" {
  flocks = [turned_away("A"), turned_away("B"), kept("C", some_went("C1 HC Works", 2))]
  printed = list_for(flocks, at_works + each("", " --visits 9"))
  expect holdings_in(printed) == "HA (recorded), HB (recorded)" and not printed.contains("HC")
  expect printed.contains("    2026-10-02 09:00 at Works: B was with A\n")
}

test "several abattoirs may be named, and their names are compared exactly" {
  (name, expected) =
    each(("Works", "HA (recorded)"), ("works", "HA (recorded), Works (recorded), HB (recorded)"))
  var flocks = lambs_to_works()
  flocks[0].reports.append(some_went("A2 HA Yard", 4))
  expect holdings_in(list_for(flocks, "--window 0 --abattoir {name} --abattoir Yard")) == expected
}

test "an abattoir that the registers don't have changes nothing" {
  command = trace_ard + each("", " --visits 2")
  with_registers(market_day(), scene: () => {
    expect run_command("{command} --abattoir Works") == run_command(command)
  })
}

test "one that no register could give is a wrong option" {
  with_registers(lambs_to_works(), scene: () => {
    for name in [`""`, `"Works "`] {
      expect run_command("A --since 2026-10-01 --window 0 --abattoir {name}").exit_code == 2
    }
  })
}

test "an arrival at an abattoir that can't be found doesn't clear the flock" {
  lost = kept("B", all_went("B1 HB Mart", 2) + all_went("B2 Mart Works", 3)[..1])
  printed = list_for([to_mart_and_home("A"), lost], at_works + each("", " --visits 9"))
  expect holdings_in(printed) == "HA (recorded), Works (possible)"
  expect printed.contains("Arrivals not found\n  B, move B2: ")
}

test "a flock that's listed at an abattoir with no move may have met a lot that was turned away" {
  with_registers([turned_away("A")], scene: () => {
    body = `{"holding":"Works","flocks":["G"]}`
    set_peer_behavior("market", Behavior { path: "/flocks?holding=Works", body })
    printed = run_command("A --since 2026-10-01 {at_works}").stdout
    expect printed.contains("G, possible contact [possible: no arrival found for G]")
  })
}

test "the registers aren't asked who else was slaughtered" {
  with_registers(lambs_to_works(), scene: () => {
    since = checkpoint()
    expect run_command("A --since 2026-10-01 {at_works}").exit_code == 0
    expect since.outgoing_calls("GET /flocks?holding=Works").is_empty()
  })
}

// ## Generated islands

fn question(world: Island) -> Text {
  "F0 --since {time.date(day(world.since))} --window {world.window}"
}

fn flocks_of(world: Island, loses_reports: Bool) -> List<FakeFlock> {
  List.filled_by(island.flock_count, number => FakeFlock {
    name: "F{number}",
    home: "H{island.first_holding(number)}",
    reports: world.reports(number, loses_reports),
  })
}

fn with_list_for(world: Island, loses_reports: Bool, check: fn(Str)) {
  with_registers(flocks_of(world, loses_reports), scene: () => {
    run = run_command(question(world))
    expect run.exit_code == 0
    check(run.stdout)
  })
}

test "the command finds every flock at risk" (world: Island, loses_reports: Bool) {
  with_list_for(world, loses_reports, printed => {
    listed = flocks_listed(printed)
    expect listed.has_all(world.at_risk())
    expect loses_reports or (listed == world.at_risk() and not printed.contains("(possible)"))
  })
}

test "it shows each move once, and every count that's in dispute" (
  world: Island,
  loses_reports: Bool,
) {
  with_list_for(world, loses_reports, printed => {
    for number, reports in world.moves(0, loses_reports) {
      is_recent = reports.any(report => report.at >= day(world.since))
      expect printed.count("\n  M{number}: ") == if is_recent { 1 } else { 0 }
    }

    for flock in 0..island.flock_count {
      is_listed = flocks_listed(printed).any(line => line.ends_with(" F{flock}"))
      for number, reports in world.moves(flock, loses_reports) {
        counts = Set.of(reports.map(report => " {report.animals} animals"))
        (_, below) = printed.cut_text("F{flock}, move M{number}: the animal counts differ\n")
        expect (below is not none) == (is_listed and counts.size > 1)
        if below is some(rest) {
          shown = rest.lines()[..reports.size]
          expect counts.all(count => shown.any(line => line.contains(count)))
        }
      }
    }
  })
}

test "each chain that it prints runs forward, from the affected flock to the listed one" (
  world: Island,
  loses_reports: Bool,
) {
  with_list_for(world, loses_reports, printed => {
    for entry in visits_in(printed).split_text("\n  F").list()[1..] {
      var carrier = "F0", date = "{time.date(day(world.since))}"
      for line in entry.lines().filter(line => line.starts_with("    ")) {
        [on, _, "at", _, target, _, _, source, ..] = line.words().list() else panic("not a contact")
        expect source.trim_suffix(",") == carrier and on >= date
        carrier = target
        date = on
      }

      expect carrier == "F{entry.cut(',').0}"
    }
  })
}

test "a plan has the list's holdings and paperwork, and hides no sheep that carry it" (
  world: Island,
  loses_reports: Bool,
) {
  with_list_for(world, loses_reports, list => {
    plan = run_command("{question(world)} --visits 2 --seen H1 --off-island H2").stdout
    expect holdings_named(plan) == holdings_named(list)
    expect paperwork_in(plan) == paperwork_in(list)

    name_only = holdings_named(plan.cut_text("Linked by flock name only\n").1 else "")
    carried = world.carried().map(line => Text(line.cut(' ').0))
    for place in holdings_named(list).filter(place => place != "H1") {
      if carried.has(place) { expect not name_only.has(place) }
      expect loses_reports or carried.has(place) or name_only.has(place)
    }
  })
}

test "each chain of a plan runs forward to its sheep, and says why if it's only possible" (
  world: Island,
  loses_reports: Bool,
) {
  with_list_for(world, loses_reports, list => {
    plan = run_command("{question(world)} --visits 2").stdout
    expect flocks_listed(list).has_all(flocks_listed(plan))
    for entry in visits_in(plan).split_text("\n  F").list()[1..] {
      var carrier = "F0", date = "{time.date(day(world.since))}"
      for line in entry.lines().filter(line => line.starts_with("    ")) {
        [on, _, "at", _, target, verb, _, source, ..] = line.words().list() else panic("not a link")
        expect carrier == if verb == "came" { target } else { source.trim_suffix(",") }
        expect on >= date
        carrier = target
        date = on
      }

      expect carrier == "F{entry.cut(',').0}"
      expect carrier == "F0" or entry.contains("possible contact") == entry.contains("[possible: ")
    }
  })
}

// No flock is first kept on H4, so it's the likeliest to slaughter any.
fn question_with_abattoirs(world: Island, other: HoldingNumber) -> Text {
  "{question(world)} --abattoir H4 --abattoir H{other}"
}

test "with abattoirs, the list has the live sheep at risk, and each name only shortens it" (
  world: Island,
  other: HoldingNumber,
  loses_reports: Bool,
) {
  with_list_for(world, loses_reports, with_none => {
    with_one = run_command("{question(world)} --abattoir H4").stdout
    with_both = run_command(question_with_abattoirs(world, other))
    listed = flocks_listed(with_both.stdout)
    expect with_both.exit_code == 0
    expect flocks_listed(with_none).has_all(flocks_listed(with_one))
    expect flocks_listed(with_one).has_all(listed)

    at_risk = world.at_risk([4, other])
    expect listed.has_all(at_risk)
    expect loses_reports or (listed == at_risk and not with_both.stdout.contains("(possible)"))
  })
}

test "and the plan goes by where live sheep carried it" (
  world: Island,
  other: HoldingNumber,
  loses_reports: Bool,
) {
  with_registers(flocks_of(world, loses_reports), scene: () => {
    command = question_with_abattoirs(world, other)
    list = run_command(command).stdout
    plan = run_command("{command} --visits 9").stdout
    expect holdings_named(plan) == holdings_named(list)
    expect paperwork_in(plan) == paperwork_in(list)

    carried = Set.of(world.carried([4, other]).map(line => Text(line.cut_last(' ').0)))
    expect flocks_listed(plan).has_all(carried)
    expect loses_reports or flocks_listed(plan) == carried
  })
}

// ## Mistakes and failures

test "a flock that neither register knows gets no list" {
  with_registers(market_day(), scene: () => {
    expect run_command(trace_ard.replace("ARD", "ADR"))
      == CommandResult { exit_code: 1, stderr: "flock-visits: neither register knows flock ADR\n" }
  })
}

test "a wrong command line is refused before any register is asked" {
  with_registers(market_day(), scene: () => {
    since = checkpoint()
    for date in ["2027-03-02", "2026-02-30", "soon"] {
      expect run_command(trace_ard.replace("2026-10-01", date)).exit_code == 2
    }

    for line in ["ARD --window 14", "ARD --since 2026-10-01", trace_ard.replace("14", "-1")] {
      expect run_command(line).exit_code == 2
    }

    expect since.outgoing_calls("GET").is_empty()
  })
}

test "both registers have to be named" {
  scenarios.run(
    main,
    autostart: false,
    settings: ["FARM_URL={peer_address("farm")}"],
    scene: () => {
      expect run_command(trace_ard)
        == CommandResult { exit_code: 2, stderr: "flock-visits: MARKET_URL isn't set\n" }
    },
  )
}

test "a token goes only to its own register" {
  with_registers(market_day(), ["MARKET_TOKEN=placeholder-token"], () => {
    since = checkpoint()
    expect run_command(trace_ard).exit_code == 0
    calls = since.outgoing_calls("GET /moves?flock=ARD")
    expect calls.size == 2 and calls.count(call => call.contains("placeholder-token")) == 1
  })
}

test "an error from a register is never taken for an empty answer" {
  with_registers(market_day(), scene: () => {
    set_peer(each("farm", "market"), :status(each(401, 404, 500, 503)))
    expect run_command(trace_ard).exit_code == 3
  })
}

test "nor is an answer that's damaged, or about something else" {
  good = moves_json(market_day(), "market", "ARD")
  body = each(
    "<html>",
    `{"flock":"ARD"}`,
    good.replace("ARD", "BAL"),
    good.replace("38", "-38"),
    good.replace("38", `38,"some_stayed":null`),
    good.replace("Mart", `\u001b[2J`),
    good.replace("Mart", `Mart\u00a0`),
    good.replace("2026-10-03", "2026-10-32"),
  )
  with_registers(market_day(), scene: () => {
    set_peer_behavior("market", Behavior { path: "/moves?flock=ARD", body: good })
    expect run_command(trace_ard).exit_code == 0

    set_peer_behavior("market", Behavior { path: "/moves?flock=ARD", body })
    expect run_command(trace_ard).exit_code == 3
  })
}

test "nor is a listing that's damaged, or of another holding" {
  body = each(`{"holding":"Mart"}`, `{"holding":"Hill","flocks":[]}`)
  with_registers(market_day(), scene: () => {
    set_peer_behavior(each("farm", "market"), Behavior { path: "/flocks?holding=Mart", body })
    run = run_command(trace_ard)
    expect run.exit_code == 3 and run.stdout.starts_with("INCOMPLETE: ")
  })
}

test "a call gets three tries of 10 seconds" {
  (delay, exit_code, calls) = each((9s, 0, 2), (11s, 3, 4))
  with_registers(market_day(), scene: () => {
    set_peer_behavior("market", Behavior { path: "/moves?flock=ARD", delay })
    since = checkpoint()
    expect run_command(trace_ard).exit_code == exit_code
    expect since.outgoing_calls("GET /moves?flock=ARD").size == calls
  })
}

test "a register that answers between its failures isn't given up on" {
  chain = List.filled_by(3, link => FakeFlock {
    name: "F{link}",
    home: "H{link}",
    reports: handed_over("M1 H{link} H{link + 1}", october(3, 4 * link)),
  })

  with_registers([FakeFlock { name: "ARD", home: "H0" }] + chain, scene: () => {
    set_peer_behavior("market", Behavior { path: "/flocks", response: :status(404) })
    printed = run_command(trace_ard).stdout
    expect printed.count("market register, about H") == 4 and not printed.contains("nothing more")
  })
}

test "if the market's register is down, the farm's still gives a list, marked as incomplete" {
  with_registers(market_day(), scene: () => {
    set_peer("market", :status(503))
    run = run_command(trace_ard)
    expect run.exit_code == 3 and run.stdout.starts_with("INCOMPLETE: ")
    expect run.stdout.contains(
      "BAL was with ARD [possible: no departure found for ARD] [possible: no arrival found for BAL]"
    )
    expect not run.stdout.contains("EAS")  // BAL had left its home before it could meet ARD.
    expect run.stdout.contains("market register, about ARD: ")
    expect run.stdout.count("market register, about") == 3
    expect run.stdout.ends_with("The market register was asked nothing more.\n")
  })
}

test "a flock whose moves can't be fetched is possible where it's listed" {
  with_registers(market_day(), scene: () => {
    for register in ["farm", "market"] {
      set_peer_behavior(register, Behavior { path: "/moves?flock=BAL", response: :status(500) })
    }

    run = run_command(trace_ard)
    expect run.exit_code == 3 and run.stdout.contains("Mart (possible)\n  BAL, possible contact")
    expect run.stdout.contains("FAR was with CUL")
  })
}

test "if neither register answers, the flock isn't called unknown" {
  with_registers(market_day(), scene: () => {
    for register in ["farm", "market"] { set_peer(register, :status(503)) }
    run = run_command(trace_ard)
    expect run.exit_code == 3 and run.stdout == ""
    expect run.stderr.contains("farm register, about ARD") and not run.stderr.contains("knows")
  })
}

test "whatever the network does, the list is whole or says that it isn't" {
  set_time_limit(120s)
  with_registers(market_day(), scene: () => {
    whole = list_in(run_command(trace_ard).stdout)
    for register in ["farm", "market"] { set_peer(register, :flaky(each(0, 20))) }
    run = simulate(() => run_command(trace_ard))
    if run.exit_code == 0 {
      expect list_in(run.stdout) == whole
    } else {
      expect run.stdout == "" or run.stdout.starts_with("INCOMPLETE: ")
    }
  })
}
