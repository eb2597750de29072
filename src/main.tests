// These tests run the real main against two fake registers. Each begins on 2027-03-01 at 09:00 UTC.
import json
import server/scenarios {
  Behavior, CommandResult, FakeResponse, PeerRequest, Peers, checkpoint, peer_address, run_command,
  set_peer, set_peer_behavior,
}
import ./moves { Report }
import ./samples { arrival, day, departure, from_market }

// ## The fake registers

// Only the farm register knows where a flock was first kept.
data FakeFlock { name: Text, home: Text, reports: List<Report> = [] }

shared type FakeRegisters { flocks: List<FakeFlock> = [] }

fn FakeFlock.reports_in(self, register: Str) -> List<Report> {
  @reports.filter(report => report.register.name == register)
}

fn report_json(report: Report) -> Text {
  json.object()
    .put("document", "{report.document}")
    .put("event", report.event.name)
    .put("from", "{report.from}")
    .put("to", "{report.to}")
    .put("at", "{report.at}")
    .put("animals", report.animals)
    .put("some_stayed", report.some_stayed)
    .finish()
}

fn moves_json(flocks: [FakeFlock], register: Str, name: Str) -> Text {
  known = flocks.filter(flock => flock.name == name)
  reports = known.flat_map(flock => flock.reports_in(register)).map(report => report_json(report))
  var reply = json.object().put("flock", name).raw_list("reports", reports)
  if register == "farm" and known is [flock] { reply = reply.put("first_holding", flock.home) }
  reply.finish()
}

FakeRegisters is Peers {
  fn respond(edit self, request: PeerRequest) -> FakeResponse {
    if request.route is ["GET", "moves"] and request.query.get("flock") is some(name) {
      return FakeResponse { body: moves_json(@flocks, request.peer, name) }
    }

    FakeResponse { status: 404 }
  }
}

with scenarios
with Peers = FakeRegisters {}

fn with_registers(flocks: [FakeFlock], tokens: [Str] = [], scene: fn()) {
  Peers.flocks = copy flocks
  urls: [Str] = ["FARM_URL={peer_address("farm")}", "MARKET_URL={peer_address("market")}"]
  scenarios.run(main, autostart: false, settings: urls + tokens, scene)
}

// ## A market day

fn at_hour(hour: Int) -> Moment { day(2) + 1h * hour }

// Both registers report ARD's journey to the mart, and disagree on how many arrived.
fn market_day() -> List<FakeFlock> {
  [
    FakeFlock {
      name: "ARD",
      home: "Ardmore",
      reports: [
        departure("M1 Ardmore Mart", at_hour(8)),
        arrival("M1 Ardmore Mart", at_hour(9)),
        from_market(arrival("M1 Ardmore Mart", at_hour(9), 38)),
        from_market(departure("M2 Mart Ardmore", at_hour(15))),
        arrival("M2 Mart Ardmore", at_hour(16)),
      ],
    },
  ]
}

const trace_ard = "ARD --since 2026-10-01"

test "a move in both registers is printed once, with both counts" {
  with_registers(market_day(), scene: () => {
    expected = """
      Moves of ARD
        M1: Ardmore to Mart, 40 animals or 38 animals, departure 2026-10-03 08:00, arrival 2026-10-03 09:00
        M2: Mart to Ardmore, 40 animals, departure 2026-10-03 15:00, arrival 2026-10-03 16:00

      """
    expect run_command(trace_ard) == CommandResult { stdout: expected }
  })
}

// ## Mistakes and failures

test "a flock that neither register knows gets no list" {
  with_registers(market_day(), scene: () => {
    expect run_command(trace_ard.replace("ARD", "ADR"))
      == CommandResult { exit_code: 1, stderr: "flock-visits: neither register knows flock ADR\n" }
  })
}

test "a wrong command line is refused before any register is asked" {
  with_registers(market_day(), scene: () => {
    since = checkpoint()
    for date in ["2027-03-02", "2026-02-30", "soon"] {
      expect run_command(trace_ard.replace("2026-10-01", date)).exit_code == 2
    }

    expect run_command("ARD").exit_code == 2
    expect since.outgoing_calls("GET").is_empty()
  })
}

test "both registers have to be named" {
  scenarios.run(
    main,
    autostart: false,
    settings: ["FARM_URL={peer_address("farm")}"],
    scene: () => {
      expect run_command(trace_ard)
        == CommandResult { exit_code: 2, stderr: "flock-visits: MARKET_URL isn't set\n" }
    },
  )
}

test "a token goes only to its own register" {
  with_registers(market_day(), ["MARKET_TOKEN=placeholder-token"], () => {
    since = checkpoint()
    expect run_command(trace_ard).exit_code == 0
    calls = since.outgoing_calls("GET /moves?flock=ARD")
    expect calls.size == 2 and calls.count(call => call.contains("placeholder-token")) == 1
  })
}

test "an error from a register is never taken for an empty answer" {
  with_registers(market_day(), scene: () => {
    set_peer(each("farm", "market"), :status(each(401, 404, 500, 503)))
    expect run_command(trace_ard).exit_code == 3
  })
}

test "nor is an answer that's damaged, or about something else" {
  good = moves_json(market_day(), "market", "ARD")
  body = each(
    "<html>",
    `{"flock":"ARD"}`,
    good.replace("ARD", "BAL"),
    good.replace("38", "-38"),
    good.replace("Mart", `\u001b[2J`),
    good.replace("2026-10-03", "2026-10-32"),
  )
  with_registers(market_day(), scene: () => {
    set_peer_behavior("market", Behavior { path: "/moves", body })
    expect run_command(trace_ard).exit_code == 3
  })
}
