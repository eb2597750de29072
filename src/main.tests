// Runs the real main against two fake registers, for the tests in scenes/. Each of those begins on
// 2027-03-01 at 09:00 UTC.
import json
import server/scenarios { FakeResponse, PeerRequest, Peers, peer_address, run_command }
import ./moves { Report }

// ## The fake registers

// Only the farm register knows where a flock was first kept.
pub data FakeFlock { name: Text, home: Text, reports: List<Report> = [] }

pub shared type FakeRegisters { pub flocks: List<FakeFlock> = [] }

fn FakeFlock.reports_in(self, register: Str) -> List<Report> {
  @reports.filter(report => report.register.name == register)
}

fn report_json(report: Report) -> Text {
  var reply = json.object()
    .put("document", "{report.document}")
    .put("event", report.event.name)
    .put("from", "{report.from}")
    .put("to", "{report.to}")
    .put("at", "{report.at}")
    .put("animals", report.animals)
  if report.some_stayed is some(some_stayed) { reply = reply.put("some_stayed", some_stayed) }
  reply.finish()
}

pub fn moves_json(flocks: [FakeFlock], register: Str, name: Str) -> Text {
  known = flocks.filter(flock => flock.name == name)
  reports = known.flat_map(flock => flock.reports_in(register)).map(report => report_json(report))
  var reply = json.object().put("flock", name).raw_list("reports", reports)
  if register == "farm" and known is [flock] { reply = reply.put("first_holding", flock.home) }
  reply.finish()
}

fn flocks_json(flocks: [FakeFlock], register: Str, place: Str) -> Text {
  listed = flocks.filter(flock => {
    (register == "farm" and flock.home == place)
      or flock.reports_in(register)
        .any(report => "{report.from}" == place or "{report.to}" == place)
  })

  json.object().put("holding", place).put("flocks", listed.map(flock => copy flock.name)).finish()
}

pub FakeRegisters is Peers {
  fn respond(edit self, request: PeerRequest) -> FakeResponse {
    if request.route is ["GET", "moves"] and request.query.get("flock") is some(name) {
      return FakeResponse { body: moves_json(@flocks, request.peer, name) }
    }

    if request.route is ["GET", "flocks"] and request.query.get("holding") is some(place) {
      return FakeResponse { body: flocks_json(@flocks, request.peer, place) }
    }

    FakeResponse { status: 404 }
  }
}

// ## Running the command

with Peers = FakeRegisters {}

pub fn with_settings(settings: [Str], scene: fn()) {
  scenarios.run(main, autostart: false, settings: settings, scene)
}

pub fn with_registers(flocks: [FakeFlock], tokens: [Str] = [], scene: fn()) {
  Peers.flocks = copy flocks
  urls: [Str] = ["FARM_URL={peer_address("farm")}", "MARKET_URL={peer_address("market")}"]
  with_settings(urls + tokens, scene)
}

// Returns what's printed about flock A.
pub fn list_for(flocks: [FakeFlock], options: Str = "--window 0") -> Text {
  var printed = ""
  with_registers(flocks, scene: () => {
    run = run_command("A --since 2026-10-01 {options}")
    expect run.exit_code == 0
    printed = run.stdout
  })

  printed
}

pub const nine_visits = "--window 0 --visits 9"
pub const at_works = "--window 0 --abattoir Works"
