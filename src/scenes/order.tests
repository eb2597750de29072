// The order in which a register sends its reports settles nothing.
import random
import server/scenarios { Peers, run_command }
import ../main { FakeFlock, FakeRegisters, list_for, nine_visits, with_registers }
import ../moves { Report }
import ../samples { all_from_market, all_went, arrival, day, october, some_went, went }
import ./flocks { kept }

with scenarios
with Peers = FakeRegisters {}

test "here since gives the earliest lot, whichever is sent first and whoever reports it" {
  (early, late) = (some_went("B1 HB Hill", 5), some_went("B2 HB Hill", 20))
  lots = each(early + late, late + early, all_from_market(early) + late)
  flocks = [kept("A", some_went("A1 HA Hill", 2)), kept("B", lots)]
  expect list_for(flocks, each("--window 0", nine_visits))
    .contains("  B, recorded contact, here since 2026-10-05 09:00\n")
}

test "an earlier lot whose arrival is missing is given for a possible contact, but not a recorded one" {
  (met, expected) = each(
    (some_went("A1 HA Hill", 2), "recorded contact, here since 2026-10-20 09:00"),
    (some_went("A1 HA Hill", 2)[..1], "possible contact, possibly here since 2026-10-05 08:00"),
  )
  lots = some_went("B2 HB Hill", 20) + some_went("B1 HB Hill", 5)[..1]
  expect list_for([kept("A", met), kept("B", lots)], each("--window 0", nine_visits))
    .contains("  B, {expected}")
}

test "of two moves off at one time, the one with a departure vouches for the stay" {
  visitor = kept("B", all_went("B1 HB Mart", 2) + all_went("B2 Mart HB", 3))
  x = went("X Mart HA", 3, 20)
  y = [arrival("{each("W", "Y")} Mart Hill", october(3, 8), 20)]
  flocks = [kept("A", all_went("A1 HA Mart", 2) + each(x + y, y + x)), visitor]
  expect list_for(flocks, each("--window 0", nine_visits)).contains(". HB (recorded)\n")
}

// Any reports at all, with many equal times.
fn jumbled_flock(name: Str, edit rng: random.Rng) -> FakeFlock {
  places: List<Text> = ["H{name}", "Hill", "Mart"]
  var reports = List<Report>()
  for number in 0..rng.below(6) {
    route = "M{number} {places[rng.below(3)]} {places[rng.below(3)]}"
    on = 1 + rng.below(4)
    for _ in 0..1 + rng.below(3) {
      reports.push(Report {
        ..arrival(route, day(on + rng.below(2)), 10 * (1 + rng.below(2))),
        register: moves.Register.all[rng.below(2)],
        event: moves.Event.all[rng.below(2)],
        some_stayed: if rng.below(2) == 0 { none } else { rng.below(2) == 0 },
      })
    }
  }

  kept(name, reports)
}

test "nothing that's printed depends on the order in which a register answers" (seed: u64) {
  var rng = random.new(seed), flocks = List<FakeFlock>()
  for name in ["A", "B", "C", "D"] { flocks.push(jumbled_flock(name, edit rng)) }
  with_registers(copy flocks, scene: () => {
    for options in ["--window 0", nine_visits] {
      command = "A --since 2026-10-01 {options}"
      first = run_command(command)
      rng.shuffle(edit flocks)
      for edit flock in flocks { rng.shuffle(edit flock.reports) }
      Peers.flocks = copy flocks
      expect first.exit_code == 0 and run_command(command) == first
    }
  })
}
