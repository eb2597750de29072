// What's printed for generated islands, against their model.
import time
import server/scenarios { Peers, run_command }
import ../island { HoldingNumber, Island }
import ../main { FakeFlock, FakeRegisters, with_registers }
import ../samples { day }
import ./reading { flocks_listed, holdings_named, paperwork_in, visits_in }

with scenarios
with Peers = FakeRegisters {}

fn question(world: Island) -> Text {
  "F0 --since {time.date(day(world.since))} --window {world.window}"
}

fn flocks_of(world: Island, loses_reports: Bool) -> List<FakeFlock> {
  List.filled_by(island.flock_count, number => FakeFlock {
    name: "F{number}",
    home: "H{island.first_holding(number)}",
    reports: world.reports(number, loses_reports),
  })
}

fn with_list_for(world: Island, loses_reports: Bool, check: fn(Str)) {
  with_registers(flocks_of(world, loses_reports), scene: () => {
    run = run_command(question(world))
    expect run.exit_code == 0
    check(run.stdout)
  })
}

test "the command finds every flock at risk" (world: Island, loses_reports: Bool) {
  with_list_for(world, loses_reports, printed => {
    listed = flocks_listed(printed)
    expect listed.has_all(world.at_risk())
    expect loses_reports or (listed == world.at_risk() and not printed.contains("(possible)"))
  })
}

test "it shows each move once, and every count that's in dispute" (
  world: Island,
  loses_reports: Bool,
) {
  with_list_for(world, loses_reports, printed => {
    for number, reports in world.moves(0, loses_reports) {
      is_recent = reports.any(report => report.at >= day(world.since))
      expect printed.count("\n  M{number}: ") == if is_recent { 1 } else { 0 }
    }

    for flock in 0..island.flock_count {
      is_listed = flocks_listed(printed).any(line => line.ends_with(" F{flock}"))
      for number, reports in world.moves(flock, loses_reports) {
        counts = Set.of(reports.map(report => " {report.animals} animals"))
        (_, below) = printed.cut_text("F{flock}, move M{number}: the animal counts differ\n")
        expect (below is not none) == (is_listed and counts.size > 1)
        if below is some(rest) {
          shown = rest.lines()[..reports.size]
          expect counts.all(count => shown.any(line => line.contains(count)))
        }
      }
    }
  })
}

test "each chain that it prints runs forward, from the affected flock to the listed one" (
  world: Island,
  loses_reports: Bool,
) {
  with_list_for(world, loses_reports, printed => {
    for entry in visits_in(printed).split_text("\n  F").list()[1..] {
      var carrier = "F0", date = "{time.date(day(world.since))}"
      for line in entry.lines().filter(line => line.starts_with("    ")) {
        [on, _, "at", _, target, _, _, source, ..] = line.words().list() else panic("not a contact")
        expect source.trim_suffix(",") == carrier and on >= date
        carrier = target
        date = on
      }

      expect carrier == "F{entry.cut(',').0}"
    }
  })
}

test "a plan has the list's holdings and paperwork, and hides no sheep that carry it" (
  world: Island,
  loses_reports: Bool,
) {
  with_list_for(world, loses_reports, list => {
    plan = run_command("{question(world)} --visits 2 --seen H1 --off-island H2").stdout
    expect holdings_named(plan) == holdings_named(list)
    expect paperwork_in(plan) == paperwork_in(list)

    name_only = holdings_named(plan.cut_text("Linked by flock name only\n").1 else "")
    carried = world.carried().map(line => Text(line.cut(' ').0))
    for place in holdings_named(list).filter(place => place != "H1") {
      if carried.has(place) { expect not name_only.has(place) }
      expect loses_reports or carried.has(place) or name_only.has(place)
    }
  })
}

test "each chain of a plan runs forward to its sheep, and says why if it's only possible" (
  world: Island,
  loses_reports: Bool,
) {
  with_list_for(world, loses_reports, list => {
    plan = run_command("{question(world)} --visits 2").stdout
    expect flocks_listed(list).has_all(flocks_listed(plan))
    for entry in visits_in(plan).split_text("\n  F").list()[1..] {
      var carrier = "F0", date = "{time.date(day(world.since))}"
      for line in entry.lines().filter(line => line.starts_with("    ")) {
        [on, _, "at", _, target, verb, _, source, ..] = line.words().list() else panic("not a link")
        expect carrier == if verb == "came" { target } else { source.trim_suffix(",") }
        expect on >= date
        carrier = target
        date = on
      }

      expect carrier == "F{entry.cut(',').0}"
      expect carrier == "F0" or entry.contains("possible contact") == entry.contains("[possible: ")
    }
  })
}

// No flock is first kept on H4, so it's the likeliest to slaughter any.
fn question_with_abattoirs(world: Island, other: HoldingNumber) -> Text {
  "{question(world)} --abattoir H4 --abattoir H{other}"
}

test "with abattoirs, the list has the live sheep at risk, and each name only shortens it" (
  world: Island,
  other: HoldingNumber,
  loses_reports: Bool,
) {
  with_list_for(world, loses_reports, with_none => {
    with_one = run_command("{question(world)} --abattoir H4").stdout
    with_both = run_command(question_with_abattoirs(world, other))
    listed = flocks_listed(with_both.stdout)
    expect with_both.exit_code == 0
    expect flocks_listed(with_none).has_all(flocks_listed(with_one))
    expect flocks_listed(with_one).has_all(listed)

    at_risk = world.at_risk([4, other])
    expect listed.has_all(at_risk)
    expect loses_reports or (listed == at_risk and not with_both.stdout.contains("(possible)"))
  })
}

test "and the plan goes by where live sheep carried it" (
  world: Island,
  other: HoldingNumber,
  loses_reports: Bool,
) {
  with_registers(flocks_of(world, loses_reports), scene: () => {
    command = question_with_abattoirs(world, other)
    list = run_command(command).stdout
    plan = run_command("{command} --visits 9").stdout
    expect holdings_named(plan) == holdings_named(list)
    expect paperwork_in(plan) == paperwork_in(list)

    carried = Set.of(world.carried([4, other]).map(line => Text(line.cut_last(' ').0)))
    expect flocks_listed(plan).has_all(carried)
    expect loses_reports or flocks_listed(plan) == carried
  })
}
