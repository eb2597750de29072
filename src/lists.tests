import ./island { Island }
import ./samples { day, flock, stay }

// Flock A has been affected since day 0, and it's now day 99.
fn entries_for(grazing: [Stay]) -> List<Text> {
  make_list(Inquiry { flock: flock("A"), since: day(0), window: 0s }, grazing, day(99))
    .map(entry => {
      names = entry.findings.map(finding => "{finding.stay.flock}").join(" ")
      "{entry.holding}{if entry.is_recorded() { "" } else { "?" }}: {names}"
    })
}

test "a holding is listed once, and only if the sheep may still be there" {
  grazing = [
    stay("A", "mart", 1, 2),
    stay("A", "croft", 3, 99),
    stay("B", "mart", 1, 2),
    stay("B", "croft", 3, 99, :no_arrival),
    stay("B", "croft", 4, 99),
    stay("C", "mart", 5, 99),
  ]
  expect entries_for(grazing) == ["croft: A B"]
}

test "recorded contacts come before possible ones, and short chains before long ones" {
  grazing = [
    stay("D", "hill", 0, 99),
    stay("C", "mart", 1, 2, :no_arrival),
    stay("C", "shore", 3, 99),
    stay("B", "mart", 1, 2),
    stay("B", "hill", 3, 4),
    stay("B", "park", 5, 99),
    stay("A", "mart", 1, 2),
    stay("A", "croft", 3, 99),
  ]
  expect entries_for(grazing) == ["croft: A", "park: B", "hill: D", "shore?: C"]
}

test "an earlier possible contact doesn't hide a recorded one" {
  grazing = [
    stay("A", "hill", 0, 99),
    stay("B", "hill", 1, 2, :no_arrival),
    stay("B", "hill", 5, 6),
    stay("B", "park", 7, 99),
  ]
  expect entries_for(grazing) == ["hill: A", "park: B"]
}

fn Island.grazing(self, loses_reports: Bool) -> List<Stay> {
  @histories(loses_reports).flat_map(history => copy history.stays)
}

fn Island.list(self, loses_reports: Bool) -> List<Entry> {
  make_list(@inquiry(), @grazing(loses_reports), day(island.today))
}

fn Island.findings(self, loses_reports: Bool) -> List<Finding> {
  @list(loses_reports).flat_map(entry => copy entry.findings)
}

fn lines(found: [Finding]) -> Set<Text> {
  Set.of(found.map(finding => "{finding.stay.holding} {finding.stay.flock}"))
}

test "with every report in, the list is just those at risk" (world: Island) {
  found = world.findings(loses_reports: false)
  expect lines(found) == world.at_risk()
  expect found.all(finding => finding.is_recorded())
}

test "lost reports clear nobody, and make nobody a recorded contact" (world: Island) {
  found = world.findings(loses_reports: true)
  expect lines(found).has_all(world.at_risk())
  expect world.at_risk().has_all(lines(found.filter(finding => finding.is_recorded())))
}

test "the entries are in the order of their best findings" (world: Island) {
  list = world.list(loses_reports: true)
  expect list.map(entry => urgency(entry.findings[0])).is_sorted()
  expect list.all(entry => entry.findings.map(finding => urgency(finding)).is_sorted())
}

fn urgency(finding: Finding) -> (Bool, Int, Moment) {
  (not finding.is_recorded(), finding.chain.size, finding.chain.last()?.at else stays.dawn)
}

test "each flock is shown by its earliest lot with that label" (
  world: Island,
  loses_reports: Bool,
) {
  grazing = world.grazing(loses_reports)
  for finding in world.findings(loses_reports) {
    expect samples.is_lot_to_show(finding.stay, finding.is_recorded(), grazing)
  }
}
