import ./contacts { Inquiry }
import ./moves { Report }
import ./samples { day, flock, holding, part_trip, whole_trip }

// Flock A stays at HA, and has been affected since day 0. B is first kept at HB, and so on.
fn plan_for(others: [(Str, List<Report>)], limits: Limits) -> Plan {
  histories = [samples.history("A", holding("HA"), [], day(99))]
    + others.map(((name, reports)) => samples.history(name, holding("H{name}"), reports, day(99)))
  inquiry = Inquiry { flock: flock("A"), since: day(0), window: 0s }
  list = lists.make_list(inquiry, histories.flat_map(history => copy history.stays), day(99))
  lots = histories.flat_map(history => history.lots())
  Plan(list, carrying.carriers(inquiry, lots, day(99)), limits)
}

// The flock spends a day on `via`, and then goes to `to`.
fn outing(name: Str, via: Str, on: Int, to: Str) -> (Str, List<Report>) {
  (name, whole_trip("M1 H{name} {via}", on, on) + whole_trip("M2 {via} {to}", on + 1, on + 1))
}

fn describe(visits: [Visit]) -> List<Text> {
  visits.map(visit => {
    "{visit.holding}: {visit.carriers.map(carrier => Text(carrier.lot.stay.flock)).join(" ")}"
  })
}

test "recorded chains come first, then fewer contacts, the earlier last contact and the name" {
  flocks = [
    ("B", whole_trip("M1 HB HA", 1, 1)[..1] + whole_trip("M2 HA bay", 2, 2)),
    outing("C", "shore", 4, "croft"),
    outing("D", "HA", 9, "park"),
    outing("E", "HA", 9, "hill"),
    ("F", outing("F", "HA", 2, "shore").1 + whole_trip("M3 shore wood", 20, 20)),
  ]
  plan = plan_for(flocks, Limits { visits: 4 })
  expect describe(plan.visits) == ["HA: A", "wood: F", "hill: E", "park: D"]
  expect describe(plan.no_time_for) == ["croft: C", "bay: B"]
}

test "a holding goes by its best flock" {
  flocks = [
    outing("B", "HA", 9, "park"),
    outing("C", "HA", 5, "hill"),
    outing("D", "HA", 1, "park"),
  ]
  plan = plan_for(flocks, Limits { visits: 1, off_island: [holding("hill"), holding("park")] })
  expect describe(plan.off_island) == ["park: D B", "hill: C"]
}

test "a holding goes under the first heading that fits" {
  lambs = part_trip("M1 HB HA", 1, 1)
  both: List<Holding> = [holding("HB"), holding("HA")]

  far = plan_for([("B", lambs)], Limits { visits: 1, off_island: both })
  expect describe(far.off_island) == ["HA: A B"] and far.visits.is_empty()
  expect far.name_only.map(entry => Text(entry.holding)) == ["HB"]

  done = plan_for([("B", lambs)], Limits { visits: 1, seen: both, off_island: both })
  expect done.seen.map(entry => Text(entry.holding)) == ["HA", "HB"]
  expect done.off_island.is_empty() and done.name_only.is_empty()
}

test "names that aren't on the list are given once each, in order" {
  seen = ["Perth", "HA", "Perth"].map(name => holding(name))
  plan = plan_for([], Limits { visits: 1, seen, off_island: [holding("Oban"), holding("Perth")] })
  expect plan.not_listed == [holding("Oban"), holding("Perth")]
}
