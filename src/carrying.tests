import ./island { Island }
import ./moves { Report }
import ./samples {
  arrival, day, day_of, departure, flock, from_market, holding, part_trip, saying, trip, whole_trip,
}

fn link_text(link: Link) -> Text? {
  on = day_of(link.onset.at)
  match link.way {
    :contact => "{link.source.stay.flock}>{link.target.stay.flock} {on}"
    :move(passage) => "{passage.document} {on}"
    :unreported => "unreported {on}"
    :mixing => none
  }
}

// Flock A has been affected since day 0, and it's now day 99. The reports are those of A, B and so
// on, which are first kept at HA, HB and so on. A possible chain ends with "?".
fn chain_at(name: Str, place: Str, reports: [List<Report>], window: Int = 0) -> Text? {
  var lots = List<Lot>()
  for number, own in reports {
    letter = "ABCD"[number..number + 1]
    lots.append(samples.history(letter, holding("H{letter}"), own, day(99)).lots())
  }

  found =
    carriers(Inquiry { flock: flock("A"), since: day(0), window: 24h * window }, lots, day(99))
  carrier = try found.first_where(carrier => {
    carrier.lot.stay.flock == flock(name) and carrier.lot.stay.holding == holding(place)
  })

  doubt = if carrier.is_recorded() { "" } else { "?" }
  carrier.chain.filter_map(link => link_text(link)).join(", ") + doubt
}

// A comes to B's home on this day, and stays.
fn visit_on(on: Int) -> List<Report> { whole_trip("A1 HA HB", on, on) }

test "a move carries it from the first instant, and no sooner" {
  expect chain_at("B", "hill", [visit_on(5), whole_trip("B1 HB hill", 5, 6)]) == "A>B 5, B1 6"
  expect chain_at("B", "hill", [visit_on(5), part_trip("B1 HB hill", 4, 6)]) == none
}

test "a flock stops carrying it on a holding once it's off it" {
  first = part_trip("B1 HB HA", 1, 1) + whole_trip("B2 HA park", 2, 2)
  second = whole_trip("B3 park hill", 3, 3) + whole_trip("B4 HB park", 6, 6)
  expect chain_at("B", "park", [[], first + second], window: 2) == none
  expect chain_at("B", "park", [[], first + second], window: 3) == "A>B 1, B2 2, B>B 6"
}

test "sheep that bring it pass it on, even if they leave at once" {
  through =
    whole_trip("B1 HB HA", 1, 1) + whole_trip("B2 HA HC", 2, 3) + whole_trip("B3 HC hill", 3, 4)
  expect chain_at("C", "HC", [[], through, []]) == "A>B 1, B2 3, B>C 3"
}

test "sheep that only catch it as they leave don't renew the ground's risk" {
  grazed = whole_trip("A1 HA park", 1, 1) + whole_trip("A2 park HA", 2, 2)
  through = whole_trip("B1 HB park", 3, 4) + whole_trip("B2 park hill", 4, 5)
  reports = [grazed, through, whole_trip("C1 HC park", 5, 5)]
  expect chain_at("B", "hill", reports, window: 2) == "A>B 4, B2 5"
  expect chain_at("C", "park", reports, window: 2) == none
}

test "the earliest chain is given, though a later one is shorter" {
  outings =
    whole_trip("B1 HB HC", 3, 3) + whole_trip("B2 HC HA", 5, 5) + whole_trip("B3 HA hill", 7, 7)
  reports = [[], outings, whole_trip("C1 HC HA", 1, 1) + whole_trip("C2 HA HC", 2, 2)]
  expect chain_at("B", "hill", reports) == "A>C 1, C2 2, C>B 3, B2 5, B3 7"
}

test "an earlier possible chain doesn't hide a recorded one" {
  lost = [Report { ..departure("A1 HA HB", day(1)), some_stayed: true }]
  expect chain_at("B", "HB", [lost, []]) == "A>B 1?"
  expect chain_at("B", "HB", [lost + whole_trip("A2 HA HB", 5, 5), []]) == "A>B 5"
}

test "if either report of its departure is late enough, a move carries it" {
  late = from_market(departure("B1 HB hill", day(6)))
  expect chain_at("B", "hill", [visit_on(5), whole_trip("B1 HB hill", 4, 7) + [late]])
    == "A>B 5, B1 7"
}

test "a move that arrives before it departs is timed no sooner than the contact" {
  expect chain_at("B", "hill", [visit_on(5), whole_trip("B1 HB hill", 6, 3)]) == "A>B 5, B1 5?"
}

test "a slow move may carry what its flock caught after it's said to have left" {
  slow = saying(each(true, false), trip("B1 HB hill", 2, 20))
  expect chain_at("B", "hill", [visit_on(1), slow]) == "A>B 1, B1 20"
  expect chain_at("B", "hill", [visit_on(5), slow]) == "A>B 5, B1 5?"
  expect chain_at("B", "hill", [visit_on(21), slow]) == none
}

test "sheep that may have been left behind go on carrying it" {
  few = trip("B3 hill shore", 4, 4, animals: 5)
  reports = [[], whole_trip("B1 HB HA", 1, 1) + whole_trip("B2 HA hill", 2, 2) + few]
  expect chain_at("B", "hill", reports) == "A>B 1, B2 2?"
}

test "but those that were left behind before the contact don't" {
  expect chain_at("B", "HB", [[], [from_market(arrival("B1 HB HA", day(1)))]]) == none
}

test "a flock that turns up with no move carries it there once any of its sheep do" {
  strays = whole_trip("B9 HC shore", 8, 9)
  expect chain_at("C", "HC", [visit_on(5), strays, []]) == "A>B 5, unreported 5, B>C 5?"
  expect chain_at("B", "shore", [visit_on(5), strays, []]) == "A>B 5, unreported 5, B9 9?"
  expect chain_at("B", "shore", [visit_on(9), strays, []]) == none
}

// ## Generated islands

fn Island.lots(self, loses_reports: Bool) -> List<Lot> {
  @histories(loses_reports).flat_map(history => history.lots())
}

fn Island.carriers(self, loses_reports: Bool) -> List<Carrier> {
  carriers(@inquiry(), @lots(loses_reports), day(island.today))
}

fn place_of(carrier: Carrier) -> Text { "{carrier.lot.stay.holding} {carrier.lot.stay.flock}" }

test "with every report in, it's carried just where and when the sheep took it" (world: Island) {
  found = world.carriers(loses_reports: false)
  lines = found.map(carrier => {
    since = carrier.chain.last()?.onset.at else day(world.since)
    "{place_of(carrier)} {day_of(since)}"
  })

  expect Set.of(lines) == world.carried()
  expect found.all(carrier => carrier.is_recorded())
}

test "lost reports hide no sheep that carry it" (world: Island) {
  found = world.carriers(loses_reports: true).map(carrier => place_of(carrier))
  expect world.carried().all(line => found.has(line.cut_last(' ').0))
}

// Lots that haven't left mix, so if one carries it they all do.
test "each flock is shown by its earliest lot with that label" (
  world: Island,
  loses_reports: Bool,
) {
  grazing = world.lots(loses_reports).map(lot => copy lot.stay)
  for carrier in world.carriers(loses_reports) {
    expect samples.is_lot_to_show(carrier.lot.stay, carrier.is_recorded(), grazing)
  }
}
