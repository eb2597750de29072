// A small generated island, for tests. It knows where the sheep really were, and works out who is
// at risk one day at a time, with none of the program's code.
import ./contacts { Inquiry }
import ./histories { History }
import ./moves { Report }
import ./samples { arrival, day, departure, from_market, holding }

// Flock N starts on holding N, but for the last two, which share one.
pub const flock_count = 5
pub type FlockNumber = Int where 0 <= it < flock_count
pub type HoldingNumber = Int where 0 <= it <= 4
pub type Days = Int where 0 <= it <= 6
pub type Witness = farm | market | both
pub type Lost = nothing | departure | arrival

// Each flock has two lots, which travel together or apart.
pub type Lot = ewes | lambs

pub data Trip {
  flock: FlockNumber,
  only: Lot?,  // Otherwise the ewes go, and the lambs too if they're on the same holding.
  to: HoldingNumber,
  days_before: Days,
  is_overnight: Bool,
  departure: Witness,
  arrival: Witness,
  lost: Lost,
  is_miscounted: Bool,  // Each of its reports then gives a different count.
}

pub type Trips = List<Trip> where it.size <= 14

// Flock 0 is the affected one.
pub data Island { trips: Trips, since: Days, window: Days }

pub const today = 130

pub fn first_holding(flock: Int) -> Int { min(flock, 3) }

data Journey { trip: Trip, lots: List<Lot>, from: Int, leaves: Int, arrives: Int }

fn Island.journeys(self, flock: Int) -> List<Journey> {
  var journeys = List<Journey>(), place = [first_holding(flock); 2], arrived = [0; 2]
  for trip in @trips {
    from = place[Int(trip.only else Lot.ewes)]
    if trip.flock != flock or trip.to == from { continue }

    lots = Lot.all.filter(lot => place[Int(lot)] == from and (trip.only else lot) == lot)
    ready = lots.map(lot => arrived[Int(lot)]).max() else panic("some lot goes")
    leaves = ready + 1 + trip.days_before
    arrives = if trip.is_overnight { leaves + 1 } else { leaves }
    for lot in lots { (place[Int(lot)], arrived[Int(lot)]) = (trip.to, arrives) }
    journeys.push(Journey { trip, lots, from, leaves, arrives })
  }

  journeys
}

// The days that one lot spent on a holding, and the number of the journey that took it away.
data Spell { lot: Lot, place: Int, arrives: Int, leaves: Int, journey: Int }

fn Island.spells(self, flock: Int) -> List<Spell> {
  journeys = @journeys(flock)
  var spells = List<Spell>()
  for lot in Lot.all {
    var place = first_holding(flock), arrives = 0
    for number, journey in journeys {
      if not journey.lots.has(lot) { continue }
      spells.push(Spell { lot, place, arrives, leaves: journey.leaves, journey: number })
      (place, arrives) = (journey.trip.to, journey.arrives)
    }

    spells.push(Spell { lot, place, arrives, leaves: today + 1, journey: journeys.size })
  }

  spells
}

// A lot that goes to an abattoir spends no time there, unless its flock has a move off it or was
// first kept there.
fn Island.living_spells(self, flock: Int, abattoirs: [Int]) -> List<Spell> {
  spared = @journeys(flock).map(journey => journey.from) + [first_holding(flock)]
  @spells(flock).filter(spell => spared.has(spell.place) or not abattoirs.has(spell.place))
}

// Where each lot is, and whether it's leaving. If it moves at once, it's on both holdings.
fn places_on(on: Int, spells: [Spell]) -> List<(Int, Bool)> {
  spells
    .filter(spell => spell.arrives <= on <= spell.leaves)
    .map(spell => (spell.place, on == spell.leaves))
}

// Returns a line such as "H2 F1" for each flock at risk, for each holding that it's on today.
pub fn Island.at_risk(self, abattoirs: [Int] = []) -> Set<Text> {
  spells = List.filled_by(flock_count, flock => @living_spells(flock, abattoirs))
  var exposed = Set.of([0]), risky_until = List.filled(5, -1)
  for on in @since..=today {
    places = spells.map(own => places_on(on, own))
    exposed_yesterday = if on == @since { Set<Int>() } else { copy exposed }
    for _ in 0..flock_count {
      for flock in 0..flock_count {
        for (place, is_leaving) in places[flock] {
          if on <= risky_until[place] { exposed.add(flock) }

          // What a flock picks up as it leaves goes with it.
          is_risk = exposed_yesterday.has(flock) or (exposed.has(flock) and not is_leaving)
          if is_risk { risky_until[place] = on + @window }
        }
      }
    }
  }

  Set.of(exposed.keys().flat_map(flock => {
    places_on(today, spells[flock]).map(((place, _)) => "H{place} F{flock}")
  }))
}

// Follows each lot by itself. Returns a line such as "H2 F1 9" for each flock that carries the
// complaint on a holding today, with the day since which it has done so there.
pub fn Island.carried(self, abattoirs: [Int] = []) -> Set<Text> {
  spells = List.filled_by(flock_count, flock => @living_spells(flock, abattoirs))
  var caught = Map.of(Lot.all, lot => ((0, lot), Int(@since))), risky_until = List.filled(5, -1)
  var carried_since = Map<(Int, Int), Int>()
  for on in @since..=today {
    present = spells.map(own => own.filter(spell => spell.arrives <= on <= spell.leaves))
    for _ in 0..2 * flock_count {
      for flock, own in present {
        for Spell { lot, place, leaves, .. } in own {
          if on <= risky_until[place] {
            _ = caught.get_or_insert((flock, lot), on)
            _ = carried_since.get_or_insert((flock, place), if flock == 0 { @since } else { on })
          }

          if caught.get((flock, lot)) is some(first) and first < leaves {
            risky_until[place] = on + @window
          }
        }
      }
    }

    carried_since.retain(((flock, place), _) => {
      present[flock].any(spell => spell.place == place and on < spell.leaves)
    })
  }

  Set.of(carried_since.map(((flock, place), since) => "H{place} F{flock} {since}"))
}

// ## What the program is given

fn as_told_by(witness: Witness, report: Report) -> List<Report> {
  match witness {
    :farm => [report]
    :market => [from_market(report)]
    :both => [report, from_market(report)]
  }
}

// Returns the reports of each of the flock's moves.
pub fn Island.moves(self, flock: Int, loses_reports: Bool) -> List<List<Report>> {
  spells = @spells(flock)
  var moves = List<List<Report>>()
  for number, journey in @journeys(flock) {
    Journey { trip, from, leaves, arrives, .. } = journey
    route = "M{number} H{from} H{trip.to}"
    lost = if loses_reports { trip.lost } else { Lost.nothing }
    var reports = List<Report>()
    if lost is not :departure {
      reports.append(as_told_by(trip.departure, departure(route, day(leaves))))
    }

    if lost is not :arrival {
      reports.append(as_told_by(trip.arrival, arrival(route, day(arrives))))
    }

    some_stayed = spells.any(spell => {
      spell.place == from
        and spell.arrives <= leaves
        and (spell.leaves, spell.journey) > (leaves, number)
    })

    for index, edit report in reports {
      report.some_stayed = some_stayed
      if trip.is_miscounted { report.animals += index }
    }

    moves.push(reports)
  }

  moves
}

pub fn Island.reports(self, flock: Int, loses_reports: Bool) -> List<Report> {
  @moves(flock, loses_reports).flat_map(reports => copy reports)
}

pub fn Island.histories(self, loses_reports: Bool) -> List<History> {
  List.filled_by(flock_count, number => {
    home = holding("H{first_holding(number)}")
    samples.history("F{number}", home, @reports(number, loses_reports), day(today))
  })
}

pub fn Island.inquiry(self) -> Inquiry {
  Inquiry { flock: samples.flock("F0"), since: day(@since), window: 24h * @window }
}
