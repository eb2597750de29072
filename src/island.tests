// A small generated island, for tests. It knows where the sheep really were, and works out who is
// at risk one day at a time, with none of the program's code.
import ./moves { Report }
import ./samples { arrival, day, departure, from_market }

// Flock N starts on holding N, but for the last two, which share one.
pub const flock_count = 5
pub type FlockNumber = Int where 0 <= it < flock_count
pub type HoldingNumber = Int where 0 <= it <= 4
pub type Days = Int where 0 <= it <= 6
pub type Witness = farm | market | both

pub data Trip {
  flock: FlockNumber,
  to: HoldingNumber,
  days_before: Days,
  is_overnight: Bool,
  departure: Witness,
  arrival: Witness,
  is_arrival_lost: Bool,
}

pub type Trips = List<Trip> where it.size <= 14

// Flock 0 is the affected one.
pub data Island { trips: Trips, since: Days, window: Days }

pub const today = 130

pub fn first_holding(flock: Int) -> Int { min(flock, 3) }

data Journey { trip: Trip, from: Int, leaves: Int, arrives: Int }

fn Island.journeys(self, flock: Int) -> List<Journey> {
  var journeys = List<Journey>(), from = first_holding(flock), arrived = 0
  for trip in @trips {
    if trip.flock != flock or trip.to == from { continue }
    leaves = arrived + 1 + trip.days_before
    arrived = if trip.is_overnight { leaves + 1 } else { leaves }
    journeys.push(Journey { trip, from, leaves, arrives: arrived })
    from = trip.to
  }

  journeys
}

// Where the flock is, and whether it's leaving. If it moves at once, it's on both holdings.
fn Island.places(self, flock: Int, on: Int) -> List<(Int, Bool)> {
  var places = List<(Int, Bool)>(), place = first_holding(flock), arrived = 0
  for journey in @journeys(flock) {
    if arrived <= on <= journey.leaves { places.push((place, on == journey.leaves)) }
    place = journey.trip.to
    arrived = journey.arrives
  }

  if arrived <= on { places.push((place, false)) }
  places
}

// Returns a line such as "H2 F1" for each flock at risk, with where it is today.
pub fn Island.at_risk(self) -> Set<Text> {
  var exposed = Set.of([0]), risky_until = List.filled(5, -1)
  for on in @since..=today {
    places = List.filled_by(flock_count, flock => @places(flock, on))
    exposed_yesterday = if on == @since { Set<Int>() } else { copy exposed }
    for _ in 0..flock_count {
      for flock in 0..flock_count {
        for (place, is_leaving) in places[flock] {
          if on <= risky_until[place] { exposed.add(flock) }

          // What a flock picks up as it leaves goes with it.
          is_risk = exposed_yesterday.has(flock) or (exposed.has(flock) and not is_leaving)
          if is_risk { risky_until[place] = on + @window }
        }
      }
    }
  }

  Set.of(exposed.map(flock => "H{@places(flock, today)[0].0} F{flock}"))
}

fn as_told_by(witness: Witness, report: Report) -> List<Report> {
  match witness {
    :farm => [report]
    :market => [from_market(report)]
    :both => [report, from_market(report)]
  }
}

pub fn Island.reports(self, flock: Int, loses_arrivals: Bool) -> List<Report> {
  var reports = List<Report>()
  for number, journey in @journeys(flock) {
    route = "M{number} H{journey.from} H{journey.trip.to}"
    reports.append(as_told_by(journey.trip.departure, departure(route, day(journey.leaves))))
    if loses_arrivals and journey.trip.is_arrival_lost { continue }
    reports.append(as_told_by(journey.trip.arrival, arrival(route, day(journey.arrives))))
  }

  reports
}
