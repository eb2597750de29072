// Adds possible stays for the sheep that one flock's papers may have left behind.
import ./counts { Home, Traffic }
import ./later_lots { LaterLots }
import ./moves { Flock, Holding }
import ./stays { Stay }
import ./tallies { Exit, Shortfall }

pub data Leftovers { stays: List<Stay> = [], shortfalls: List<Shortfall> = [] }

spec fn is_possible_for(stay: Stay, flock: Flock) -> Bool {
  stay.flock == flock and stay.doubt is not none
}

// The time that's added on one holding, as its exits are taken in order.
data AddedTime {
  flock: Flock,
  holding: Holding,
  now: Moment,
  settled: List<Stay> = [],
  left_behind: Stay? = none,  // A later exit may yet end this one.
}

// Whether the exit's sheep could have come some other way than by a move with no arrival.
fn AddedTime.has_other_lot(self, exit: Exit, later: LaterLots) -> Bool {
  (@left_behind is some(stay) and stay.start < exit.at)
    or later.has(exit.document)
    or exit.is_overdrawn
}

// Sheep whose arrival is missing may have come after that other lot left, so they go on.
fn AddedTime.keep_unarrived(edit self, exit: Exit, reported: [Stay]) {
  unarrived = reported.filter(
    stay => stay.doubt == :no_arrival and stay.basis is :move(_) and stay.end == exit.at
  )
  @settled.append(unarrived.map(stay => Stay { ..stay, flock: @flock, end: @now }))
}

// Sheep may have been left behind from an exit that's in doubt until the next that isn't.
fn AddedTime.leave_by(edit self, exit: Exit) {
  if exit.doubt is some(doubt) {
    @left_behind = @left_behind else Stay {
      flock: @flock,
      holding: @holding,
      start: exit.at,
      end: @now,
      doubt,
      basis: :left_behind,
    }
  } else if @left_behind.take() is some(stay) and stay.start < exit.at {
    @settled.push(Stay { ..stay, end: exit.at })
  }
}

fn AddedTime.finish(take self) -> List<Stay> {
  if @left_behind is some(stay) { @settled + [stay] } else { @settled }
}

// `reported` has the flock's stays on this holding.
fn leftovers_on(
  flock: Flock,
  home: Home?,
  traffic: Traffic,
  later: LaterLots,
  reported: [Stay],
  now: Moment,
) -> Leftovers {
  claim every stay in result.stays { is_possible_for(stay, flock) }

  // A holding isn't dropped without a word.
  claim if home != :named and tallies.ends_short(traffic) { result.shortfalls.size > 0 }

  balance = tallies.balance(traffic, home, reported)
  var added = AddedTime { flock, holding: traffic.holding, now }
  for exit in balance.exits {
    invariant if added.left_behind is some(stay) { is_possible_for(stay, flock) }

    if added.has_other_lot(exit, later) { added.keep_unarrived(exit, reported) }
    added.leave_by(exit)
  }

  Leftovers { stays: added.finish(), shortfalls: balance.shortfalls }
}

// `reported` has the stays that were reconstructed from the same moves and later lots.
pub fn find(
  flock: Flock,
  first_holdings: [Holding],
  traffic: Map<Holding, Traffic>,
  later: LaterLots,
  reported: [Stay],
  now: Moment,
) -> Leftovers {
  claim every stay in result.stays { is_possible_for(stay, flock) }

  // A flock that's been nowhere gets no stay, which History needs to keep every flock somewhere.
  claim reported.size > 0 or result.stays.size == 0

  var found = Leftovers {}
  for holding, reported_here in reported.group_by(stay => stay.holding) {
    traffic_here = traffic.get(holding) else continue
    home = traffic_here.home(first_holdings, known: reported_here)
    here = leftovers_on(flock, home, traffic_here, later, reported_here, now)
    found.stays.append(here.stays)
    found.shortfalls.append(here.shortfalls)
  }

  found
}
