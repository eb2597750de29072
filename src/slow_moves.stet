// Either date of a move that takes too long may be a slip, so this adds a possible stay at both its
// ends.
import ./moves { Flock, Holding, Move, Report }
import ./stays { Basis, Stay }

// No report has the move setting out after `left`, or arriving before `came`, and that's over a
// week.
pub spec fn is_long_on_the_road(move: Move, left: Report, came: Report, now: Moment) -> Bool {
  left.event is :departure
    and came.event is :arrival
    and left.at + 24h * 7 < came.at <= now
    and every report in move.reports {
      if report.event is :arrival {
        came.at <= report.at
      } else {
        report.at <= left.at or now < report.at
      }
    }
}

spec fn spans(stays: [Stay], holding: Holding, start: Moment, end: Moment) -> Bool {
  any stay in stays {
    stay.holding == holding and stay.start <= start and end <= stay.end
  }
}

// The flock may have been at either end of such a move for all that time.
pub spec fn bridge(stays: [Stay], move: Move, now: Moment) -> Bool {
  every left in move.reports {
    every came in move.reports {
      if is_long_on_the_road(move, left, came, now) {
        every report in move.reports {
          spans(stays, report.from, left.at, came.at) and spans(stays, report.to, left.at, came.at)
        }
      }
    }
  }
}

pub proof fn still_bridge(some_stays: [Stay], all: [Stay], move: Move, now: Moment) {
  require bridge(some_stays, move, now), every stay in some_stays { all.has(stay) }
  claim bridge(all, move, now)
}

pub fn in_transit(flock: Flock, move: Move, now: Moment) -> List<Stay> {
  claim bridge(result, move, now)
  claim every stay in result { stay.flock == flock and stay.doubt is not none }

  (start, end) = move.overlong_journey(now) else return []
  holdings = Set.of(move.reports.flat_map(report => [report.from, report.to]))
  bridging = holdings.map(holding => {
    is_destination = move.reports.any(report => report.to == holding)
    basis: Basis = if is_destination { :move(move.document) } else { :left_behind }
    Stay { flock, holding, start, end, doubt: :overlong, basis }
  })

  prove every report in move.reports { holdings.has(report.from) and holdings.has(report.to) }
  prove every holding in holdings { spans(bridging, holding, start, end) }
  bridging
}
