// Reads a move's reports as legs: where the sheep went, and when they left and came.
import ./moves {
  Document, Holding, Move, Report, is_no_sooner_than, never_arrived, shows_arrival, shows_departure,
  takes_all_off,
}
import ./stays { dawn }

// The first and last times that are reported for a move.
pub data Span { earliest: Moment, latest: Moment }

// Two moves at the same instant could be in either order, so neither precedes the other.
pub fn Span.precedes(self, other: Span) -> Bool {
  @latest <= other.earliest and @earliest < other.latest
}

// A move from one holding to another. If a move's reports name different holdings, it has a leg for
// each version, and all of them are followed. They share the move's times, since it happened once.
pub data Leg {
  document: Document,
  from: Holding,
  to: Holding,
  span: Span,
  departed: Moment?,
  arrived: Moment?,
  some_stayed: Bool,
  is_disputed: Bool,
  is_origin_disputed: Bool,
}

pub fn Leg.gone_by(self) -> Moment { @departed else @span.latest }

pub fn Leg.there_from(self) -> Moment { @arrived else @span.earliest }

pub fn Leg.arrives_first(self) -> Bool {
  @arrived is some(at) and at < @gone_by() and @departed is not none
}

// A move that may have started on either of two holdings mustn't clear them both.
pub fn Leg.empties(self, holding: Holding) -> Bool {
  @from == holding and not @some_stayed and not @is_origin_disputed
}

pub spec fn follows(leg: Leg, move: Move, sent: Report, now: Moment) -> Bool {
  leg.to == sent.to
    and leg.document == move.document
    and (if sent.at <= now { sent.at <= leg.span.latest })
    and (if sent.at <= now and sent.event is :arrival { leg.there_from() <= sent.at })
    and if never_arrived(move, now) {
      leg.arrived is none and if sent.at <= now { leg.span.earliest <= sent.at }
    }
}

// The leg says nothing that the move's reports don't.
pub spec fn is_drawn_from(leg: Leg, move: Move, now: Moment) -> Bool {
  (if leg.empties(leg.from) and leg.gone_by() != now {
    takes_all_off(move, leg.from, leg.gone_by(), now)
      and leg.span.earliest <= leg.gone_by()
      and is_no_sooner_than(move, leg.span.earliest)
  })
    and (if leg.departed is some(at) and not leg.is_origin_disputed {
      shows_departure(move, leg.from, at)
    })
    and if leg.arrived is some(at) and not leg.is_disputed { shows_arrival(move, leg.to, at) }
}

fn leg_of(move: Move, from: Holding, to: Holding, now: Moment) -> Leg {
  claim is_drawn_from(result, move, now)
  claim every sent in move.reports {
    if sent.from == from and sent.to == to { follows(result, move, sent, now) }
  }

  on_route = move.reports.filter(report => report.from == from and report.to == to)
  dated = move.reports.filter(report => report.is_dated(now))
  has_arrived = moves.has_arrived(on_route, now)
  times = dated.map(report => report.at)
  Leg {
    document: move.document,
    from,
    to,
    span: Span { earliest: times.min() else dawn, latest: times.max() else now },
    departed: moves.times_of(:departure, dated).max(),
    arrived: if has_arrived { moves.times_of(:arrival, dated).min() } else { none },
    some_stayed: move.reports.any(report => report.says_some_stayed()),
    is_disputed: on_route.size < move.reports.size,
    is_origin_disputed: move.reports.any(report => report.from != from),
  }
}

pub fn legs_of(move: Move, now: Moment) -> List<Leg> {
  claim every sent in move.reports {
    any leg in result { follows(leg, move, sent, now) }
  }

  claim every leg in result { is_drawn_from(leg, move, now) }

  var legs = List<Leg>()
  for report in move.reports {
    leg = leg_of(move, report.from, report.to, now)
    legs.push_unique(leg)
  }

  legs
}
