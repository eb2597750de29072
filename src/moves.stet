// Joins what the registers report about one flock into its moves.
import unicode

fn is_invisible(char: Char) -> Bool { char.is_space() or unicode.is_default_ignorable(char) }

// Names come from other people's servers and end up on a terminal. They're compared exactly, so a
// stray space would quietly make one holding into two.
fn is_name(text: Str) -> Bool {
  not text.is_empty()
    and unicode.trim_where(text, char => is_invisible(char)) == text
    and not text.char_list().any(char => char.is_unsafe_to_print())
}

pub type Flock = distinct Text where is_name(it)
pub type Holding = distinct Text where is_name(it)

// The number of the paper that travels with the sheep, which both ends of a move quote.
pub type Document = distinct Text where is_name(it)

pub type Register = farm | market
pub type Event = departure | arrival
pub type Animals = Int where it >= 0

// What one register says about one end of a move.
pub data Report {
  register: Register,
  document: Document,
  event: Event,
  from: Holding,
  to: Holding,
  at: Moment,
  animals: Animals,
  some_stayed: Bool? = none,  // Whether only part of the flock went, if the report says.
}

pub fn Report.says_some_stayed(self) -> Bool { @some_stayed == true }

// A time in the future is a mistake, so it shows neither a departure nor an arrival.
pub fn Report.is_dated(self, now: Moment) -> Bool { @at <= now }

pub fn has_arrived(reports: [Report], now: Moment) -> Bool {
  reports.any(report => report.event is :arrival and report.is_dated(now))
}

// Puts each register's oldest report first. Only reports that are the same can tie, so the order in
// which they were sent can't settle anything.
pub fn in_order(reports: [Report]) -> List<Report> {
  claim is_permutation(result, reports)

  reports.sorted_by(report => {
    Report { register, document, event, from, to, at, animals, some_stayed } = report
    rest = (some_stayed is none, some_stayed == true)
    ((Int(register), at, Text(document), Int(event)), (Text(from), Text(to), animals, rest))
  })
}

// Every report is kept as it came, so that no register's word is preferred to the other's.
pub data Move { document: Document, reports: List<Report> }

pub spec fn has_each_document_once(history: [Move]) -> Bool {
  every i in 0..history.size {
    every j in 0..i { history[i].document != history[j].document }
  }
}

// Returns a move for each document, in the order in which they're first reported.
pub fn join(reports: [Report]) -> List<Move> {
  // A move counts once, however many reports it has.
  claim has_each_document_once(result)

  // No report is lost, and no move is made up.
  claim every report in reports {
    any move in result {
      move.document == report.document and move.reports.has(report)
    }
  }

  claim every move in result {
    move.reports.size > 0
      and move.reports == reports.filter(report => report.document == move.document)
  }

  reports
    .group_by(report => report.document)
    .map((document, group) => { Move { document, reports: group } })
}

pub fn times_of(event: Event, reports: [Report]) -> List<Moment> {
  claim result.is_empty() == every report in reports { report.event != event }
  claim every at in result {
    any report in reports { report.event == event and report.at == at }
  }

  claim every report in reports {
    if report.event == event { result.has(report.at) }
  }

  reports.filter(report => report.event == event).map(report => report.at)
}

pub const most_days_on_the_road = 7

// The move's latest departure and its earliest arrival, if they're too far apart to be trusted.
pub fn Move.overlong_journey(self, now: Moment) -> (Moment, Moment)? {
  dated = @reports.filter(report => report.is_dated(now))
  left = try times_of(:departure, dated).max()
  came = try times_of(:arrival, dated).min()
  if left + 24h * most_days_on_the_road < came { (left, came) } else { none }
}

// The ways in which a move's reports can be at odds.
pub type Discrepancy = counts | holdings | times | some_stayed | arrives_first | overlong | future

pub fn Move.has(self, discrepancy: Discrepancy, now: Moment) -> Bool {
  claim if discrepancy is :counts {
    result == any a in @reports {
      any b in @reports { a.animals != b.animals }
    }
  }

  is_overlong = discrepancy is :overlong and @overlong_journey(now) is not none
  @reports.any(a => @reports.any(b => match discrepancy {
    :counts => a.animals != b.animals
    :holdings => a.from != b.from or a.to != b.to
    :times => a.event == b.event and a.at != b.at
    :some_stayed => a.event == b.event and a.says_some_stayed() != b.says_some_stayed()
    :arrives_first => a.event is :arrival and b.event is :departure and a.at < b.at
    :overlong => is_overlong
    :future => a.at > now
  }))
}

pub fn Move.discrepancies(self, now: Moment) -> List<Discrepancy> {
  claim result.has(:counts) == any a in @reports {
    any b in @reports { a.animals != b.animals }
  }

  Discrepancy.all.filter(discrepancy => @has(discrepancy, now))
}

// ## What the reports show, for claims

pub spec fn never_arrived(move: Move, now: Moment) -> Bool {
  every report in move.reports { report.event is :departure or report.at > now }
}

pub spec fn shows_departure(move: Move, holding: Holding, at: Moment) -> Bool {
  any report in move.reports {
    report.event is :departure and report.from == holding and report.at == at
  }
}

pub spec fn shows_arrival(move: Move, holding: Holding, at: Moment) -> Bool {
  (every report in move.reports { report.to == holding })
    and any report in move.reports { report.event is :arrival and report.at == at }
}

// Every report agrees that no sheep were left on the holding, and one of them has this time.
pub spec fn takes_all_off(move: Move, holding: Holding, at: Moment, now: Moment) -> Bool {
  at <= now
    and (every report in move.reports { report.from == holding and report.some_stayed != true })
    and any report in move.reports { report.at == at }
}

// No report has the move under way before this time.
pub spec fn is_no_sooner_than(move: Move, at: Moment) -> Bool {
  every report in move.reports { at <= report.at }
}
