// Words the flocks' moves, and what's wrong with their papers.
import ../moves { Discrepancy, Event, Flock, Move, Report }
import ../survey { Survey }
import ../tallies { Shortfall }
import ./wording { headed, indented, section, time_text }

// Where the reports disagree, each version is given once.
fn either(versions: [Text]) -> Text { Set.of(versions).keys().join(" or ") }

fn end_text(move: Move, event: Event) -> Text {
  times = move.reports.filter(report => report.event == event).map(report => time_text(report.at))
  if times.is_empty() { "{event.name} not found" } else { "{event.name} {either(times)}" }
}

fn move_text(move: Move) -> Text {
  route = either(move.reports.map(report => "{report.from} to {report.to}"))
  animals = either(move.reports.map(report => report.animals.with_noun("animal", "animals")))
  "{move.document}: {route}, {animals}, {end_text(move, :departure)}, {end_text(move, :arrival)}"
}

pub fn moves_lines(found: Survey) -> List<Text> {
  recent = found.moves_of(found.inquiry.flock)
    .filter(move => move.reports.any(report => report.at >= found.inquiry.since))
    .sorted_by(move => move.reports.map(report => report.at).min() else panic("a move has reports"))
  section("Moves of {found.inquiry.flock}", recent.map(move => move_text(move)))
}

table discrepancy_text(discrepancy: Discrepancy) -> Text {
  :counts        => "the animal counts differ"
  :holdings      => "the holdings differ"
  :times         => "the times differ"
  :some_stayed   => "only some reports say that sheep stayed behind"
  :arrives_first => "it arrives before it departs"
  :overlong      => "it arrives more than {moves.most_days_on_the_road} days after it departs"
  :future        => "it's dated in the future"
}

fn report_text(report: Report) -> Text {
  claim result.starts_with(
    "{report.register.name} register: {report.from} to {report.to}, {report.animals.with_commas()} animal"
  )

  animals = report.animals.with_noun("animal", "animals")
  rest = if report.says_some_stayed() { ", some stayed" } else { "" }
  "{report.register.name} register: {report.from} to {report.to}, {animals}{rest}, "
    + "{report.event.name} {time_text(report.at)}"
}

// It goes under its move's line.
fn report_line(report: Report) -> Text { indented(indented(report_text(report))) }

// If the move's counts differ, each of its reports has a line.
spec fn shows_counts(lines: [Text], move: Move) -> Bool {
  is_miscounted = any a in move.reports {
    any b in move.reports { a.animals != b.animals }
  }

  if is_miscounted {
    every report in move.reports { lines.has(report_line(report)) }
  }
}

fn discrepancy_lines(flock: Flock, move: Move, now: Moment) -> List<Text> {
  claim shows_counts(result, move)

  reasons = move.discrepancies(now).map(discrepancy => discrepancy_text(discrepancy))
  if reasons.is_empty() { return [] }
  [indented("{flock}, move {move.document}: {reasons.join("; ")}")]
    + move.reports.map(report => report_line(report))
}

fn shortfall_text(flock: Flock, shortfall: Shortfall) -> Text {
  claim result.starts_with(
    "{flock}, at {shortfall.holding}: a shortfall of {shortfall.sheep} sheep"
  )

  Shortfall { holding, sheep, document, at } = shortfall
  "{flock}, at {holding}: a shortfall of {sheep} sheep after move {document}, {time_text(at)}"
}

pub spec fn shows_papers_of(lines: [Text], found: Survey, flock: Flock) -> Bool {
  (every move in found.moves_of(flock) { shows_counts(lines, move) })
    and every shortfall in found.shortfalls_of(flock) {
      lines.has(indented(shortfall_text(flock, shortfall)))
    }
}

pub proof fn still_shows_papers(fewer: [Text], more: [Text], found: Survey, flock: Flock) {
  require shows_papers_of(fewer, found, flock), every line in fewer { more.has(line) }
  claim shows_papers_of(more, found, flock)
}

fn flock_discrepancies(found: Survey, flock: Flock) -> List<Text> {
  claim shows_papers_of(result, found, flock)

  found.moves_of(flock).flat_map(move => discrepancy_lines(flock, move, found.now))
    + found.shortfalls_of(flock).map(shortfall => indented(shortfall_text(flock, shortfall)))
}

fn missing_arrival_text(flock: Flock, move: Move) -> Text { "{flock}, move {move_text(move)}" }

fn missing_arrivals(flock: Flock, history: [Move], now: Moment) -> List<Text> {
  claim every move in history {
    if moves.never_arrived(move, now) { result.has(missing_arrival_text(flock, move)) }
  }

  history
    .filter(move => not moves.has_arrived(move.reports, now))
    .map(move => missing_arrival_text(flock, move))
}

// What's wrong with these flocks' papers, for the veterinarian to ask about on the visit.
pub fn paperwork_lines(found: Survey, flocks: [Flock]) -> List<Text> {
  claim every flock in flocks { shows_papers_of(result, found, flock) }

  discrepancies = flocks.flat_map(flock => flock_discrepancies(found, flock))
  prove every flock in flocks {
    every line in flock_discrepancies(found, flock) { discrepancies.has(line) }
  }

  unarrived = flocks.flat_map(flock => missing_arrivals(flock, found.moves_of(flock), found.now))
  lines = headed("Discrepancies", discrepancies) + section("Arrivals not found", unarrived)
  prove every flock in flocks {
    every line in flock_discrepancies(found, flock) { lines.has(line) }
  }

  lines
}
