// Words the results for the veterinarian.
import zone
import ./moves { Event, Flock, Move }

fn time_text(at: Moment) -> Text { zone.format("%Y-%m-%d %H:%M", at) }

// Where the reports disagree, each version is given once.
fn either(versions: [Text]) -> Text { Set.of(versions).keys().join(" or ") }

fn end_text(move: Move, event: Event) -> Text {
  times = move.reports.filter(report => report.event == event).map(report => time_text(report.at))
  if times.is_empty() { "{event.name} not found" } else { "{event.name} {either(times)}" }
}

fn move_text(move: Move) -> Text {
  route = either(move.reports.map(report => "{report.from} to {report.to}"))
  animals = either(move.reports.map(report => report.animals.with_noun("animal", "animals")))
  "{move.document}: {route}, {animals}, {end_text(move, :departure)}, {end_text(move, :arrival)}"
}

// A heading and its lines, or nothing if there are no lines.
fn section(heading: Str, lines: [Text]) -> Text {
  if lines.is_empty() { "" } else { "\n{heading}\n{lines.map(line => "  {line}\n").join("")}" }
}

pub fn moves_since(flock: Flock, history: [Move], since: Moment) -> Text {
  recent = history
    .filter(move => move.reports.any(report => report.at >= since))
    .sorted_by(move => move.reports.map(report => report.at).min() else panic("a move has reports"))
  section("Moves of {flock}", recent.map(move => move_text(move)))
}
