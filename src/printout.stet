// Words the results for the veterinarian.
import printf
import zone
import ./contacts { Contact, Inquiry }
import ./moves { Discrepancy, Event, Flock, Move, Register, Report }
import ./stays { Doubt, Stay }
import ./survey { Survey }
import ./visits { Finding, Visit }

fn time_text(at: Moment) -> Text { zone.format("%Y-%m-%d %H:%M", at) }

// Where the reports disagree, each version is given once.
fn either(versions: [Text]) -> Text { Set.of(versions).keys().join(" or ") }

fn end_text(move: Move, event: Event) -> Text {
  times = move.reports.filter(report => report.event == event).map(report => time_text(report.at))
  if times.is_empty() { "{event.name} not found" } else { "{event.name} {either(times)}" }
}

fn move_text(move: Move) -> Text {
  route = either(move.reports.map(report => "{report.from} to {report.to}"))
  animals = either(move.reports.map(report => report.animals.with_noun("animal", "animals")))
  "{move.document}: {route}, {animals}, {end_text(move, :departure)}, {end_text(move, :arrival)}"
}

// A heading and its lines, or nothing if there are no lines.
fn section(heading: Str, lines: [Text]) -> Text {
  if lines.is_empty() { "" } else { "\n{heading}\n{lines.map(line => "  {line}\n").join("")}" }
}

fn moves_text(found: Survey) -> Text {
  recent = found.moves_of(found.inquiry.flock)
    .filter(move => move.reports.any(report => report.at >= found.inquiry.since))
    .sorted_by(move => move.reports.map(report => report.at).min() else panic("a move has reports"))
  section("Moves of {found.inquiry.flock}", recent.map(move => move_text(move)))
}

table doubt_text(doubt: Doubt) -> Str {
  :no_arrival   => "no arrival found"
  :no_departure => "no departure found"
  :disputed     => "reports disagree"
}

fn caveat(stay: Stay) -> Text {
  if stay.doubt is some(doubt) { " [possible: {doubt_text(doubt)} for {stay.flock}]" } else { "" }
}

fn contact_text(contact: Contact) -> Text {
  Contact { source, target, at } = contact
  how = if at <= source.end {
    "was with {source.flock}"
  } else {
    "grazed after {source.flock}, which left {time_text(source.end)}"
  }

  "{time_text(at)} at {target.holding}: {target.flock} {how}{caveat(source)}{caveat(target)}"
}

fn certainty(is_recorded: Bool) -> Str {
  if is_recorded { "recorded" } else { "possible" }
}

fn finding_lines(finding: Finding) -> List<Text> {
  Finding { stay, chain } = finding
  role = if chain.is_empty() {
    "the affected flock"
  } else {
    "{certainty(finding.is_recorded())} contact"
  }

  here = if stay.doubt is none { "here" } else { "possibly here" }
  since = if stay.start == stays.dawn { "" } else { ", {here} since {time_text(stay.start)}" }
  ["{stay.flock}, {role}{since}{caveat(stay)}"] + chain.map(contact => "  {contact_text(contact)}")
}

table discrepancy_text(discrepancy: Discrepancy) -> Str {
  :counts        => "the animal counts differ"
  :holdings      => "the holdings differ"
  :times         => "the times differ"
  :some_stayed   => "only some reports say that sheep stayed behind"
  :arrives_first => "it arrives before it departs"
  :future        => "it's dated in the future"
}

fn report_text(report: Report) -> Text {
  animals = report.animals.with_noun("animal", "animals")
  rest = if report.some_stayed { ", some stayed" } else { "" }
  "{report.register.name} register: {report.from} to {report.to}, {animals}{rest}, "
    + "{report.event.name} {time_text(report.at)}"
}

fn discrepancy_lines(flock: Flock, move: Move, now: Moment) -> List<Text> {
  reasons = move.discrepancies(now).map(discrepancy => discrepancy_text(discrepancy))
  if reasons.is_empty() { return [] }
  ["{flock}, move {move.document}: {reasons.join("; ")}"]
    + move.reports.map(report => "  {report_text(report)}")
}

// What's wrong with the listed flocks' papers, for the veterinarian to ask about on the visit.
fn paperwork_text(found: Survey, list: [Visit]) -> Text {
  flocks = list.flat_map(visit => visit.findings.map(finding => copy finding.stay.flock))
  var discrepancies = List<Text>(), unarrived = List<Text>()
  for flock in Set.of(flocks) {
    for move in found.moves_of(flock) {
      discrepancies.append(discrepancy_lines(flock, move, found.now))
      if not move.reports.any(report => report.event is :arrival) {
        unarrived.push("{flock}, move {move_text(move)}")
      }
    }
  }

  section("Discrepancies", discrepancies) + section("Arrivals not found", unarrived)
}

fn summary(inquiry: Inquiry, now: Moment, list: [Visit]) -> Text {
  days = (inquiry.window.seconds() / 86_400).with_noun("day", "days")
  recorded = list.count(visit => visit.is_recorded())
  "Contacts of {inquiry.flock} from {time_text(inquiry.since)} to {time_text(now)} UTC, "
    + "with a window of {days}.\n"
    + "Holdings to visit: {recorded} recorded, {list.size - recorded} possible.\n"
}

// Says what the registers didn't answer.
pub fn gaps_text(found: Survey) -> Text {
  unanswered = found.gaps.map(gap => {
    "{gap.register.name} register, about {gap.subject}: {printf.replace_control_chars(gap.reason)}"
  })

  given_up = Register.all
    .filter(register => found.has_given_up_on(register))
    .map(register => "The {register.name} register was asked nothing more.")
  section("Questions that got no answer", unanswered + given_up)
}

pub const warning = "INCOMPLETE: a register didn't answer. A flock that isn't listed is not clear."

pub fn visit_list(found: Survey, list: [Visit]) -> Text {
  var text = if found.is_complete() { "" } else { "{warning}\n\n" }
  text += summary(found.inquiry, found.now, list)
  for index, visit in list {
    heading = "{index + 1}. {visit.holding} ({certainty(visit.is_recorded())})"
    text += section(heading, visit.findings.flat_map(finding => finding_lines(finding)))
  }

  text + moves_text(found) + paperwork_text(found, list) + gaps_text(found)
}
