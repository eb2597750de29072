// Words the results for the veterinarian.
import printf
import zone
import ./carrying { Carrier, Link }
import ./contacts { Contact, Inquiry }
import ./moves { Discrepancy, Event, Flock, Holding, Move, Register, Report }
import ./plans { Plan, Visit }
import ./stays { Doubt, Stay }
import ./survey { Survey }
import ./tallies { Shortfall }
import ./lists { Finding, Entry }
import ./ways { Passage }

fn time_text(at: Moment) -> Text { zone.format("%Y-%m-%d %H:%M", at) }

// Where the reports disagree, each version is given once.
fn either(versions: [Text]) -> Text { Set.of(versions).keys().join(" or ") }

fn end_text(move: Move, event: Event) -> Text {
  times = move.reports.filter(report => report.event == event).map(report => time_text(report.at))
  if times.is_empty() { "{event.name} not found" } else { "{event.name} {either(times)}" }
}

fn move_text(move: Move) -> Text {
  route = either(move.reports.map(report => "{report.from} to {report.to}"))
  animals = either(move.reports.map(report => report.animals.with_noun("animal", "animals")))
  "{move.document}: {route}, {animals}, {end_text(move, :departure)}, {end_text(move, :arrival)}"
}

fn indented(line: Str) -> Text { "  {line}" }

// A heading and its lines, or nothing if there are no lines.
fn section(heading: Text, lines: [Text]) -> List<Text> {
  claim every line in lines { result.has(heading) and result.has(indented(line)) }

  if lines.is_empty() { [] } else { ["", heading] + lines.map(line => indented(line)) }
}

fn moves_lines(found: Survey) -> List<Text> {
  recent = found.moves_of(found.inquiry.flock)
    .filter(move => move.reports.any(report => report.at >= found.inquiry.since))
    .sorted_by(move => move.reports.map(report => report.at).min() else panic("a move has reports"))
  section("Moves of {found.inquiry.flock}", recent.map(move => move_text(move)))
}

fn doubt_text(doubt: Doubt, flock: Flock) -> Text {
  match doubt {
    :no_arrival => "no arrival found for {flock}"
    :no_departure => "no departure found for {flock}"
    :disputed => "reports disagree for {flock}"
    :unclear_order => "order of moves unclear for {flock}"
    :shortfall => "fewer of {flock} left than came"
    :rest_unsaid => "no report tells whether some of {flock} stayed"
    :overlong => "a move of {flock} is dated as taking over {moves.most_days_on_the_road} days"
  }
}

fn caveat_for(doubt: Doubt?, flock: Flock) -> Text {
  if doubt is some(reason) { " [possible: {doubt_text(reason, flock)}]" } else { "" }
}

fn caveat(stay: Stay) -> Text { caveat_for(stay.doubt, stay.flock) }

fn contact_text(contact: Contact) -> Text {
  Contact { source, target, at } = contact
  how = if at <= source.end {
    "was with {source.flock}"
  } else {
    "grazed after {source.flock}, which left {time_text(source.end)}"
  }

  "{time_text(at)} at {target.holding}: {target.flock} {how}{caveat(source)}{caveat(target)}"
}

fn certainty(is_recorded: Bool) -> Str {
  if is_recorded { "recorded" } else { "possible" }
}

fn finding_text(finding: Finding) -> Text {
  claim if finding.chain.is_empty() {
    result.starts_with("{finding.stay.flock}, the affected flock")
  } else if lists.is_beyond_doubt(finding.stay, finding.chain) {
    result.starts_with("{finding.stay.flock}, recorded contact")
  } else {
    result.starts_with("{finding.stay.flock}, possible contact")
  }

  flock_text(finding.stay, finding.chain.is_empty(), finding.is_recorded())
}

fn flock_text(stay: Stay, is_affected: Bool, is_recorded: Bool) -> Text {
  role = if is_affected { "the affected flock" } else { "{certainty(is_recorded)} contact" }
  here = if stay.doubt is none { "here" } else { "possibly here" }
  since = if stay.start == stays.dawn { "" } else { ", {here} since {time_text(stay.start)}" }
  "{stay.flock}, {role}{since}{caveat(stay)}"
}

fn finding_lines(finding: Finding) -> List<Text> {
  claim result.size == 1 + finding.chain.size and result[0] == finding_text(finding)
  claim every at, contact in finding.chain { result[at + 1] == indented(contact_text(contact)) }

  [finding_text(finding)] + finding.chain.map(contact => indented(contact_text(contact)))
}

fn entry_heading(index: Size, entry: Entry) -> Text {
  claim if entry.is_recorded() {
    result.ends_with(". {entry.holding} (recorded)")
  } else {
    result.ends_with(". {entry.holding} (possible)")
  }

  holding_heading(index, entry.holding, entry.is_recorded())
}

fn holding_heading(index: Size, holding: Holding, is_recorded: Bool) -> Text {
  "{index + 1}. {holding} ({certainty(is_recorded)})"
}

fn entry_lines(index: Size, entry: Entry) -> List<Text> {
  claim every finding in entry.findings {
    result.has(entry_heading(index, entry))
      and every line in finding_lines(finding) { result.has(indented(line)) }
  }

  lines = entry.findings.flat_map(finding => finding_lines(finding))
  prove every finding in entry.findings {
    every line in finding_lines(finding) { lines.has(line) }
  }

  section(entry_heading(index, entry), lines)
}

table discrepancy_text(discrepancy: Discrepancy) -> Text {
  :counts        => "the animal counts differ"
  :holdings      => "the holdings differ"
  :times         => "the times differ"
  :some_stayed   => "only some reports say that sheep stayed behind"
  :arrives_first => "it arrives before it departs"
  :overlong      => "it arrives more than {moves.most_days_on_the_road} days after it departs"
  :future        => "it's dated in the future"
}

fn report_text(report: Report) -> Text {
  claim result.starts_with(
    "{report.register.name} register: {report.from} to {report.to}, {report.animals.with_commas()} animal"
  )

  animals = report.animals.with_noun("animal", "animals")
  rest = if report.says_some_stayed() { ", some stayed" } else { "" }
  "{report.register.name} register: {report.from} to {report.to}, {animals}{rest}, "
    + "{report.event.name} {time_text(report.at)}"
}

spec fn is_miscounted(move: Move) -> Bool {
  any a in move.reports {
    any b in move.reports { a.animals != b.animals }
  }
}

fn discrepancy_lines(flock: Flock, move: Move, now: Moment) -> List<Text> {
  claim if is_miscounted(move) {
    every report in move.reports { result.has(indented(report_text(report))) }
  }

  reasons = move.discrepancies(now).map(discrepancy => discrepancy_text(discrepancy))
  if reasons.is_empty() { return [] }
  ["{flock}, move {move.document}: {reasons.join("; ")}"]
    + move.reports.map(report => indented(report_text(report)))
}

fn shortfall_text(flock: Flock, shortfall: Shortfall) -> Text {
  claim result.starts_with(
    "{flock}, at {shortfall.holding}: a shortfall of {shortfall.sheep} sheep"
  )

  Shortfall { holding, sheep, document, at } = shortfall
  "{flock}, at {holding}: a shortfall of {sheep} sheep after move {document}, {time_text(at)}"
}

fn flock_discrepancies(found: Survey, flock: Flock) -> List<Text> {
  claim every move in found.moves_of(flock) {
    if is_miscounted(move) {
      every report in move.reports { result.has(indented(report_text(report))) }
    }
  }

  claim every shortfall in found.shortfalls_of(flock) {
    result.has(shortfall_text(flock, shortfall))
  }

  found.moves_of(flock).flat_map(move => discrepancy_lines(flock, move, found.now))
    + found.shortfalls_of(flock).map(shortfall => shortfall_text(flock, shortfall))
}

fn missing_arrival_text(flock: Flock, move: Move) -> Text { "{flock}, move {move_text(move)}" }

fn missing_arrivals(flock: Flock, history: [Move], now: Moment) -> List<Text> {
  claim every move in history {
    if moves.never_arrived(move, now) { result.has(missing_arrival_text(flock, move)) }
  }

  history
    .filter(move => not moves.has_arrived(move.reports, now))
    .map(move => missing_arrival_text(flock, move))
}

spec fn shows_shortfalls(lines: [Text], found: Survey, flock: Flock) -> Bool {
  every shortfall in found.shortfalls_of(flock) {
    lines.has(indented(shortfall_text(flock, shortfall)))
  }
}

// What's wrong with these flocks' papers, for the veterinarian to ask about on the visit.
fn paperwork_lines(found: Survey, flocks: [Flock]) -> List<Text> {
  claim every flock in flocks {
    every move in found.moves_of(flock) {
      if is_miscounted(move) {
        every report in move.reports { result.has(indented(indented(report_text(report)))) }
      }
    }
  }

  claim every flock in flocks { shows_shortfalls(result, found, flock) }

  discrepancies = flocks.flat_map(flock => flock_discrepancies(found, flock))
  prove every flock in flocks {
    every line in flock_discrepancies(found, flock) { discrepancies.has(line) }
  }

  unarrived = flocks.flat_map(flock => missing_arrivals(flock, found.moves_of(flock), found.now))
  lines = section("Discrepancies", discrepancies) + section("Arrivals not found", unarrived)
  prove every flock in flocks {
    every line in flock_discrepancies(found, flock) { lines.has(indented(line)) }
  }

  lines
}

fn title(inquiry: Inquiry, now: Moment) -> Text {
  days = (inquiry.window.seconds() / 86_400).with_noun("day", "days")
  period = "from {time_text(inquiry.since)} to {time_text(now)} UTC"
  "Contacts of {inquiry.flock} {period}, with a window of {days}."
}

fn count_text(recorded: Size, total: Size) -> Text {
  "Holdings to visit: {recorded} recorded, {total - recorded} possible."
}

// Says what the registers didn't answer.
pub fn gap_lines(found: Survey) -> List<Text> {
  unanswered = found.gaps.map(gap => {
    "{gap.register.name} register, about {gap.subject}: {printf.replace_control_chars(gap.reason)}"
  })

  given_up = Register.all
    .filter(register => found.has_given_up_on(register))
    .map(register => "The {register.name} register was asked nothing more.")
  section("Questions that got no answer", unanswered + given_up)
}

pub const warning = "INCOMPLETE: a register didn't answer. A flock that isn't listed is not clear."

fn holding_lines(list: [Entry]) -> List<Text> {
  claim every index, entry in list {
    every line in entry_lines(index, entry) { result.has(line) }
  }

  var lines = List<Text>()
  for index, entry in list { lines.append(entry_lines(index, entry)) }

  lines
}

// If the counts of one of the flock's moves differ, each report of it has a line. So has each of
// its shortfalls.
spec fn shows_papers_of(lines: [Text], found: Survey, flock: Flock) -> Bool {
  shows_shortfalls(lines, found, flock) and every move in found.moves_of(flock) {
    if is_miscounted(move) {
      every report in move.reports { lines.has(indented(indented(report_text(report)))) }
    }
  }
}

spec fn shows_paperwork(lines: [Text], found: Survey, list: [Entry]) -> Bool {
  every entry in list {
    every finding in entry.findings { shows_papers_of(lines, found, finding.stay.flock) }
  }
}

// Puts all that a list and a plan have in common around the body of either.
fn framed(found: Survey, list: [Entry], body: [Text]) -> List<Text> {
  claim result.size > 0 and (result[0] == warning) == not found.is_complete()
  claim every line in body { result.has(line) }
  claim shows_paperwork(result, found, list)
  claim every flock in found.slaughtered_flocks() { shows_papers_of(result, found, flock) }

  warnings: List<Text> = if found.is_complete() { [] } else { [warning, ""] }
  head = warnings + [title(found.inquiry, found.now)]
  flocks = flocks_in(list) + found.slaughtered_flocks()
  lines = head + body + moves_lines(found) + paperwork_lines(found, flocks) + gap_lines(found)
  prove every line in paperwork_lines(found, flocks) { lines.has(line) }
  lines
}

fn list_lines(found: Survey, list: [Entry]) -> List<Text> {
  claim result.size > 0 and (result[0] == warning) == not found.is_complete()

  // Each holding, flock and contact has its line.
  claim every index, entry in list {
    every line in entry_lines(index, entry) { result.has(line) }
  }

  claim shows_paperwork(result, found, list)
  claim every flock in found.slaughtered_flocks() { shows_papers_of(result, found, flock) }

  total = count_text(list.count(entry => entry.is_recorded()), list.size)
  framed(found, list, [total] + holding_lines(list))
}

fn flocks_in(list: [Entry]) -> List<Flock> {
  claim every entry in list {
    every finding in entry.findings { result.has(finding.stay.flock) }
  }

  Set.of(list.flat_map(entry => entry.findings.map(finding => copy finding.stay.flock))).keys()
}

pub fn visit_list(found: Survey, list: [Entry]) -> Text {
  // This ties the claims about the lines to the text that main prints.
  claim result == list_lines(found, list).join("\n")
  claim found.is_complete() or result.starts_with("INCOMPLETE")

  list_lines(found, list).join("\n")
}

// ## The plan

// Lots that mix, and sheep that came with no move, have no line.
fn link_text(link: Link) -> Text? {
  Link { source, way, target, onset } = link
  match way {
    :contact => contact_text(Contact { source: source.stay, target: target.stay, at: onset.at })
    :move(Passage { from, document, .. }) => {
      came = "{target.stay.flock} came from {from} on move {document}"
      "{time_text(onset.at)} at {target.stay.holding}: {came}{caveats(link).join("")}"
    }
    :mixing | :unreported => none
  }
}

fn caveats(link: Link) -> List<Text> {
  Link { source, way, target, .. } = link
  reasons = [caveat(source.stay), caveat_for(way.doubt(), target.stay.flock), caveat(target.stay)]
  Set.of(reasons).keys()
}

fn carrier_text(carrier: Carrier) -> Text {
  Carrier { lot, chain } = carrier

  // A doubt that none of the chain's lines gives is added to this one.
  shown = chain.filter(link => link.way is :contact | :move(_))
  given = Set.of(shown.flat_map(link => caveats(link)) + [caveat(lot.stay)])
  others = Set.of(chain.flat_map(link => caveats(link))).difference(given)
  flock_text(lot.stay, chain.is_empty(), carrier.is_recorded()) + others.keys().join("")
}

fn carrier_lines(carrier: Carrier) -> List<Text> {
  links = carrier.chain.filter_map(link => link_text(link))
  [carrier_text(carrier)] + links.map(line => indented(line))
}

fn visit_lines(index: Size, visit: Visit) -> List<Text> {
  lines = visit.carriers.flat_map(carrier => carrier_lines(carrier))
  section(holding_heading(index, visit.holding, visit.is_recorded()), lines)
}

// `before` is how many visits come under earlier headings.
fn visits_section(heading: Text, before: Size, visits: [Visit]) -> List<Text> {
  if visits.is_empty() { return [] }

  var lines: List<Text> = ["", heading]
  for index, visit in visits { lines.append(visit_lines(before + index, visit)) }

  lines
}

fn brief_text(entry: Entry) -> Text {
  flocks = entry.findings.map(finding => Text(finding.stay.flock)).sorted()
  "{entry.holding}: {flocks.join(", ")}"
}

fn plan_summary(plan: Plan) -> List<Text> {
  total = count_text(plan.visits.count(visit => visit.is_recorded()), plan.visits.size)
  if plan.not_listed.is_empty() { return [total] }
  [total, "Not on the list: {plan.not_listed.map(name => Text(name)).join(", ")}"]
}

fn plan_lines(plan: Plan) -> List<Text> {
  plan_summary(plan)
    + visits_section("Visits", 0, plan.visits)
    + visits_section("No time for", plan.visits.size, plan.no_time_for)
    + visits_section("Off the island", plan.visits.size + plan.no_time_for.size, plan.off_island)
    + section("Seen already", plan.seen.map(entry => brief_text(entry)))
    + section("Linked by flock name only", plan.name_only.map(entry => brief_text(entry)))
}

pub fn visit_plan(found: Survey, list: [Entry], plan: Plan) -> Text {
  claim result == framed(found, list, plan_lines(plan)).join("\n")
  claim found.is_complete() or result.starts_with("INCOMPLETE")

  framed(found, list, plan_lines(plan)).join("\n")
}
