// Words a plan's headings, holdings, flocks and chains.
import ../carrying { Carrier, Link }
import ../contacts { Contact }
import ../lists { Entry }
import ../plans { Plan, Visit }
import ../ways { Passage }
import ./wording {
  caveat, caveat_for, contact_text, count_text, flock_text, holding_heading, indented, section,
  time_text,
}

// Lots that mix, and sheep that came with no move, have no line.
fn link_text(link: Link) -> Text? {
  Link { source, way, target, onset } = link
  match way {
    :contact => contact_text(Contact { source: source.stay, target: target.stay, at: onset.at })
    :move(Passage { from, document, .. }) => {
      came = "{target.stay.flock} came from {from} on move {document}"
      "{time_text(onset.at)} at {target.stay.holding}: {came}{caveats(link).join("")}"
    }
    :mixing | :unreported => none
  }
}

fn caveats(link: Link) -> List<Text> {
  Link { source, way, target, .. } = link
  reasons = [caveat(source.stay), caveat_for(way.doubt(), target.stay.flock), caveat(target.stay)]
  Set.of(reasons).keys()
}

fn carrier_text(carrier: Carrier) -> Text {
  Carrier { lot, chain } = carrier

  // A doubt that none of the chain's lines gives is added to this one.
  shown = chain.filter(link => link.way is :contact | :move(_))
  given = Set.of(shown.flat_map(link => caveats(link)) + [caveat(lot.stay)])
  others = Set.of(chain.flat_map(link => caveats(link))).difference(given)
  flock_text(lot.stay, chain.is_empty(), carrier.is_recorded()) + others.keys().join("")
}

fn carrier_lines(carrier: Carrier) -> List<Text> {
  links = carrier.chain.filter_map(link => link_text(link))
  [carrier_text(carrier)] + links.map(line => indented(line))
}

fn visit_lines(index: Size, visit: Visit) -> List<Text> {
  lines = visit.carriers.flat_map(carrier => carrier_lines(carrier))
  section(holding_heading(index, visit.holding, visit.is_recorded()), lines)
}

// `before` is how many visits come under earlier headings.
fn visits_section(heading: Text, before: Size, visits: [Visit]) -> List<Text> {
  if visits.is_empty() { return [] }

  var lines: List<Text> = ["", heading]
  for index, visit in visits { lines.append(visit_lines(before + index, visit)) }

  lines
}

fn brief_text(entry: Entry) -> Text {
  flocks = entry.findings.map(finding => Text(finding.stay.flock)).sorted()
  "{entry.holding}: {flocks.join(", ")}"
}

fn plan_summary(plan: Plan) -> List<Text> {
  total = count_text(plan.visits.count(visit => visit.is_recorded()), plan.visits.size)
  if plan.not_listed.is_empty() { return [total] }
  [total, "Not on the list: {plan.not_listed.map(name => Text(name)).join(", ")}"]
}

pub fn plan_lines(plan: Plan) -> List<Text> {
  plan_summary(plan)
    + visits_section("Visits", 0, plan.visits)
    + visits_section("No time for", plan.visits.size, plan.no_time_for)
    + visits_section("Off the island", plan.visits.size + plan.no_time_for.size, plan.off_island)
    + section("Seen already", plan.seen.map(entry => brief_text(entry)))
    + section("Linked by flock name only", plan.name_only.map(entry => brief_text(entry)))
}
