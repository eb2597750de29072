// Puts together all that's printed for the veterinarian. Its sections are worded in printout/.
import printf
import ./contacts { Inquiry }
import ./lists { Entry }
import ./moves { Flock, Register }
import ./plans { Plan }
import ./printout/list_body { entry_lines, holding_lines }
import ./printout/paperwork { moves_lines, paperwork_lines, shows_papers_of }
import ./printout/plan_body { plan_lines }
import ./printout/wording { count_text, section, time_text }
import ./survey { Survey }

fn title(inquiry: Inquiry, now: Moment) -> Text {
  days = (inquiry.window.seconds() / 86_400).with_noun("day", "days")
  period = "from {time_text(inquiry.since)} to {time_text(now)} UTC"
  "Contacts of {inquiry.flock} {period}, with a window of {days}."
}

// Says what the registers didn't answer.
pub fn gap_lines(found: Survey) -> List<Text> {
  unanswered = found.gaps.map(gap => {
    "{gap.register.name} register, about {gap.subject}: {printf.replace_control_chars(gap.reason)}"
  })

  given_up = Register.all
    .filter(register => found.has_given_up_on(register))
    .map(register => "The {register.name} register was asked nothing more.")
  section("Questions that got no answer", unanswered + given_up)
}

pub const warning = "INCOMPLETE: a register didn't answer. A flock that isn't listed is not clear."

spec fn shows_paperwork(lines: [Text], found: Survey, list: [Entry]) -> Bool {
  every entry in list {
    every finding in entry.findings { shows_papers_of(lines, found, finding.stay.flock) }
  }
}

// Puts all that a list and a plan have in common around the body of either.
fn framed(found: Survey, list: [Entry], body: [Text]) -> List<Text> {
  claim result.size > 0 and (result[0] == warning) == not found.is_complete()
  claim every line in body { result.has(line) }
  claim shows_paperwork(result, found, list)
  claim every flock in found.slaughtered_flocks() { shows_papers_of(result, found, flock) }

  warnings: List<Text> = if found.is_complete() { [] } else { [warning, ""] }
  head = warnings + [title(found.inquiry, found.now)]
  flocks = flocks_in(list) + found.slaughtered_flocks()
  lines = head + body + moves_lines(found) + paperwork_lines(found, flocks) + gap_lines(found)
  prove every flock in flocks { shows_papers_of(lines, found, flock) } by {
    paperwork.still_shows_papers(paperwork_lines(found, flocks), lines, found, flock)
  }

  lines
}

fn list_lines(found: Survey, list: [Entry]) -> List<Text> {
  claim result.size > 0 and (result[0] == warning) == not found.is_complete()

  // Each holding, flock and contact has its line.
  claim every index, entry in list {
    every line in entry_lines(index, entry) { result.has(line) }
  }

  claim shows_paperwork(result, found, list)
  claim every flock in found.slaughtered_flocks() { shows_papers_of(result, found, flock) }

  total = count_text(list.count(entry => entry.is_recorded()), list.size)
  framed(found, list, [total] + holding_lines(list))
}

fn flocks_in(list: [Entry]) -> List<Flock> {
  claim every entry in list {
    every finding in entry.findings { result.has(finding.stay.flock) }
  }

  Set.of(list.flat_map(entry => entry.findings.map(finding => copy finding.stay.flock))).keys()
}

pub fn visit_list(found: Survey, list: [Entry]) -> Text {
  // This ties the claims about the lines to the text that main prints.
  claim result == list_lines(found, list).join("\n")
  claim found.is_complete() or result.starts_with("INCOMPLETE")

  list_lines(found, list).join("\n")
}

pub fn visit_plan(found: Survey, list: [Entry], plan: Plan) -> Text {
  claim result == framed(found, list, plan_lines(plan)).join("\n")
  claim found.is_complete() or result.starts_with("INCOMPLETE")

  framed(found, list, plan_lines(plan)).join("\n")
}
