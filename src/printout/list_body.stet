// Words the list's holdings, flocks and chains.
import ../lists { Entry, Finding }
import ./wording { contact_text, flock_text, holding_heading, indented, section }

fn finding_text(finding: Finding) -> Text {
  claim if finding.chain.is_empty() {
    result.starts_with("{finding.stay.flock}, the affected flock")
  } else if lists.is_beyond_doubt(finding.stay, finding.chain) {
    result.starts_with("{finding.stay.flock}, recorded contact")
  } else {
    result.starts_with("{finding.stay.flock}, possible contact")
  }

  flock_text(finding.stay, finding.chain.is_empty(), finding.is_recorded())
}

fn finding_lines(finding: Finding) -> List<Text> {
  claim result.size == 1 + finding.chain.size and result[0] == finding_text(finding)
  claim every at, contact in finding.chain { result[at + 1] == indented(contact_text(contact)) }

  [finding_text(finding)] + finding.chain.map(contact => indented(contact_text(contact)))
}

fn entry_heading(index: Size, entry: Entry) -> Text {
  claim if entry.is_recorded() {
    result.ends_with(". {entry.holding} (recorded)")
  } else {
    result.ends_with(". {entry.holding} (possible)")
  }

  holding_heading(index, entry.holding, entry.is_recorded())
}

pub fn entry_lines(index: Size, entry: Entry) -> List<Text> {
  claim every finding in entry.findings {
    result.has(entry_heading(index, entry))
      and every line in finding_lines(finding) { result.has(indented(line)) }
  }

  lines = entry.findings.flat_map(finding => finding_lines(finding))
  prove every finding in entry.findings {
    every line in finding_lines(finding) { lines.has(line) }
  }

  section(entry_heading(index, entry), lines)
}

pub fn holding_lines(list: [Entry]) -> List<Text> {
  claim every index, entry in list {
    every line in entry_lines(index, entry) { result.has(line) }
  }

  var lines = List<Text>()
  for index, entry in list { lines.append(entry_lines(index, entry)) }

  lines
}
