// Reads back the parts of a printed list or plan.

// The printed visits, without the sections that follow them.
pub fn visits_in(printed: Str) -> Text {
  printed.split_text("\n\n").filter(section => section[0].is_digit()).join("\n")
}

// Reads a printed list back, as a line such as "H2 F1" for each flock.
pub fn flocks_listed(printed: Str) -> Set<Text> {
  var listed = Set<Text>(), place = ""
  for line in visits_in(printed).lines() {
    if line.words().list() is [_, name, "(recorded)" | "(possible)"] { place = name }
    if line.starts_with("  F") { listed.add("{place} {line.trim().cut(',').0}") }
  }

  listed
}

pub fn holdings_in(printed: Str) -> Text {
  visits_in(printed)
    .lines()
    .filter_map(line => if line[0].is_digit() { line.cut(' ').1 } else { none })
    .join(", ")
}

// The holdings of a list or a plan, in order of name.
pub fn holdings_named(printed: Str) -> List<Text> {
  names: List<Text> = printed.lines().filter_map(line => match line.words().list() {
    [_, name, "(recorded)" | "(possible)"] => Text(name)
    [name, ..] if line.starts_with("  H") => Text(name.trim_suffix(":"))
    else => none
  })

  names.sorted()
}

pub fn paperwork_in(printed: Str) -> List<Str> {
  headings = ["Moves of", "Discrepancies", "Arrivals not found"]
  printed.split_text("\n\n")
    .filter(section => headings.any(heading => section.starts_with(heading)))
}

// The plan's headings and holdings, without its flocks and chains.
pub fn outline(printed: Str) -> Text {
  printed.cut_text("\nMoves of").0
    .lines()[2..]
    .filter(line => not line.is_empty() and (not line.starts_with(" ") or line.starts_with("  H")))
    .map(line => line.trim())
    .join(" / ")
}

// What follows the first line, which has the time of the run.
pub fn list_in(printed: Str) -> Text { printed.lines()[1..].join("\n") }
