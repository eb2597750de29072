// The phrases and layout that the list, the plan and the paperwork share.
import zone
import ../contacts { Contact }
import ../moves { Flock, Holding }
import ../stays { Doubt, Stay }

pub fn time_text(at: Moment) -> Text { zone.format("%Y-%m-%d %H:%M", at) }

pub fn indented(line: Str) -> Text { "  {line}" }

// A heading over lines that are indented already, or nothing if there are no lines.
pub fn headed(heading: Text, take lines: List<Text>) -> List<Text> {
  claim every line in lines { result.has(heading) and result.has(line) }

  if lines.is_empty() { [] } else { ["", heading] + lines }
}

pub fn section(heading: Text, lines: [Text]) -> List<Text> {
  claim every line in lines { result.has(heading) and result.has(indented(line)) }

  headed(heading, lines.map(line => indented(line)))
}

fn doubt_text(doubt: Doubt, flock: Flock) -> Text {
  match doubt {
    :no_arrival => "no arrival found for {flock}"
    :no_departure => "no departure found for {flock}"
    :disputed => "reports disagree for {flock}"
    :unclear_order => "order of moves unclear for {flock}"
    :shortfall => "fewer of {flock} left than came"
    :rest_unsaid => "no report tells whether some of {flock} stayed"
    :overlong => "a move of {flock} is dated as taking over {moves.most_days_on_the_road} days"
  }
}

pub fn caveat_for(doubt: Doubt?, flock: Flock) -> Text {
  if doubt is some(reason) { " [possible: {doubt_text(reason, flock)}]" } else { "" }
}

pub fn caveat(stay: Stay) -> Text { caveat_for(stay.doubt, stay.flock) }

pub fn contact_text(contact: Contact) -> Text {
  Contact { source, target, at } = contact
  how = if at <= source.end {
    "was with {source.flock}"
  } else {
    "grazed after {source.flock}, which left {time_text(source.end)}"
  }

  "{time_text(at)} at {target.holding}: {target.flock} {how}{caveat(source)}{caveat(target)}"
}

fn certainty(is_recorded: Bool) -> Str {
  if is_recorded { "recorded" } else { "possible" }
}

pub fn flock_text(stay: Stay, is_affected: Bool, is_recorded: Bool) -> Text {
  role = if is_affected { "the affected flock" } else { "{certainty(is_recorded)} contact" }
  here = if stay.doubt is none { "here" } else { "possibly here" }
  since = if stay.start == stays.dawn { "" } else { ", {here} since {time_text(stay.start)}" }
  "{stay.flock}, {role}{since}{caveat(stay)}"
}

pub fn holding_heading(index: Size, holding: Holding, is_recorded: Bool) -> Text {
  "{index + 1}. {holding} ({certainty(is_recorded)})"
}

pub fn count_text(recorded: Size, total: Size) -> Text {
  "Holdings to visit: {recorded} recorded, {total - recorded} possible."
}
