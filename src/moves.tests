import ./samples { arrival, day, departure, from_market }

fn discrepancies_of(reports: [Report]) -> List<Discrepancy> {
  [move] = join(reports) else panic("the reports share a document")
  move.discrepancies(day(100))
}

test "a move that both registers report counts once" {
  left = departure("M1 croft mart", day(1))
  came = arrival("M1 croft mart", day(2))
  reports = [left, came, from_market(left), from_market(came)]
  expect join(reports) == [Move { document: left.document, reports: copy reports[..] }]
  expect discrepancies_of(reports).is_empty()
}

test "two lots that go the same way at the same time are two moves" {
  expect join([departure("M1 croft mart", day(1)), departure("M2 croft mart", day(1))]).size == 2
}

test "counts may differ between the registers, or between the two ends" {
  left = departure("M1 croft mart", day(1), 40)
  expect discrepancies_of([left, from_market(departure("M1 croft mart", day(1), 41))]) == [:counts]
  expect discrepancies_of([left, arrival("M1 croft mart", day(1), 0)]) == [:counts]
}

test "reports can be at odds in other ways" {
  left = departure("M1 croft mart", day(5))
  expect discrepancies_of([left, arrival("M1 croft hill", day(5))]) == [:holdings]
  expect discrepancies_of([left, arrival("M1 hill mart", day(5))]) == [:holdings]
  expect discrepancies_of([left, departure("M1 croft mart", day(6))]) == [:times]
  expect discrepancies_of([left, Report { ..left, some_stayed: true }]) == [:some_stayed]
  expect discrepancies_of([left, arrival("M1 croft mart", day(4))]) == [:arrives_first]
  expect discrepancies_of([left, arrival("M1 croft mart", day(101))]) == [:future]
}

test "a move takes too long if its earliest arrival is over 7 days after its latest departure" {
  left = departure("M1 croft mart", day(5))
  came = arrival("M1 croft mart", day(12) + 1s)
  expect discrepancies_of([left, came]) == [:overlong]
  expect discrepancies_of([left, Report { ..came, at: day(12) }]).is_empty()
  expect discrepancies_of([left, came, Report { ..each(left, came), at: day(9) }]) == [:times]
  expect discrepancies_of([left, came, Report { ..each(left, came), at: day(101) }]).has(:overlong)
}

test "a report that says that no sheep stayed isn't at odds with one that doesn't say" {
  left = departure("M1 croft mart", day(5))
  expect discrepancies_of([left, Report { ..left, some_stayed: false }]).is_empty()
}

test "a name is visible, and can't drive a terminal" {
  expect Holding.of("79/101/0001") is not none and Holding.of("Àird Mhòr") is not none
  expect Holding.of(each("", " croft", "croft ", "a\nb", "\u{1b}[2J")) is none
}

test "a name doesn't begin or end with a space of any kind, even one with no width" {
  blank = each("\u{a0}", "\u{202f}", "\u{3000}", "\u{200b}", "\u{feff}")
  name = each(blank, "{blank}Hill", "Hill{blank}")
  expect Holding.of(name) is none and Flock.of(name) is none and Document.of(name) is none
}
