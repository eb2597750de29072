import ./samples { day, flock, stay }

// Flock A has been affected since day 10.
fn spread_over(grazing: [Stay], window: Duration = 0s) -> Spread {
  follow(Inquiry { flock: flock("A"), since: day(10), window }, grazing)
}

fn reached(grazing: [Stay], window: Duration = 0s) -> Text {
  spread_over(grazing, window).flocks().map(name => "{name}").sorted().join(" ")
}

expect reached([]) == "A"

test "the window runs from when the source left, and includes its last moment" {
  grazing = [stay("A", "hill", 0, 20), stay("B", "hill", 27, 30)]
  expect reached(grazing, 24h * 7) == "A B"
  expect reached(grazing, 24h * 7 - 1us) == "A"
}

test "the window doesn't reach back to a flock that had already left" {
  expect reached([stay("A", "hill", 20, 30), stay("B", "hill", 15, 19)], forever) == "A"
}

test "ground that a flock left before it was exposed is no risk" {
  expect reached([stay("A", "hill", 0, 9), stay("B", "hill", 0, 30)], forever) == "A"
}

test "a flock doesn't pass on at home what it only met later at market" {
  grazing = [
    stay("A", "mart", 20, 21),
    stay("B", "croft", 0, 19),
    stay("B", "mart", 20, 21),
    stay("B", "hill", 22, 99),
    stay("C", "croft", 0, 99),
    stay("D", "hill", 0, 99),
  ]
  expect reached(grazing, forever) == "A B D"

  chain = try spread_over(grazing).chain_to(flock("D"))
  expect chain == [
    Contact { source: grazing[0], target: grazing[2], at: day(20) },
    Contact { source: grazing[3], target: grazing[5], at: day(22) },
  ]
}

test "nor if it's taken to reach the market at the instant that it left home" {
  grazing = [
    stay("A", "mart", 15, 21),
    stay("B", "croft", 0, 20),
    stay("B", "mart", 20, 21),
    stay("C", "croft", 0, 99),
  ]
  expect reached(grazing, forever) == "A B"
}

test "a longer chain that gets there sooner opens up further contacts" {
  grazing = [
    stay("A", "hill", 0, 99),
    stay("B", "hill", 50, 99),
    stay("C", "hill", 11, 12),
    stay("C", "mart", 13, 14),
    stay("B", "mart", 13, 14),
    stay("B", "croft", 15, 16),
    stay("D", "croft", 0, 99),
  ]
  expect (try spread_over(grazing).chain_to(flock("D"))).map(contact => contact.at)
    == [day(11), day(13), day(15)]
}
