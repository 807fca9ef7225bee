fn of_chances(chances: [(Size, Str)]) -> Distribution? {
  Distribution.of(chances.map(((minutes, text)) => {
    Outcome { minutes, chance: Fraction.parse(text) else panic("that's a chance") }
  }))
}

fn sample() -> Distribution {
  of_chances([(20, "1/6"), (5, "50%"), (10, "1/3")]) else panic("they total one")
}

fn Distribution.listed(self) -> Text {
  @outcomes().map(outcome => "{outcome.minutes}={outcome.chance.exact_text()}").join(" ")
}

test "outcomes are listed in order, without the impossible ones" {
  expect sample().listed() == "5=1/2 10=1/3 20=1/6"
  expect Distribution.certain(7).listed() == "7=1"
  expect of_chances([(3, "25%"), (9, "0%"), (3, "75%")])?.listed() == "3=1"
}

test "chances that don't total exactly one are refused" {
  expect of_chances([]) is none
  expect of_chances([(5, "33.33%"), (10, "2/3")]) is none
  expect of_chances([(5, "50%"), (10, "50.0000000000000000000001%")]) is none
}

test "the mark itself isn't above the mark" {
  expect sample().chance_above(9).exact_text() == "1/2"
  expect sample().chance_above(10).exact_text() == "1/6"
  expect sample().chance_above(each(20, 1000)).is_zero()
}

test "expected minutes" {
  expect sample().mean().exact_text() == "55/6"
  expect sample().mean_above(8).exact_text() == "8/3"
  expect sample().mean_below(8).exact_text() == "3/2"
  expect sample().mean_above(30).is_zero()
  expect sample().mean_below(30).exact_text() == "125/6"
}
