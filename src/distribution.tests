fn of_chances(chances: [(Size, Str)]) -> Distribution? {
  Distribution.of(chances.map(((minutes, text)) => {
    Outcome { minutes, chance: Fraction.parse(text) else panic("that's a chance") }
  }))
}

pub fn sample() -> Distribution {
  of_chances([(20, "1/6"), (5, "50%"), (10, "1/3")]) else panic("they total one")
}

fn Distribution.listed(self) -> Text {
  @outcomes().map(outcome => "{outcome.minutes}={outcome.chance.exact_text()}").join(" ")
}

test "outcomes are listed in order, without the impossible ones" {
  expect sample().listed() == "5=1/2 10=1/3 20=1/6"
  expect Distribution.certain(7).listed() == "7=1"
  expect of_chances([(3, "25%"), (9, "0%"), (3, "75%")])?.listed() == "3=1"
}

test "chances that don't total exactly one are refused" {
  expect of_chances([]) is none
  expect of_chances([(5, "33.33%"), (10, "2/3")]) is none
  expect of_chances([(5, "50%"), (10, "50.0000000000000000000001%")]) is none
}

test "the mark itself isn't above the mark" {
  expect sample().chance_above(9).exact_text() == "1/2"
  expect sample().chance_above(10).exact_text() == "1/6"
  expect sample().chance_above(each(20, 1000)).is_zero()
}

test "expected minutes" {
  expect sample().mean().exact_text() == "55/6"
  expect sample().mean_below(8).exact_text() == "3/2"
  expect sample().mean_below(30).exact_text() == "125/6"
}

test "time that passes uses up the minutes, and stops at 0" {
  expect sample().minus(0).listed() == "5=1/2 10=1/3 20=1/6"
  expect sample().minus(10).listed() == "0=5/6 10=1/6"
  expect sample().minus(each(20, 1000)).listed() == "0=1"
}

test "independent amounts add up" {
  expect sample().plus(Distribution.certain(3)).listed() == "8=1/2 13=1/3 23=1/6"
  expect sample().plus(sample()).listed() == "10=1/4 15=1/3 20=1/9 25=1/6 30=1/9 40=1/36"
}

test "a chance of taking no time at all" {
  quarter = Fraction.parse("25%") else panic("that's a chance")
  expect sample().or_zero(quarter).listed() == "0=1/4 5=3/8 10=1/4 20=1/8"
  expect sample().or_zero(Fraction.whole(0)).listed() == sample().listed()
  expect sample().or_zero(Fraction.whole(1)).listed() == "0=1"
}
