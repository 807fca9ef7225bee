// How figures are printed. This is the only place where a result is rounded.
import ./fraction { Fraction }

pub type Notation = rounded | exact

pub fn Notation.minutes(self, minutes: Fraction) -> Text {
  match self {
    :rounded => minutes.rounded_text()
    :exact => minutes.exact_text()
  }
}

pub fn Notation.chance(self, chance: Fraction) -> Text {
  match self {
    :rounded => percent_text(chance)
    :exact => chance.exact_text()
  }
}

// Only what's impossible is shown as 0.0%, and only what's certain as 100.0%. A total of chances
// that's a mistake can also be just over 100%.
pub fn percent_text(chance: Fraction) -> Text {
  percent = chance.mul(Fraction.whole(100)).rounded_text()
  if percent == "0.0" and not chance.is_zero() { return "<0.1%" }
  if percent == "100.0" and chance.compare(Fraction.whole(1)) < 0 { return ">99.9%" }
  if percent == "100.0" and chance.compare(Fraction.whole(1)) > 0 { return ">100%" }
  "{percent}%"
}

test "rounding never makes a chance look impossible or certain" {
  chances = ["0%", "0.01%", "0.05%", "99.94%", "99.99%", "100%"]
  expect chances.map(text => percent_text(Fraction.parse(text) else panic("that's a chance")))
    == ["0.0%", "<0.1%", "0.1%", "99.9%", ">99.9%", "100.0%"]
}

test "only 0 is written as 0.0%, and only 1 as 100.0%" {
  for parts in 0..=20_200 {
    text = percent_text(Fraction.whole(parts).mul(Fraction.one_in(20_000)))
    expect (text == "0.0%") == (parts == 0) and (text == "100.0%") == (parts == 20_000)
  }
}
