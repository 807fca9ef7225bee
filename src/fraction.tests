type Denominator = u8 where it > 0

fn ratio(numerator: Int, denominator: Int) -> Fraction {
  Fraction.parse("{numerator}/{denominator}") else panic("that's a fraction")
}

fn reread(text: Str) -> Text? { Fraction.parse(text)?.exact_text() }

test "percentages and fractions are read exactly" {
  expect reread("12.5%") == "1/8"
  expect reread("0.001%") == "1/100000"
  expect reread("100%") == "1"
  expect reread("0%") == "0"
  expect reread("2/6") == "1/3"
}

test "anything else is refused" {
  expect reread(each("", "%", "5", "0.5", ".5%", "5.%", "1.2.3%", "-5%", "+5%", "5%%")) is none
  expect reread(each("1/0", "1/", "/2", "1/2/3", "-1/2", "1/2%")) is none
}

test "a half is rounded up" {
  expect ratio(0, 1).rounded_text() == "0.0"
  expect ratio(49, 1000).rounded_text() == "0.0"
  expect ratio(1, 20).rounded_text() == "0.1"
  expect ratio(2, 3).rounded_text() == "0.7"
  expect ratio(1999, 20).rounded_text() == "100.0"
}

test "arithmetic agrees with small integers" (p: u8, q: Denominator, r: u8, s: Denominator) {
  (a, b, c, d) = (Int(p), Int(q), Int(r), Int(s))
  (left, right) = (ratio(a, b), ratio(c, d))
  difference = a * d - c * b
  expect left.compare(right) == difference.sign()
  expect left.add(right).reduced() == ratio(a * d + c * b, b * d)
  expect left.mul(right).reduced() == ratio(a * c, b * d)
  expect left.checked_sub(right)?.reduced() == Fraction.parse("{difference}/{b * d}")
}
