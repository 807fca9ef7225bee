// Exact fractions of any size, for chances and for expected minutes.
import big { Nat, NatDivision }

// A fraction that's 0 or more. It needn't be in lowest terms, so use `compare` and not `==`.
pub data Fraction { numerator: Nat, denominator: Nat } where not denominator.is_zero()

pub type Chance = Fraction where it.numerator.compare(it.denominator) <= 0

pub fn Fraction.whole(number: Size) -> Fraction {
  Fraction { numerator: Nat.from_u64(u64(number)), denominator: Nat.from_u64(1) }
}

pub fn Fraction.one_in(count: Size) -> Fraction {
  require count > 0

  Fraction { numerator: Nat.from_u64(1), denominator: Nat.from_u64(u64(count)) }
}

// Reads a percentage such as "12.5%", or a fraction such as "1/3".
pub fn Fraction.parse(text: Str) -> Fraction? {
  if text.strip_suffix("%") is some(percent) {
    (whole, decimals) = percent.cut('.')
    if whole.is_empty() or decimals == "" { return none }
    places = decimals else ""
    numerator = try Nat.parse_decimal("{whole}{places}")
    return Fraction { numerator, denominator: Nat.from_u64(10).pow(places.size + 2) }.reduced()
  }

  (top, some(bottom)) = text.cut('/') else return none
  denominator = try Nat.parse_decimal(bottom)
  if denominator.is_zero() { return none }
  Fraction { numerator: try Nat.parse_decimal(top), denominator }.reduced()
}

pub fn Fraction.is_zero(self) -> Bool { @numerator.is_zero() }

// Returns -1, 0 or 1, as this fraction is less than, equal to or more than `other`.
pub fn Fraction.compare(self, other: Fraction) -> Int {
  claim result
    == (
      @numerator.value() * other.denominator.value()
        - other.numerator.value() * @denominator.value()
    ).sign()

  @numerator.mul(other.denominator).compare(other.numerator.mul(@denominator))
}

// It has exactly the value of `top` divided by `bottom`.
pub spec fn Fraction.equals(self, top: Int, bottom: Int) -> Bool {
  @numerator.value() * bottom == top * @denominator.value()
}

// This fraction's numerator, once both are written over the product of their denominators.
pub spec fn Fraction.cross(self, other: Fraction) -> Int {
  @numerator.value() * other.denominator.value()
}

pub spec fn Fraction.is_at_most(self, other: Fraction) -> Bool {
  @cross(other) <= other.cross(self)
}

pub proof fn at_most_is_transitive(a: Fraction, b: Fraction, c: Fraction) {
  require a.is_at_most(b), b.is_at_most(c)
  claim a.is_at_most(c)

  // Write all three over the product of their denominators.
  prove a.denominator.value() > 0 and b.denominator.value() > 0 and c.denominator.value() > 0
  prove a.cross(b) * c.denominator.value() <= b.cross(a) * c.denominator.value()
  prove b.cross(c) * a.denominator.value() <= c.cross(b) * a.denominator.value()
  prove a.cross(c) * b.denominator.value() <= c.cross(a) * b.denominator.value()
}

// The sum is over the least common denominator, so that a long sum doesn't keep growing.
pub fn Fraction.add(self, other: Fraction) -> Fraction {
  spec bottom = @denominator.value() * other.denominator.value()
  claim result.equals(@cross(other) + other.cross(self), bottom)

  common = @denominator.gcd(other.denominator)
  scale = divide_exactly(other.denominator, common)
  Fraction {
    numerator: @numerator.mul(scale).add(other.numerator.mul(divide_exactly(@denominator, common))),
    denominator: @denominator.mul(scale),
  }
}

pub fn Fraction.mul(self, other: Fraction) -> Fraction {
  claim result.equals(
    @numerator.value() * other.numerator.value(),
    @denominator.value() * other.denominator.value(),
  )

  Fraction {
    numerator: @numerator.mul(other.numerator),
    denominator: @denominator.mul(other.denominator),
  }
}

// Returns this fraction minus `other`, or none if `other` is larger.
pub fn Fraction.checked_sub(self, other: Fraction) -> Fraction? {
  spec bottom = @denominator.value() * other.denominator.value()
  claim (result is not none) == other.is_at_most(self)
  claim if result is some(difference) {
    difference.equals(@cross(other) - other.cross(self), bottom)
  }

  Fraction {
    numerator: try @numerator.mul(other.denominator).checked_sub(other.numerator.mul(@denominator)),
    denominator: @denominator.mul(other.denominator),
  }
}

// Writes the fraction in lowest terms, as in "3/8", or as in "2" if it's whole.
pub fn Fraction.exact_text(self) -> Text {
  Fraction { numerator, denominator } = @reduced()
  if denominator == Nat.from_u64(1) { "{numerator}" } else { "{numerator}/{denominator}" }
}

// Writes the fraction to one decimal place. A half is rounded up.
pub fn Fraction.rounded_text(self) -> Text {
  digits = @tenths().decimal().pad_start(2, '0')
  "{digits[..digits.size - 1]}.{digits[digits.size - 1..]}"
}

fn Fraction.tenths(self) -> Nat {
  // It's off by at most half of a tenth, and by that much only if it was rounded up.
  spec error = result.value() * @denominator.value() - 10 * @numerator.value()
  claim -@denominator.value() < 2 * error <= @denominator.value()

  divide(@numerator.mul(Nat.from_u64(20)).add(@denominator), @denominator.shl(1)).quotient
}

fn Fraction.reduced(self) -> Fraction {
  claim result.equals(@numerator.value(), @denominator.value())

  common = @numerator.gcd(@denominator)
  Fraction {
    numerator: divide_exactly(@numerator, common),
    denominator: divide_exactly(@denominator, common),
  }
}

// `Nat.gcd` isn't proved, so this checks that dividing by its answer rounds nothing away.
pub fn divide_exactly(number: Nat, factor: Nat) -> Nat {
  claim factor.value() > 0 and result.value() * factor.value() == number.value()

  NatDivision { quotient, remainder } = divide(number, factor)
  if not remainder.is_zero() { panic("a common factor leaves no remainder") }
  quotient
}

fn divide(number: Nat, divisor: Nat) -> NatDivision {
  number.div_rem(divisor) else panic("a denominator and its factors are never 0")
}
