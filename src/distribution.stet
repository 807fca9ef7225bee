// The exact chance of each number of minutes that something can take, such as a visit.
//
// Two other types go with this one. A wait or a backlog is an `AbridgedDistribution`, which
// leaves out the chances that no figure needs. A `SpecDistribution` exists only in proofs.
import big { Nat }
import ./fraction { Chance, Fraction, divide_exactly }
import ./spec_distribution { SpecDistribution }

// The chance of `m` minutes is `weights[m]` out of `total`. With one denominator for them all, no
// step has to reduce a fraction.
pub type Distribution { weights: List<Nat>, pub readonly total: Nat }
  // The chances total exactly one.
  claim @total.value() > 0 and sum_of(@weights) == @total.value()

pub data Outcome { minutes: Size, chance: Fraction }

spec fn sum_of(weights: [Nat]) -> Int { weights.sum(weight => weight.value()) }

spec fn weight_in(weights: [Nat], minutes: Int) -> Int {
  if 0 <= minutes < weights.size { weights[minutes].value() } else { 0 }
}

// The chance of exactly this many minutes, out of `total`.
pub spec fn Distribution.weight_at(self, minutes: Int) -> Int { weight_in(@weights, minutes) }

// The chance of this many minutes or fewer, out of `total`.
pub spec fn Distribution.weight_up_to(self, minutes: Int) -> Int {
  sum_of(@weights[..min(max(minutes + 1, 0), @weights.size)])
}

// No outcome is of more minutes than this.
pub spec fn Distribution.most(self) -> Int { @weights.size - 1 }

// The expected minutes, and those short of a mark, each out of `total`.
pub spec fn Distribution.expected_minutes(self) -> Int {
  range_list(0, @weights.size).sum(minutes => @weight_at(minutes) * minutes)
}

pub spec fn Distribution.minutes_below(self, mark: Int) -> Int {
  range_list(0, min(mark, @weights.size)).sum(minutes => @weight_at(minutes) * (mark - minutes))
}

// The same chances, in the form that the claims about a wait or a backlog use.
pub spec fn Distribution.to_spec(self) -> SpecDistribution {
  SpecDistribution { by_minute: @weights.map(weight => weight.value()) }
}

pub fn Distribution.certain(minutes: Size) -> Distribution {
  claim result.weight_at(minutes) == result.total.value()

  var weights = List.filled(minutes, Nat.zero())
  weights.push(Nat.from_u64(1))
  Distribution { weights, total: Nat.from_u64(1) }
}

// This outcome's chance, out of `total`.
pub spec fn Outcome.weight_in(self, total: Nat) -> Int {
  @chance.numerator.value() * (total.value() / @chance.denominator.value())
}

// The chance that these outcomes give to this many minutes, out of `total`.
pub spec fn given_weight(outcomes: [Outcome], minutes: Int, total: Nat) -> Int {
  outcomes.sum(outcome => if outcome.minutes == minutes { outcome.weight_in(total) } else { 0 })
}

// Returns none unless the chances total exactly one. Outcomes with the same minutes add up.
pub fn Distribution.of(outcomes: [Outcome]) -> Distribution? {
  // Each outcome keeps exactly the chance that it was given.
  claim if result is some(made) {
    every outcome in outcomes {
      outcome.chance.equals(outcome.weight_in(made.total), made.total.value())
    }
  }

  claim if result is some(made) {
    every minutes: Int {
      made.weight_at(minutes) == given_weight(outcomes, minutes, made.total)
    }
  }

  var sum = Fraction.whole(0)
  for outcome in outcomes { sum = sum.add(outcome.chance) }

  // The sum's denominator is a multiple of every chance's.
  total = sum.denominator
  var weights = List<Nat>()
  for outcome in outcomes {
    if outcome.chance.is_zero() { continue }
    scale = divide_exactly(total, outcome.chance.denominator)
    weights.grow_to(outcome.minutes + 1, Nat.zero())
    edit weight = weights[outcome.minutes]
    weight = weight.add(outcome.chance.numerator.mul(scale))
  }

  if add_up(weights).compare(total) != 0 { return none }
  Distribution { weights, total }
}

// Returns the minutes that are left once `elapsed` have passed, which are never below 0.
pub fn Distribution.minus(self, elapsed: Size) -> Distribution {
  claim result.total.value() == @total.value()
  claim every minutes: Int {
    if minutes >= 0 {
      result.weight_up_to(minutes) == @weight_up_to(minutes + elapsed)
    }
  }

  finished = min(elapsed + 1, @weights.size)
  var weights: List<Nat> = [add_up(@weights[..finished])]
  weights.extend(@weights[finished..])
  Distribution { weights, total: @total }
}

// The chance that two independent amounts add up to `minutes`, out of the product of their totals.
pub spec fn weight_of_sum(a: Distribution, b: Distribution, minutes: Int) -> Int {
  pairs_adding_to(a.weights, b.weights, b.weights.size, minutes)
}

// The same, counting only the ways in which `other` contributes up to `last` of the minutes.
pub spec fn Distribution.pairs_up_to(self, other: Distribution, last: Int, minutes: Int) -> Int {
  pairs_adding_to(@weights, other.weights, last + 1, minutes)
}

// Adds up the ways to reach `minutes` in which `b` contributes fewer than `count` of them.
spec fn pairs_adding_to(a: [Nat], b: [Nat], count: Int, minutes: Int) -> Int {
  if count <= 0 { return 0 }
  last = count - 1
  pairs_adding_to(a, b, last, minutes) + weight_in(b, last) * weight_in(a, minutes - last)
}

// Returns the distribution of this amount plus `other`, which is independent of it. It's quickest
// when `other` has the fewer outcomes.
pub fn Distribution.plus(self, other: Distribution) -> Distribution {
  claim result.total.value() == @total.value() * other.total.value()
  claim every minutes: Int {
    result.weight_at(minutes) == weight_of_sum(self, other, minutes)
  }

  var weights = List.filled(@weights.size + other.weights.size - 1, Nat.zero())
  for shift, factor in other.weights {
    invariant sum_of(weights) == @total.value() * sum_of(other.weights[..shift])

    // So far, the weights count the pairs in which `other` takes fewer than `shift` minutes.
    invariant every minutes: Int {
      weight_in(weights, minutes) == pairs_adding_to(@weights, other.weights, shift, minutes)
    }

    if not factor.is_zero() { add_scaled(edit weights, @weights, shift, factor) }
  }

  Distribution { weights, total: @total.mul(other.total) }
}

// Returns a distribution that's 0 minutes with the given chance, and otherwise follows this one.
pub fn Distribution.or_zero(self, chance: Chance) -> Distribution {
  spec zero_share = chance.numerator.value()
  spec other_share = chance.denominator.value() - zero_share
  claim result.total.value() == chance.denominator.value() * @total.value()
  claim result.weight_at(0) == zero_share * @total.value() + other_share * @weight_at(0)
  claim every minutes: Int {
    if minutes > 0 {
      result.weight_at(minutes) == other_share * @weight_at(minutes)
    }
  }

  otherwise = chance.denominator.checked_sub(chance.numerator) else panic("a chance is at most 1")
  var weights = List.filled(@weights.size, Nat.zero())
  weights[0] = chance.numerator.mul(@total)
  add_scaled(edit weights, @weights, 0, otherwise)
  Distribution { weights, total: chance.denominator.mul(@total) }
}

// Returns a distribution in which all of the outcomes above `reach` count as one minute above it.
pub fn Distribution.lumped_above(take self, reach: Size) -> Distribution {
  claim result.total.value() == (old @total).value()
  claim every minutes: Int {
    if minutes <= reach { result.weight_at(minutes) == (old self).weight_at(minutes) }
  }

  if @weights.size - 1 <= reach { return self }
  var weights = take @weights
  beyond = add_up(weights[reach + 1..])
  weights.truncate(reach + 1)
  weights.push(beyond)
  weights.shrink_to_fit()
  Distribution { weights, total: @total }
}

// Lists the minutes that can happen, from the fewest to the most.
pub fn Distribution.outcomes(self) -> List<Outcome> {
  var outcomes = List<Outcome>()
  for minutes, weight in @weights {
    if not weight.is_zero() { outcomes.push(Outcome { minutes, chance: @share(weight) }) }
  }

  outcomes
}

// Returns the chance of more than this many minutes.
pub fn Distribution.chance_above(self, minutes: Size) -> Fraction {
  claim result.numerator.value() == @total.value() - @weight_up_to(minutes)
  claim result.denominator.value() == @total.value()

  within = add_up(@weights.first_items(minutes + 1))
  @share(@total.checked_sub(within) else panic("some of the weights are no more than all of them"))
}

pub fn Distribution.mean(self) -> Fraction {
  claim result.numerator.value() == @expected_minutes()
  claim result.denominator.value() == @total.value()

  var sum = Nat.zero()
  for minutes, weight in @weights {
    if not weight.is_zero() { sum = sum.add(weighted(weight, minutes)) }
  }

  @share(sum)
}

// Returns the expected minutes short of `mark`, where an outcome at or over the mark counts as 0.
pub fn Distribution.mean_below(self, mark: Size) -> Fraction {
  claim result.numerator.value() == @minutes_below(mark)
  claim result.denominator.value() == @total.value()

  var sum = Nat.zero()
  for minutes, weight in @weights.first_items(mark) {
    invariant sum.value() == range_list(0, minutes).sum(m => @weight_at(m) * (mark - m))

    sum = sum.add(weighted(weight, mark - minutes))
  }

  @share(sum)
}

fn Distribution.share(self, take weight: Nat) -> Fraction {
  Fraction { numerator: weight, denominator: @total }
}

fn add_up(weights: [Nat]) -> Nat {
  claim result.value() == sum_of(weights)

  var sum = Nat.zero()
  for weight in weights { sum = sum.add(weight) }
  sum
}

// Adds `factor` times each of `weights` to the sum that's `shift` minutes later.
fn add_scaled(edit sums: List<Nat>, weights: [Nat], shift: Size, factor: Nat) {
  require shift + weights.size <= sums.size
  claim sums.size == (old sums).size
  claim sum_of(sums) == sum_of(old sums) + factor.value() * sum_of(weights)
  claim every minutes: Int {
    weight_in(sums, minutes)
      == weight_in(old sums, minutes) + factor.value() * weight_in(weights, minutes - shift)
  }

  for minutes, weight in weights {
    if not weight.is_zero() {
      sums[minutes + shift] = sums[minutes + shift].add(factor.mul(weight))
    }
  }
}

pub fn weighted(weight: Nat, minutes: Size) -> Nat { weight.mul(Nat.from_u64(u64(minutes))) }
