// A wait or a backlog, with only as much of its distribution as the figures need.
//
// One rare, long visit gives a backlog thousands of possible lengths, nearly all of which end long
// after the session. No figure depends on how the chances are spread among those, beyond what the
// mean says. So they're lumped together, and the mean is carried exactly beside them.
import big { Nat }
import ./distribution { Distribution, Outcome, weight_of_sum, weighted }
import ./fraction { Fraction }
import ./spec_distribution { SpecDistribution, above_from_mean, after_minus, after_plus }

pub type AbridgedDistribution {
  pub readonly full: ProofOnly<SpecDistribution>,  // what it stands for, which is never worked out
  pub readonly reach: Size,
  near: Distribution,
  expected: Nat,  // the mean, out of the total
}
  // It has the full distribution's mean, and its chances of up to `reach` minutes.
  claim agrees_with(@near, @full, @reach)
  claim @expected.value() == @full.minutes_above(0)

// Returns an amount that's certain to be 0 minutes.
pub fn AbridgedDistribution.zero(reach: Size) -> AbridgedDistribution {
  claim result.full.by_minute == [1] and result.reach == reach
  claim result.full.weight_at(0) == result.full.total()

  AbridgedDistribution {
    full: proof_only(SpecDistribution { by_minute: [1] }),
    reach,
    near: Distribution.certain(0),
    expected: Nat.zero(),
  }
}

// Returns the minutes that are left once `elapsed` have passed, which are never below 0.
pub fn AbridgedDistribution.minus(self, elapsed: Size) -> AbridgedDistribution {
  require elapsed <= @reach
  claim result.full == @full.minus(elapsed) and result.reach == @reach - elapsed
  claim result.full.total() == @full.total()
  claim every minutes: Int {
    if minutes >= 0 {
      result.full.weight_up_to(minutes) == @full.weight_up_to(minutes + elapsed)
    }
  }

  proof after_minus(@full, elapsed)
  proof same_weight_up_to(@near, @full, elapsed)
  AbridgedDistribution {
    full: proof_only(@full.minus(elapsed)),
    reach: @reach - elapsed,
    near: @near.minus(elapsed),
    expected: @mean_above(elapsed).numerator,
  }
}

// Returns this amount plus `other`, which is independent of it.
pub fn AbridgedDistribution.plus(self, other: Distribution) -> AbridgedDistribution {
  claim result.full == @full.plus(other.to_spec()) and result.reach == @reach

  spec added = other.to_spec()
  proof after_plus(@full, added)
  proof same_weight_up_to(other, added, added.most())
  proof same_minutes(other, added, 0, added.most())
  prove every minutes in 0..=@reach {
    weight_of_sum(@near, other, minutes) == @full.weight_of_sum(added, minutes)
  } by {
    same_pairs(@near, @full, other, added.most(), minutes)
  }

  AbridgedDistribution {
    full: proof_only(@full.plus(other.to_spec())),
    reach: @reach,
    near: @near.plus(other).lumped_above(@reach),
    expected: @expected.mul(other.total).add(other.mean().numerator.mul(@near.total)),
  }
}

// Lists the minutes that can happen, from the fewest to the most. None can be out of reach.
pub fn AbridgedDistribution.outcomes(self) -> List<Outcome> {
  require @chance_above(@reach).is_zero()

  @near.outcomes()
}

// Returns the chance of more than this many minutes.
pub fn AbridgedDistribution.chance_above(self, minutes: Size) -> Fraction {
  require minutes <= @reach
  claim result.numerator.value() == @full.total() - @full.weight_up_to(minutes)
  claim result.denominator.value() == @full.total()

  proof same_weight_up_to(@near, @full, minutes)
  @near.chance_above(minutes)
}

// Returns the expected minutes beyond `mark`, where an outcome at or under the mark counts as 0.
pub fn AbridgedDistribution.mean_above(self, mark: Size) -> Fraction {
  require mark <= @reach
  claim result.numerator.value() == @full.minutes_above(mark)
  claim result.denominator.value() == @full.total()

  // Raising each outcome to at least the mark leaves the mark, and then the minutes beyond it.
  proof above_from_mean(@full, mark)
  raised = @expected.add(@mean_below(mark).numerator)
  Fraction {
    numerator: raised.checked_sub(weighted(@near.total, mark)) else panic("none is under the mark"),
    denominator: @near.total,
  }
}

// Returns the expected minutes short of `mark`, where an outcome at or over the mark counts as 0.
pub fn AbridgedDistribution.mean_below(self, mark: Size) -> Fraction {
  require mark <= @reach
  claim result.numerator.value() == @full.minutes_below(mark)
  claim result.denominator.value() == @full.total()

  proof same_minutes(@near, @full, mark, mark - 1)
  @near.mean_below(mark)
}

pub fn AbridgedDistribution.mean(self) -> Fraction {
  claim result.numerator.value() == @full.minutes_above(0)
  claim result.denominator.value() == @full.total()

  Fraction { numerator: @expected, denominator: @near.total }
}

// Both have the same chance of each number of minutes, up to `reach`.
spec fn agrees_with(near: Distribution, full: SpecDistribution, reach: Int) -> Bool {
  near.total.value() == full.total() and starts_like(near, full, reach)
}

spec fn starts_like(near: Distribution, full: SpecDistribution, reach: Int) -> Bool {
  every minutes: Int {
    if minutes <= reach { near.weight_at(minutes) == full.weight_at(minutes) }
  }
}

// Each of these sums is the same for two distributions that are alike as far as it goes.
proof fn same_weight_up_to(near: Distribution, full: SpecDistribution, last: Int) {
  require starts_like(near, full, last)
  claim near.weight_up_to(last) == full.weight_up_to(last)

  if last >= 0 {
    same_weight_up_to(near, full, last - 1)

    // The last minute adds the same weight to each sum.
    prove near.weight_up_to(last) == near.weight_up_to(last - 1) + near.weight_at(last)
    prove near.weight_at(last) == full.weight_at(last)
    prove full.weight_up_to(last) == full.weight_up_to(last - 1) + full.weight_at(last)
  }
}

proof fn same_minutes(near: Distribution, full: SpecDistribution, mark: Int, last: Int) {
  require starts_like(near, full, last), last >= -1

  spec counted = range_list(0, min(last, near.most()) + 1)
  claim counted.sum(m => near.weight_at(m) * m) == full.above_up_to(0, last)
  claim counted.sum(m => near.weight_at(m) * (mark - m)) == full.below_up_to(mark, last)

  if last >= 0 { same_minutes(near, full, mark, last - 1) }
}

proof fn same_pairs(
  near: Distribution,
  full: SpecDistribution,
  other: Distribution,
  last: Int,
  minutes: Int,
) {
  require starts_like(near, full, minutes)
  claim near.pairs_up_to(other, last, minutes) == full.pairs_up_to(other.to_spec(), last, minutes)

  if last >= 0 { same_pairs(near, full, other, last - 1, minutes) }
}
