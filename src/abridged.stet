// A wait or a backlog, with only as much of its distribution as the figures need.
//
// One rare, long visit gives a backlog thousands of possible lengths, nearly all of which end long
// after the session. No figure depends on how the chances are spread among those, beyond what the
// mean says. So they're lumped together, and the mean is carried exactly beside them.
import big { Nat }
import ./distribution {
  Distribution, Outcome, same_minutes, same_pairs, same_weight_up_to, times, weight_of_sum,
}
import ./fraction { Fraction }
import ./weights { Weights, above_from_mean, after_minus, after_plus }

pub type Abridged {
  pub readonly whole: ProofOnly<Weights>,  // what it stands for, which is never worked out
  pub readonly reach: Size,
  near: Distribution,
  expected: Nat,  // the mean, out of the total
}
  // It has the whole distribution's mean, and its chances of up to `reach` minutes.
  claim @near.agrees_with(@whole, @reach)
  claim @expected.value() == @whole.minutes_above(0)

// Returns an amount that's certain to be 0 minutes.
pub fn Abridged.zero(reach: Size) -> Abridged {
  claim result.whole.by_minute == [1] and result.reach == reach

  Abridged {
    whole: proof_only(Weights { by_minute: [1] }),
    reach,
    near: Distribution.certain(0),
    expected: Nat.zero(),
  }
}

// Returns the minutes that are left once `elapsed` have passed, which are never below 0.
pub fn Abridged.minus(self, elapsed: Size) -> Abridged {
  require elapsed <= @reach
  claim result.whole == @whole.minus(elapsed) and result.reach == @reach - elapsed
  claim result.whole.total() == @whole.total()
  claim every minutes: Int {
    if minutes >= 0 {
      result.whole.weight_up_to(minutes) == @whole.weight_up_to(minutes + elapsed)
    }
  }

  proof after_minus(@whole, elapsed)
  proof same_weight_up_to(@near, @whole, elapsed)
  Abridged {
    whole: proof_only(@whole.minus(elapsed)),
    reach: @reach - elapsed,
    near: @near.minus(elapsed),
    expected: @mean_above(elapsed).numerator,
  }
}

// Returns this amount plus `other`, which is independent of it.
pub fn Abridged.plus(self, other: Distribution) -> Abridged {
  claim result.whole == @whole.plus(other.whole()) and result.reach == @reach

  spec added = other.whole()
  proof after_plus(@whole, added)
  proof same_weight_up_to(other, added, added.most())
  proof same_minutes(other, added, 0, added.most())
  prove every minutes in 0..=@reach {
    weight_of_sum(@near, other, minutes) == @whole.weight_of_sum(added, minutes)
  } by {
    same_pairs(@near, @whole, other, added.most(), minutes)
  }

  Abridged {
    whole: proof_only(@whole.plus(other.whole())),
    reach: @reach,
    near: @near.plus(other).lumped_above(@reach),
    expected: @expected.mul(other.total).add(other.mean().numerator.mul(@near.total)),
  }
}

// Lists the minutes that can happen, from the fewest to the most. None can be out of reach.
pub fn Abridged.outcomes(self) -> List<Outcome> {
  require @chance_above(@reach).is_zero()

  @near.outcomes()
}

// Returns the chance of more than this many minutes.
pub fn Abridged.chance_above(self, minutes: Size) -> Fraction {
  require minutes <= @reach
  claim result.numerator.value() == @whole.total() - @whole.weight_up_to(minutes)
  claim result.denominator.value() == @whole.total()

  proof same_weight_up_to(@near, @whole, minutes)
  @near.chance_above(minutes)
}

// Returns the expected minutes beyond `mark`, where an outcome at or under the mark counts as 0.
pub fn Abridged.mean_above(self, mark: Size) -> Fraction {
  require mark <= @reach
  claim result.numerator.value() == @whole.minutes_above(mark)
  claim result.denominator.value() == @whole.total()

  // Raising each outcome to at least the mark leaves the mark, and then the minutes beyond it.
  proof above_from_mean(@whole, mark)
  raised = @expected.add(@mean_below(mark).numerator)
  Fraction {
    numerator: raised.checked_sub(times(@near.total, mark)) else panic("none is under the mark"),
    denominator: @near.total,
  }
}

// Returns the expected minutes short of `mark`, where an outcome at or over the mark counts as 0.
pub fn Abridged.mean_below(self, mark: Size) -> Fraction {
  require mark <= @reach
  claim result.numerator.value() == @whole.minutes_below(mark)
  claim result.denominator.value() == @whole.total()

  proof same_minutes(@near, @whole, mark, mark - 1)
  @near.mean_below(mark)
}

pub fn Abridged.mean(self) -> Fraction {
  claim result.numerator.value() == @whole.minutes_above(0)
  claim result.denominator.value() == @whole.total()

  Fraction { numerator: @expected, denominator: @near.total }
}
