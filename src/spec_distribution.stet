// A distribution as only the proofs see it, with every minute that it can take, however many. The
// claims about an `AbridgedDistribution` are about the one of these that it stands for. None of
// this is in the built program.

// The chance of `m` minutes is `by_minute[m]`, out of their total.
pub spec data SpecDistribution { by_minute: List<Int> }
  where every weight in by_minute { weight >= 0 }

pub spec fn SpecDistribution.weight_at(self, minutes: Int) -> Int {
  if 0 <= minutes < @by_minute.size { @by_minute[minutes] } else { 0 }
}

pub spec fn SpecDistribution.weight_up_to(self, minutes: Int) -> Int {
  claim result >= 0

  if minutes < 0 { 0 } else { @weight_up_to(minutes - 1) + @weight_at(minutes) }
}

pub spec fn SpecDistribution.most(self) -> Int { @by_minute.size - 1 }
pub spec fn SpecDistribution.total(self) -> Int { @weight_up_to(@most()) }

// The expected minutes beyond a mark and short of it, each out of the total.
pub spec fn SpecDistribution.minutes_above(self, mark: Int) -> Int { @above_up_to(mark, @most()) }
pub spec fn SpecDistribution.minutes_below(self, mark: Int) -> Int { @below_up_to(mark, mark - 1) }

// The same, counting only the outcomes of up to `last` minutes.
pub spec fn SpecDistribution.above_up_to(self, mark: Int, last: Int) -> Int {
  if last < 0 {
    0
  } else {
    @above_up_to(mark, last - 1) + @weight_at(last) * max(last - mark, 0)
  }
}

pub spec fn SpecDistribution.below_up_to(self, mark: Int, last: Int) -> Int {
  if last < 0 {
    0
  } else {
    @below_up_to(mark, last - 1) + @weight_at(last) * (mark - last)
  }
}

// The minutes that are left once `elapsed` have passed, which are never below 0.
pub spec fn SpecDistribution.minus(self, elapsed: Size) -> SpecDistribution {
  SpecDistribution {
    by_minute: [@weight_up_to(elapsed)] + @by_minute[min(elapsed + 1, @by_minute.size)..],
  }
}

// This amount plus `other`, which is independent of it.
pub spec fn SpecDistribution.plus(self, other: SpecDistribution) -> SpecDistribution {
  @plus_up_to(other, other.most())
}

// The chance that two independent amounts add up to `minutes`, out of the product of their totals.
pub spec fn SpecDistribution.weight_of_sum(self, other: SpecDistribution, minutes: Int) -> Int {
  @pairs_up_to(other, other.most(), minutes)
}

// Adds up the ways to reach `minutes` in which `other` contributes up to `last` of them.
pub spec fn SpecDistribution.pairs_up_to(
  self,
  other: SpecDistribution,
  last: Int,
  minutes: Int,
) -> Int {
  claim result >= 0
  claim if minutes < 0 or minutes > @most() + last { result == 0 }

  if last < 0 { return 0 }
  @pairs_up_to(other, last - 1, minutes) + other.weight_at(last) * @weight_at(minutes - last)
}

spec fn SpecDistribution.plus_up_to(self, other: SpecDistribution, last: Int) -> SpecDistribution {
  claim result.most() == if last < 0 { -1 } else { @most() + last }
  claim every minutes: Int {
    result.weight_at(minutes) == @pairs_up_to(other, last, minutes)
  }

  sums = range_list(0, if last < 0 { 0 } else { @most() + last + 1 })
  SpecDistribution { by_minute: sums.map(minutes => @pairs_up_to(other, last, minutes)) }
}

// The minutes beyond a mark follow from the mean, and from the minutes short of the mark.
pub proof fn above_from_mean(amount: SpecDistribution, mark: Size) {
  claim amount.minutes_above(mark)
    == amount.minutes_above(0) + amount.minutes_below(mark) - amount.total() * mark

  last = max(amount.most(), mark)
  above_from_mean_up_to(amount, mark, last)
  none_past_most(amount, mark, last)
}

proof fn above_from_mean_up_to(amount: SpecDistribution, mark: Size, last: Int) {
  claim amount.above_up_to(mark, last) + amount.weight_up_to(last) * mark
    == amount.above_up_to(0, last) + amount.below_up_to(mark, min(last, mark - 1))

  if last >= 0 { above_from_mean_up_to(amount, mark, last - 1) }
}

// What's left once some minutes have passed is what was beyond them.
pub proof fn after_minus(amount: SpecDistribution, elapsed: Size) {
  spec left = amount.minus(elapsed)
  claim left.total() == amount.total() and left.minutes_above(0) == amount.minutes_above(elapsed)
  claim every minutes: Int {
    if minutes >= 0 {
      left.weight_up_to(minutes) == amount.weight_up_to(minutes + elapsed)
    }
  } by {
    after_minus_up_to(amount, elapsed, minutes)
  }

  after_minus_up_to(amount, elapsed, left.most())
}

pub proof fn after_minus_up_to(amount: SpecDistribution, elapsed: Size, last: Int) {
  spec left = amount.minus(elapsed)
  claim if last >= 0 {
    left.weight_up_to(last) == amount.weight_up_to(last + elapsed)
  }

  claim left.above_up_to(0, last) == amount.above_up_to(elapsed, last + elapsed)

  decreases max(last + elapsed + 1, 0)

  if last + elapsed >= 0 { after_minus_up_to(amount, elapsed, last - 1) }
}

// The mean of a sum is the sum of the means.
pub proof fn after_plus(a: SpecDistribution, b: SpecDistribution) {
  claim a.plus(b).total() == a.total() * b.total()
  claim a.plus(b).minutes_above(0)
    == a.minutes_above(0) * b.total() + b.minutes_above(0) * a.total()

  after_plus_up_to(a, b, b.most())
}

proof fn after_plus_up_to(a: SpecDistribution, b: SpecDistribution, last: Int) {
  spec sum = a.plus_up_to(b, last)
  claim sum.total() == a.total() * b.weight_up_to(last)
  claim sum.minutes_above(0)
    == a.minutes_above(0) * b.weight_up_to(last) + b.above_up_to(0, last) * a.total()

  if last >= 0 {
    before = a.plus_up_to(b, last - 1)
    after_plus_up_to(a, b, last - 1)
    after_adding(before, sum, a, last, b.weight_at(last), sum.most())
    none_past_most(before, 0, sum.most())
  }
}

// `after` is `before`, with `factor` times each weight of `a` added `shift` minutes later.
proof fn after_adding(
  before: SpecDistribution,
  after: SpecDistribution,
  a: SpecDistribution,
  shift: Int,
  factor: Int,
  last: Int,
) {
  require shift >= 0
  require every minutes in 0..=last {
    after.weight_at(minutes) == before.weight_at(minutes) + factor * a.weight_at(minutes - shift)
  }

  spec added = a.weight_up_to(last - shift)
  claim after.weight_up_to(last) == before.weight_up_to(last) + factor * added
  claim after.above_up_to(0, last)
    == before.above_up_to(0, last) + factor * (a.above_up_to(0, last - shift) + shift * added)

  if last >= 0 { after_adding(before, after, a, shift, factor, last - 1) }
}

proof fn none_past_most(amount: SpecDistribution, mark: Int, last: Int) {
  require last >= amount.most()
  claim amount.weight_up_to(last) == amount.total()
  claim amount.above_up_to(mark, last) == amount.minutes_above(mark)

  if last > amount.most() { none_past_most(amount, mark, last - 1) }
}
