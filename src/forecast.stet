// Carries the exact distribution of backlog from each slot or break to the next.
import ./abridged_distribution { AbridgedDistribution }
import ./distribution { Distribution }
import ./fraction { Fraction }
import ./template { Entry, EntryIndex, Limit, Period, Template, TimeOfDay }
import ./spec_distribution { after_minus_up_to }

// How one slot or break may go. Its minutes count from the entry's own time.
pub type Turn {
  pub readonly entry: Entry,
  pub readonly wait: AbridgedDistribution,  // until the clinician can start it
  pub readonly duration: Distribution,
  pub readonly backlog: AbridgedDistribution,  // until the clinician has finished it
}
  // It ends after its wait and then its own duration, in which a no-show takes no time.
  claim @entry.has_duration(@duration)
  claim @backlog.full.total() == @wait.full.total() * @duration.total.value()
  claim every minutes: Int {
    @backlog.full.weight_at(minutes) == @wait.full.weight_of_sum(@duration.to_spec(), minutes)
  }

  // Nothing but its entry and its wait goes into it.
  claim @duration == @entry.duration() and @backlog == @wait.plus(@duration)

// Each of a template's entries has a turn, so an `entry_index` is a position in either list. The
// turns are frozen so that forecasts of similar templates can share the ones that they agree on.
pub type Forecast {
  pub readonly session: Period,
  pub readonly horizon: Size,  // each wait and backlog reaches this time, in minutes since midnight
  pub readonly turns: List<Frozen<Turn>>,
}
  // The first turn starts on time, and each of the others as soon as it can.
  claim if @turns.first() is some(first) { first.wait.full.weight_at(0) == first.wait.full.total() }
  claim every i in 1..@turns.size { follows(@turns[i], @turns[i - 1]) }

  // They're in order of time.
  claim every later, turn in @turns {
    every earlier in 0..later { @turns[earlier].entry.time <= turn.entry.time }
  }

  // Each wait is the one that would be worked out afresh, even in a turn that's shared.
  claim if @turns.first() is some(first) {
    first.wait == AbridgedDistribution.zero(@horizon - first.entry.time)
  }
  claim every i in 1..@turns.size {
    @turns[i].wait == @turns[i - 1].wait_at(@turns[i].entry.time)
  }

// The chances of having started and of having finished by a time of day, each out of its total.
pub spec fn Turn.started_by(self, time: Int) -> Int { @wait.full.weight_up_to(time - @entry.time) }

pub spec fn Turn.finished_by(self, time: Int) -> Int {
  @backlog.full.weight_up_to(time - @entry.time)
}

// A turn has started exactly when its own time has come and the previous turn is over.
pub spec fn follows(turn: Turn, previous: Turn) -> Bool {
  turn.wait.full.total() == previous.backlog.full.total() and every time: Int {
    turn.started_by(time) == if time < turn.entry.time { 0 } else { previous.finished_by(time) }
  }
}

// No visit starts before its appointment, or while the one before it may still be going on.
pub proof fn no_early_or_overlapping_start(forecast: Forecast, entry_index: Int, time: Int) {
  require 0 <= entry_index < forecast.turns.size
  claim if time < forecast.turns[entry_index].entry.time {
    forecast.turns[entry_index].started_by(time) == 0
  }

  claim if entry_index > 0 {
    forecast.turns[entry_index].started_by(time)
      <= forecast.turns[entry_index - 1].finished_by(time)
  }

  if entry_index > 0 {
    (turn, previous) = (forecast.turns[entry_index], forecast.turns[entry_index - 1])
    elapsed = turn.entry.time - previous.entry.time
    after_minus_up_to(previous.backlog.full, elapsed, time - turn.entry.time)
  }
}

// A forecast, and so every figure from it, depends only on its session, horizon and entries.
pub proof fn same_entries_same_forecast(a: Forecast, b: Forecast) {
  require a.session == b.session, a.horizon == b.horizon, a.turns.size == b.turns.size
  require every i, turn in a.turns { turn.entry == b.turns[i].entry }
  claim a == b

  prove every i in 0..a.turns.size { a.turns[i] == b.turns[i] }
}

// A turn that ends after this forecast's horizon leaves no idle time, and makes every later wait a
// long one, wherever the slots are moved to. So each figure needs only the mean from there on.
pub fn Forecast.of(template: Template) -> Forecast {
  claim result.session == template.session and result.covers(template.entries)
  claim result.horizon == template.session.end + template.limit.long_wait

  Forecast.up_to(template, template.session.end + template.limit.long_wait)
}

// A horizon that no backlog passes, so that nothing is abridged. A backlog has an item in a list
// for each of its minutes, and so can't be longer than the longest list.
const endless_horizon = Size.max_items()

// Returns a forecast that can list every possible wait, and so may take far more time and memory.
pub fn Forecast.in_full(template: Template) -> Forecast {
  claim result.session == template.session and result.covers(template.entries)

  Forecast.up_to(template, endless_horizon)
}

fn Forecast.up_to(template: Template, horizon: Size) -> Forecast {
  claim result.session == template.session and result.covers(template.entries)
  claim result.horizon == horizon

  var forecast = Forecast { session: template.session, horizon, turns: [] }
  for entry in template.entries { forecast.push(entry) }
  forecast
}

// There's a turn for each of these entries, in their order, and no other.
pub spec fn Forecast.covers(self, entries: [Entry]) -> Bool {
  @turns.size == entries.size and every i, entry in entries { @turns[i].entry == entry }
}

// Returns the forecast for just the first `count` entries, which later ones don't affect.
pub fn Forecast.first(self, count: Size) -> Forecast {
  Forecast { session: @session, horizon: @horizon, turns: copy @turns[..count] }
}

// Returns the forecast for all of the entries but the one at this position.
pub fn Forecast.without(self, entry_index: EntryIndex) -> Forecast {
  require entry_index < @turns.size
  claim result.session == @session and result.horizon == @horizon
  claim result.turns.size == @turns.size - 1
  claim every i, turn in result.turns {
    turn.entry == @turns[if i < entry_index { i } else { i + 1 }].entry
  }

  var forecast = @first(entry_index)
  for later in @turns[entry_index + 1..] { forecast.push(later.entry) }
  forecast
}

// Adds the next slot or break, which can't be earlier than the last.
pub fn Forecast.push(edit self, entry: Entry) {
  claim @turns.size == (old @turns).size + 1 and @turns[@turns.size - 1].entry == entry
  claim every i, turn in old @turns { identical(@turns[i], turn) }
  claim @session == old @session and @horizon == old @horizon

  wait = if @turns.last() is some(previous) {
    previous.wait_at(entry.time)
  } else {
    AbridgedDistribution.zero(@horizon - entry.time)
  }

  duration = entry.duration()
  backlog = wait.plus(duration)
  @turns.push(Frozen.of(Turn { entry, wait, duration, backlog }))
}

// Returns whether a slot that's pushed next, at this time, would be within the limit. This is much
// quicker than pushing it.
pub fn Forecast.has_room_at(self, time: TimeOfDay, limit: Limit) -> Bool {
  claim result == @has_room(time, limit)

  last = @turns.last() else return true
  last.backlog.chance_above(last.minutes_until(time) + limit.long_wait).compare(limit.chance) <= 0
}

// The chance that the last turn ends more than a long wait after this time is within the limit.
pub spec fn Forecast.has_room(self, time: Int, limit: Limit) -> Bool {
  last = @turns.last() else return true
  total = last.backlog.full.total()
  (total - last.finished_by(time + limit.long_wait)) * limit.chance.denominator.value()
    <= limit.chance.numerator.value() * total
}

// Returns the chance of a long wait for a patient who comes.
pub fn Turn.long_wait_chance(self, limit: Limit) -> Fraction {
  claim result.numerator.value() == @long_waits(limit.long_wait)
  claim result.denominator.value() == @wait.full.total()

  @wait.chance_above(limit.long_wait)
}

// A late break keeps no patient waiting by itself, so only slots can be over the limit.
pub fn Turn.is_within(self, limit: Limit) -> Bool {
  claim result == @keeps(limit)

  not @entry.is_slot() or @long_wait_chance(limit).compare(limit.chance) <= 0
}

pub spec fn Turn.keeps(self, limit: Limit) -> Bool { @risks_at_most(limit.long_wait, limit.chance) }

// The chance of a wait of more than `long_wait` minutes, out of the wait's total.
pub spec fn Turn.long_waits(self, long_wait: Int) -> Int {
  @wait.full.total() - @wait.full.weight_up_to(long_wait)
}

// It's a break, or its chance of a wait of more than `long_wait` minutes is at most `chance`.
pub spec fn Turn.risks_at_most(self, long_wait: Int, chance: Fraction) -> Bool {
  @entry.activity is :on_break(_)
    or @long_waits(long_wait) * chance.denominator.value()
      <= chance.numerator.value() * @wait.full.total()
}

// Returns the minutes from the session's start to its first slot or break.
pub fn Forecast.opening_idle(self) -> Size {
  (@turns.first()?.entry.time else @session.end) - @session.start
}

// Returns the minutes from this turn's time to the next one's, or to the session's end.
pub fn Forecast.minutes_allowed(self, entry_index: EntryIndex) -> Size {
  @turns[entry_index].minutes_until(@turns.get(entry_index + 1)?.entry.time else @session.end)
}

// Returns how many of the minutes allowed for this turn are expected to be idle.
pub fn Forecast.idle_after(self, entry_index: EntryIndex) -> Fraction {
  @turns[entry_index].backlog.mean_below(@minutes_allowed(entry_index))
}

// Returns the expected minutes of this turn that fall after the session's end.
pub fn Forecast.overtime_in(self, entry_index: EntryIndex) -> Fraction {
  turn = @turns[entry_index]
  left = turn.minutes_until(@session.end)
  turn.backlog.mean_above(left).checked_sub(turn.wait.mean_above(left))
    else panic("a turn doesn't end before it starts")
}

// Returns the expected idle minutes in the whole session.
pub fn Forecast.idle(self) -> Fraction {
  var sum = Fraction.whole(@opening_idle())
  for entry_index in 0..@turns.size { sum = sum.add(@idle_after(entry_index)) }
  sum
}

// Returns the expected minutes by which the last turn ends after the session.
pub fn Forecast.overtime(self) -> Fraction {
  last = @turns.last() else return Fraction.whole(0)
  last.backlog.mean_above(last.minutes_until(@session.end))
}

// Returns the highest chance of a long wait in any slot.
pub fn Forecast.worst_chance(self, limit: Limit) -> Fraction {
  claim every turn in @turns { turn.risks_at_most(limit.long_wait, result) }
  claim result.is_zero() or any turn in @turns {
    turn.entry.activity is :slot(_, _)
      and result.numerator.value() == turn.long_waits(limit.long_wait)
      and result.denominator.value() == turn.wait.full.total()
  }

  var worst = Fraction.whole(0)
  for turn in @turns {
    chance = turn.long_wait_chance(limit)
    if turn.entry.is_slot() and chance.compare(worst) > 0 { worst = chance }
  }

  worst
}

// Returns the highest expected wait of any break, or none if there's no break.
pub fn Forecast.break_late(self) -> Fraction? {
  claim every turn in @turns {
    turn.entry.activity is :slot(_, _) or (result is some(late) and turn.waits_at_most(late))
  }

  claim if result is some(late) {
    any turn in @turns {
      turn.entry.activity is :on_break(_)
        and late.numerator.value() == turn.wait.full.minutes_above(0)
        and late.denominator.value() == turn.wait.full.total()
    }
  }

  var latest: Fraction? = none
  for turn in @turns {
    if turn.entry.is_slot() { continue }
    wait = turn.wait.mean()
    if latest is some(late) and wait.compare(late) <= 0 { continue }
    latest = wait
  }

  latest
}

// Its expected wait is no more than this many minutes.
pub spec fn Turn.waits_at_most(self, minutes: Fraction) -> Bool {
  @wait.full.minutes_above(0) * minutes.denominator.value()
    <= minutes.numerator.value() * @wait.full.total()
}

// Returns the expected minutes that this turn keeps a patient waiting. A no-show doesn't wait.
pub fn Turn.patient_wait(self) -> Fraction {
  match @entry.activity {
    :slot(visit, _) => @wait.mean().mul(visit.show_chance())
    :on_break(_) => Fraction.whole(0)
  }
}

// Returns the expected minutes that all of the patients wait.
pub fn Forecast.total_wait(self) -> Fraction {
  var sum = Fraction.whole(0)
  for turn in @turns { sum = sum.add(turn.patient_wait()) }
  sum
}

// Returns the wait of whatever follows this turn, if it's booked for `time`.
fn Turn.wait_at(self, time: TimeOfDay) -> AbridgedDistribution {
  claim result.full.total() == @backlog.full.total()
  claim every later: Int {
    result.full.weight_up_to(later - time) == if later < time { 0 } else { @finished_by(later) }
  }

  @backlog.minus(@minutes_until(time))
}

fn Turn.minutes_until(self, time: TimeOfDay) -> Size {
  require @entry.time <= time

  time - @entry.time
}
