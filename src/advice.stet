// Finds the best place for one change to a template.
import ./forecast { Forecast, same_entries_same_forecast }
import ./fraction { Fraction, at_most_is_transitive }
import ./placement { fits_on_average, is_open_time, may_add }
import ./template { Entry, EntryIndex, Length, Limit, Template, TimeOfDay, VisitType }

// The entry to add or to leave out, its position in the template that has it, and the forecast
// after the change.
pub data Change { entry: Entry, entry_index: EntryIndex, forecast: Forecast }

// Tries an extra booking at each time it may have. Of those that keep every slot within the limit,
// it returns the one that adds the least delay, and the earliest if there's a tie. A delay is the
// expected minutes of waiting and of overtime, together.
pub fn best_extra(current: Forecast, visit: VisitType, grid: Length, limit: Limit) -> Change? {
  claim if result is some(extra) { is_safe_extra(extra, current, limit) }
  claim if result is some(extra) { extra.entry.activity == :slot(visit, is_fixed: false) }
  claim if result is some(extra) { is_open_time(extra.entry.time, current, grid) }
  claim if result is some(extra) {
    fits_on_average(visit, current.session.end - extra.entry.time)
  }

  // The worst chance that's printed beside it is within the limit too.
  claim if result is some(extra) {
    if extra.forecast.worst_chance(limit) returns worst { worst.is_at_most(limit.chance) }
  }

  // Late times are the quickest to try, and the best so far cuts the earlier trials short.
  var best: ExtraTrial? = none
  for time in reverse current.session.start..current.session.end {
    // Only a time that `may_add` allowed is ever the best so far.
    invariant if best is some(trial) {
      is_open_time(trial.extra.entry.time, current, grid)
        and fits_on_average(visit, current.session.end - trial.extra.entry.time)
    }

    if not may_add(current, grid, visit, time) { continue }
    entry = Entry { time, activity: :slot(copy visit, is_fixed: false) }
    if try_extra(current, entry, limit, best) is some(trial) { best = trial }
  }

  best?.extra
}

data ExtraTrial { extra: Change, added_delay: Fraction }

// The forecast is of the same session, with the extra booking among all of the current entries and
// after any that are already at its time. Every slot in it is within the limit.
pub spec fn is_safe_extra(extra: Change, current: Forecast, limit: Limit) -> Bool {
  turns = extra.forecast.turns
  extra.forecast.session == current.session
    and extra.forecast.horizon == current.horizon
    and extra.entry_index < turns.size == current.turns.size + 1
    and turns[extra.entry_index].entry == extra.entry
    and every i, turn in current.turns {
      turns[if i < extra.entry_index { i } else { i + 1 }].entry == turn.entry
    }
    and every i, turn in current.turns {
      (i < extra.entry_index) == (turn.entry.time <= extra.entry.time)
    }
    and every turn in turns { turn.keeps(limit) }
}

// Returns none as soon as a slot is over the limit, or it has added more delay than `best`. A
// double booking is seen after those that are already at its time.
fn try_extra(current: Forecast, entry: Entry, limit: Limit, best: ExtraTrial?) -> ExtraTrial? {
  claim if result is some(trial) {
    is_safe_extra(trial.extra, current, limit) and trial.extra.entry == entry
  }

  entry_index =
    current.turns.find_where(turn => turn.entry.time > entry.time) else current.turns.size
  var forecast = current.first(entry_index)
  forecast.push(entry)
  if not forecast.turns.all(turn => turn.is_within(limit)) { return none }

  var added_delay = forecast.turns[entry_index].patient_wait()
  for current_index in entry_index..current.turns.size {
    invariant forecast.turns.size == current_index + 1
      and forecast.turns[entry_index].entry == entry
    invariant every i in 0..current_index {
      forecast.turns[if i < entry_index { i } else { i + 1 }].entry == current.turns[i].entry
    }

    if loses_to(best, added_delay) { return none }
    before = current.turns[current_index]
    forecast.push(before.entry)
    after = forecast.turns[current_index + 1]
    if not after.is_within(limit) { return none }
    added_delay = added_delay.add(increase(before.patient_wait(), after.patient_wait()))
  }

  added_delay = added_delay.add(increase(current.overtime(), forecast.overtime()))
  if loses_to(best, added_delay) { return none }
  ExtraTrial { extra: Change { entry, entry_index, forecast }, added_delay }
}

fn loses_to(best: ExtraTrial?, added_delay: Fraction) -> Bool {
  best is some(trial) and added_delay.compare(trial.added_delay) > 0
}

fn increase(before: Fraction, after: Fraction) -> Fraction {
  after.checked_sub(before) else panic("an extra booking never makes anything happen sooner")
}

// Tries leaving unbooked each slot that isn't fixed, and returns the one that eases the session
// most, and the earliest if there's a tie. Returns none if no such gap would help.
pub fn best_gap(current: Forecast, limit: Limit) -> Change? {
  claim if result is some(gap) { is_one_slot_less(gap, current) }

  // Nobody is told to give up a fixed slot.
  claim if result is some(gap) { not current.turns[gap.entry_index].entry.is_fixed() }

  // Giving up a slot never leaves the worst one worse off.
  claim if result is some(gap) {
    gap.forecast.worst_chance(limit).is_at_most(current.worst_chance(limit))
  }

  var best: Change? = none, least = Strain.of(current, limit)
  spec worst_now = least.worst_chance
  for entry_index, turn in current.turns {
    // The least strain so far never has a worse slot than the template does.
    invariant least.worst_chance.is_at_most(worst_now)

    if not turn.entry.is_slot() or turn.entry.is_fixed() { continue }
    if try_gap(current, entry_index, limit, least) is some(trial) {
      proof at_most_is_transitive(trial.strain.worst_chance, least.worst_chance, worst_now)
      best = trial.gap
      least = trial.strain
    }
  }

  best
}

// Returns whether some fixed slot would ease the session, if it could be left unbooked.
pub fn fixed_gap_would_help(current: Forecast, limit: Limit) -> Bool {
  strain_now = Strain.of(current, limit)
  any entry_index, turn in current.turns {
    turn.entry.is_fixed() and try_gap(current, entry_index, limit, strain_now) is not none
  }
}

data GapTrial { gap: Change, strain: Strain }

// Returns none unless leaving this slot unbooked gives less strain than `to_beat`.
fn try_gap(current: Forecast, entry_index: EntryIndex, limit: Limit, to_beat: Strain) -> GapTrial? {
  forecast = current.without(entry_index)
  strain = Strain.of(forecast, limit)
  if not strain.is_less_than(to_beat) { return none }
  GapTrial {
    gap: Change { entry: current.turns[entry_index].entry, entry_index, forecast },
    strain,
  }
}

// The entry that's named is a slot, and the forecast is of the same session without just that one.
pub spec fn is_one_slot_less(gap: Change, current: Forecast) -> Bool {
  gap.entry_index < current.turns.size
    and gap.entry == current.turns[gap.entry_index].entry
    and gap.entry.activity is :slot(_, _)
    and gap.forecast.session == current.session
    and gap.forecast.horizon == current.horizon
    and gap.forecast.turns.size == current.turns.size - 1
    and every i, turn in gap.forecast.turns {
      turn.entry == current.turns[if i < gap.entry_index { i } else { i + 1 }].entry
    }
}

// A gap's figures are those that the desk gets if it takes that one slot out of the template.
// `before` and `after` are what `Forecast.of` gives for the template and for the edited one.
pub proof fn gap_matches_edited_template(
  gap: Change,
  template: Template,
  before: Forecast,
  after: Forecast,
) {
  require before.covers(template.entries), is_one_slot_less(gap, before)
  require after.session == before.session, after.horizon == before.horizon
  require after.covers(template.entries.without(gap.entry_index))
  claim gap.forecast == after

  same_entries_same_forecast(gap.forecast, after)
}

// What a gap is meant to ease: first the worst slot's chance of a long wait, and then the delay.
data Strain { worst_chance: Fraction, delay: Fraction }

fn Strain.of(forecast: Forecast, limit: Limit) -> Strain {
  Strain {
    worst_chance: forecast.worst_chance(limit),
    delay: forecast.total_wait().add(forecast.overtime()),
  }
}

fn Strain.is_less_than(self, other: Strain) -> Bool {
  order = @worst_chance.compare(other.worst_chance)
  order < 0 or (order == 0 and @delay.compare(other.delay) < 0)
}
