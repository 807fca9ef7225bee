// Finds the best place for one change to a template.
import ./forecast { Forecast }
import ./fraction { Fraction }
import ./template { Entry, Length, Limit, TimeOfDay, VisitType }

// The entry to add or to leave out, its position in the template, and the forecast after that.
pub data Change { entry: Entry, at: Size, forecast: Forecast }

// Tries an extra booking at every time on the grid. Of those that keep every slot within the limit,
// it returns the one with the least delay, and the earliest if there's a tie.
pub fn best_extra(current: Forecast, visit: VisitType, grid: Length, limit: Limit) -> Change? {
  claim if result is some(extra) { is_safe_extra(extra, current, limit) }
  claim if result is some(extra) { extra.entry.activity == :visit(visit) }

  var best: (Change, Fraction)? = none
  for time in current.session.start..current.session.end by grid {
    if not can_book(current, visit, time) { continue }
    extra = try_extra(current, Entry { time, activity: :visit(copy visit) }, limit) else continue
    cost = delay(extra.forecast)
    if best is some((_, least)) and least.compare(cost) <= 0 { continue }
    best = (extra, cost)
  }

  best?.0
}

// The forecast has the extra booking among all of the current entries, and every slot in it is
// within the limit.
pub spec fn is_safe_extra(extra: Change, current: Forecast, limit: Limit) -> Bool {
  turns = extra.forecast.turns
  extra.at < turns.size == current.turns.size + 1
    and turns[extra.at].entry == extra.entry
    and every i, turn in current.turns {
      turns[if i < extra.at { i } else { i + 1 }].entry == turn.entry
    }
    and every turn in turns { turn.keeps(limit) }
}

// A visit of average length has to fit before the session ends. Otherwise the best place would
// nearly always be the last few minutes, where there's nobody left to delay.
fn can_book(current: Forecast, visit: VisitType, time: TimeOfDay) -> Bool {
  visit.lengths.mean().compare(Fraction.whole(current.session.end - time)) <= 0
    and not current.turns.any(turn => turn.entry.is_break_at(time))
}

// Returns none as soon as a slot is over the limit. A double booking is seen after those that are
// already at its time.
fn try_extra(current: Forecast, entry: Entry, limit: Limit) -> Change? {
  claim if result is some(extra) {
    is_safe_extra(extra, current, limit) and extra.entry == entry
  }

  at = current.turns.find_where(turn => turn.entry.time > entry.time) else current.turns.size
  var forecast = current.first(at)
  forecast.push(entry)
  if not forecast.turns.all(turn => turn.is_within(limit)) { return none }
  for later in at..current.turns.size {
    invariant forecast.turns.size == later + 1 and forecast.turns[at].entry == entry
    invariant every i in 0..later {
      forecast.turns[if i < at { i } else { i + 1 }].entry == current.turns[i].entry
    }

    invariant every turn in forecast.turns { turn.keeps(limit) }

    forecast.push(current.turns[later].entry)
    if not forecast.turns[later + 1].is_within(limit) { return none }
  }

  Change { entry, at, forecast }
}

// Tries leaving each slot unbooked, and returns the one that eases the session most, and the
// earliest if there's a tie. Returns none if no gap would help.
pub fn best_gap(current: Forecast, limit: Limit) -> Change? {
  var best: Change? = none, least = Strain.of(current, limit)
  for at, turn in current.turns {
    if not turn.entry.is_slot() { continue }
    var forecast = current.first(at)
    for later in current.turns[at + 1..] { forecast.push(later.entry) }
    strain = Strain.of(forecast, limit)
    if strain.is_less_than(least) {
      best = Change { entry: turn.entry, at, forecast }
      least = strain
    }
  }

  best
}

// What a gap is meant to ease: first the worst slot's chance of a long wait, and then the delay.
data Strain { worst_chance: Fraction, delay: Fraction }

fn Strain.of(forecast: Forecast, limit: Limit) -> Strain {
  Strain { worst_chance: forecast.worst_chance(limit), delay: delay(forecast) }
}

fn Strain.is_less_than(self, other: Strain) -> Bool {
  order = @worst_chance.compare(other.worst_chance)
  order < 0 or (order == 0 and @delay.compare(other.delay) < 0)
}

// The expected minutes of waiting and of overtime, together.
fn delay(forecast: Forecast) -> Fraction { forecast.total_wait().add(forecast.overtime()) }
