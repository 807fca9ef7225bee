// The times at which a slot may be booked, as an extra one or when it's re-timed. Whether it would
// be within the limit there is for the callers to find out.
import ./forecast { Forecast }
import ./fraction { Fraction }
import ./template { EntryIndex, Length, TimeOfDay, VisitType }

// An extra booking goes on the grid, which counts from the session's start.
pub fn may_add(sheet: Forecast, grid: Length, visit: VisitType, time: TimeOfDay) -> Bool {
  claim if result and sheet.session.start <= time < sheet.session.end {
    is_open_time(time, sheet, grid) and fits_on_average(visit, sheet.session.end - time)
  }

  is_on_grid(sheet, grid, time) and can_hold(sheet, visit, time)
}

// A slot may keep its own time. Unless it's fixed, it may also go wherever an extra booking of its
// type may, with each fixed slot's time counting as one on the grid.
pub fn may_move(sheet: Forecast, grid: Length, entry_index: EntryIndex, time: TimeOfDay) -> Bool {
  claim if result and sheet.session.start <= time < sheet.session.end {
    is_allowed(sheet, grid, entry_index, time)
  }

  entry = sheet.turns[entry_index].entry
  if time == entry.time { return true }
  entry.activity is :slot(visit, is_fixed)
    and not is_fixed
    and (is_on_grid(sheet, grid, time) or has_fixed_slot_at(sheet, time))
    and can_hold(sheet, visit, time)
}

fn is_on_grid(sheet: Forecast, grid: Length, time: TimeOfDay) -> Bool {
  (time - sheet.session.start) % grid == 0
}

fn has_fixed_slot_at(sheet: Forecast, time: TimeOfDay) -> Bool {
  sheet.turns.any(turn => turn.entry.time == time and turn.entry.is_fixed())
}

// The time is outside every break, and a visit of average length fits before the session ends.
// Otherwise the best place would nearly always be the last few minutes, with nobody left to delay.
fn can_hold(sheet: Forecast, visit: VisitType, time: TimeOfDay) -> Bool {
  claim if result { fits_on_average(visit, sheet.session.end - time) }
  claim if result {
    every turn in sheet.turns { not turn.entry.blocks(time) }
  }

  visit.lengths.mean().compare(Fraction.whole(sheet.session.end - time)) <= 0
    and not sheet.turns.any(turn => turn.entry.is_break_at(time))
}

// The rest of this file is for claims. It calls none of the code above, so that a slip there can't
// change the claims too.

// The time is within the session, on the grid that counts from its start, and outside every break.
pub spec fn is_open_time(time: Int, current: Forecast, grid: Length) -> Bool {
  current.session.start <= time < current.session.end
    and (time - current.session.start) % grid == 0
    and every turn in current.turns { not turn.entry.blocks(time) }
}

// A visit of this type's average length takes no more than this many minutes.
pub spec fn fits_on_average(visit: VisitType, minutes: Int) -> Bool {
  visit.lengths.expected_minutes() <= minutes * visit.lengths.total.value()
}

spec fn is_fixed_time(sheet: Forecast, time: Int) -> Bool {
  any turn in sheet.turns {
    turn.entry.activity is :slot(_, true) and turn.entry.time == time
  }
}

// It's the entry's own time. Or the entry is a slot that isn't fixed, the time is an open one or a
// fixed slot's, and a visit of its average length fits there.
pub spec fn is_allowed(sheet: Forecast, grid: Length, entry_index: Int, time: Int) -> Bool {
  turn = sheet.turns.get(entry_index) else return false
  time == turn.entry.time
    or (turn.entry.activity is :slot(visit, is_fixed)
      and not is_fixed
      and (is_open_time(time, sheet, grid) or is_fixed_time(sheet, time))
      and fits_on_average(visit, sheet.session.end - time))
}
