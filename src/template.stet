// An appointment template: one clinician's session, with its slots and breaks.
import ./distribution { Distribution }
import ./fraction { Chance, Fraction }

pub const minutes_per_day = 24 * 60

pub type TimeOfDay = Int where 0 <= it <= minutes_per_day  // in minutes since midnight
pub type Length = Int where 1 <= it <= minutes_per_day

// The times from `start` up to, but not including, `end`.
pub data Period { start: TimeOfDay, end: TimeOfDay } where start < end

pub data VisitType { name: Text, lengths: Distribution, no_show: Chance }

// A slot is fixed if the desk has said that it can't be moved or given up.
pub type Activity = slot(visit: VisitType, is_fixed: Bool) | on_break(Length)

// A slot or a break.
pub data Entry { time: TimeOfDay, activity: Activity }
pub type EntryIndex = Size  // a position in a template's entries, counting both slots and breaks

// No slot should have more than `chance` of a wait of more than `long_wait` minutes.
pub data Limit { long_wait: TimeOfDay, chance: Chance }

pub data Template {
  session: Period,
  limit: Limit,
  grid: Length,  // the minutes between the times for an extra booking or a re-timed slot
  visit_types: List<VisitType>,
  entries: List<Entry>,  // in the order that the clinician takes them
}
  where every i in 1..entries.size { entries[i - 1].time <= entries[i].time },
    every entry in entries { session.start <= entry.time < session.end }

pub fn Period.has(self, time: Int) -> Bool { @start <= time < @end }

pub fn VisitType.show_chance(self) -> Fraction {
  Fraction.whole(1).checked_sub(@no_show) else panic("a chance is at most 1")
}

// Returns the minutes of the clinician's time that this slot or break takes.
pub fn Entry.duration(self) -> Distribution {
  claim @has_duration(result)

  match @activity {
    :slot(visit, _) => visit.lengths.or_zero(visit.no_show)
    :on_break(length) => Distribution.certain(length)
  }
}

// A break takes its whole length. A no-show takes no time, and a patient who comes takes one of the
// visit's lengths.
pub spec fn Entry.has_duration(self, duration: Distribution) -> Bool {
  match @activity {
    :on_break(length) => duration.weight_at(length) == duration.total.value()
    :slot(visit, _) => {
      no_shows = visit.no_show.numerator.value()
      shows = visit.no_show.denominator.value() - no_shows
      duration.total.value() == (no_shows + shows) * visit.lengths.total.value()
        and duration.weight_at(0)
          == no_shows * visit.lengths.total.value() + shows * visit.lengths.weight_at(0)
        and every minutes: Int {
          if minutes > 0 {
            duration.weight_at(minutes) == shows * visit.lengths.weight_at(minutes)
          }
        }
    }
  }
}

pub fn Entry.is_slot(self) -> Bool { @activity is :slot(_, _) }

pub fn Entry.is_fixed(self) -> Bool {
  claim result == (@activity is :slot(_, true))

  @activity is :slot(_, is_fixed) and is_fixed
}

pub fn Entry.is_break_at(self, time: TimeOfDay) -> Bool {
  @activity is :on_break(length) and @time <= time < @time + length
}

// It's a break that's planned to be going on at this time. This is apart from `is_break_at`, so
// that a slip in that can't change the claims too.
pub spec fn Entry.blocks(self, time: Int) -> Bool {
  @activity is :on_break(length) and 0 <= time - @time < length
}

// Every break ends within the session, and no slot or other break is booked during one.
pub spec fn breaks_are_clear(entries: [Entry], session: Period) -> Bool {
  every i, entry in entries {
    not entry.blocks(session.end)
      and every j, other in entries { i == j or not entry.blocks(other.time) }
  }
}

// Writes a time as in "09:05".
pub fn clock_text(time: TimeOfDay) -> Text { "{(time / 60).zero_pad(2)}:{(time % 60).zero_pad(2)}" }
