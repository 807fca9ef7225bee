// An appointment template: one clinician's session, with its slots and breaks.
import ./distribution { Distribution }
import ./fraction { Chance }

pub const minutes_per_day = 24 * 60

pub type TimeOfDay = Int where 0 <= it <= minutes_per_day  // in minutes since midnight
pub type Length = Int where 1 <= it <= minutes_per_day

// The times from `start` up to, but not including, `end`.
pub data Period { start: TimeOfDay, end: TimeOfDay } where start < end

pub data VisitType { name: Text, lengths: Distribution, no_show: Chance }
pub type Activity = visit(VisitType) | on_break(Length)

// A slot or a break.
pub data Entry { time: TimeOfDay, activity: Activity }

// No slot should have more than `chance` of a wait of more than `long_wait` minutes.
pub data Limit { long_wait: TimeOfDay, chance: Chance }

pub data Template {
  session: Period,
  limit: Limit,
  grid: Length,  // the minutes between the times that an extra booking may have
  visit_types: List<VisitType>,
  entries: List<Entry>,  // in the order that the clinician takes them
}
  where every i in 1..entries.size { entries[i - 1].time <= entries[i].time },
    every entry in entries { session.has(entry.time) }

pub fn Period.has(self, time: Int) -> Bool { @start <= time < @end }

pub fn Entry.is_break_at(self, time: TimeOfDay) -> Bool {
  @activity is :on_break(length) and @time <= time < @time + length
}

// Writes a time as in "09:05".
pub fn clock_text(time: TimeOfDay) -> Text { "{(time / 60).zero_pad(2)}:{(time % 60).zero_pad(2)}" }
