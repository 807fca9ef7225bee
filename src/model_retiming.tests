// Re-times a model clinic by searching through its timings, and playing out every day of each.
// Unlike the program, it takes nothing for granted about whether earlier or later is better.
import ./model { Booking, Clinic, session_end }

type LongWait = Int where 0 <= it <= 3
type Quarters = Int where 0 <= it <= 2
type Grid = Int where 1 <= it <= 3

// Most generated clinics are within their limit. These have five slots and a strict one.
pub data BusyClinic {
  clinic: Clinic,
  slots: [(model.Time, model.TypeNumber); 5],
  long_wait: LongWait,
  limit: Quarters,
  grid: Grid,
}

pub fn BusyClinic.whole(self) -> Clinic {
  Clinic { ..@clinic, slots: copy @slots[..], long_wait: @long_wait, limit: @limit, grid: @grid }
}

pub fn slots_of(clinic: Clinic) -> List<Booking> {
  clinic.bookings().filter(each => each.is_slot())
}

// Returns these slots together with the clinic's breaks, in the order that they're taken.
pub fn with_breaks(clinic: Clinic, slots: [Booking]) -> List<Booking> {
  (slots + clinic.bookings().filter(each => not each.is_slot())).sorted_by(each => each.time)
}

// Returns each slot with its new time, or none if it's left out.
pub fn retimed(clinic: Clinic) -> List<Booking?> {
  slots = slots_of(clinic)
  var kept = List<Int>(), timing = List<Booking>()
  for at in 0..slots.size {
    if best_timing(clinic, [], (kept + [at]).map(each => slots[each])) is some(best) {
      kept.push(at)
      timing = best
    }
  }

  List.filled_by(slots.size, at => kept.find(at).map(index => timing[index]))
}

// Returns the good timing that moves the first of the slots that are `left` least, then the second
// and so on, given those that are `placed` before them. Returns none if there's no good timing.
fn best_timing(clinic: Clinic, placed: [Booking], left: [Booking]) -> List<Booking>? {
  slot = left.first() else return copy placed
  for minutes in 0..session_end {
    var found = List<List<Booking>>()
    for time in Set.of([slot.time - minutes, slot.time + minutes]) {
      timing = placed + [Booking { ..slot, time }]
      if not may_have(clinic, slot, time) or not is_good(clinic, timing) { continue }
      if best_timing(clinic, timing, left[1..]) is some(whole) { found.push(whole) }
    }

    if found.min_by(whole => moves(left, whole[placed.size..])) is some(best) { return best }
  }

  none
}

fn moves(before: [Booking], after: [Booking]) -> List<Int> {
  List.filled_by(before.size, at => (after[at].time - before[at].time).abs())
}

fn may_have(clinic: Clinic, slot: Booking, time: Int) -> Bool {
  if time < 0 or time >= session_end { return false }
  time == slot.time or (slot.booked is :visit(number) and clinic.may_try_extra(time, number))
}

fn is_good(clinic: Clinic, slots: [Booking]) -> Bool {
  slots.map(slot => slot.time).is_sorted()
    and clinic.play(with_breaks(clinic, slots)).turns.all(turn => clinic.accepts(turn))
}
