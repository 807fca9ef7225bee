// Re-times a model clinic by searching through its timings, and playing out every day of each.
// Unlike the program, it takes nothing for granted about whether earlier or later is better.
import ./model { Booking, Clinic, session_end }

pub fn slots_of(clinic: Clinic) -> List<Booking> {
  clinic.bookings().filter(each => each.is_slot())
}

// Returns these slots together with the clinic's breaks, in the order that they're taken.
pub fn with_breaks(clinic: Clinic, slots: [Booking]) -> List<Booking> {
  (slots + clinic.bookings().filter(each => not each.is_slot())).sorted_by(each => each.time)
}

// Returns the positions, among the slots, of those that stay.
pub fn kept_slots(clinic: Clinic) -> List<Int> {
  slots = slots_of(clinic)
  var kept = List<Int>()
  for at in 0..slots.size {
    if has_good_timing(clinic, [], (kept + [at]).map(each => slots[each])) { kept.push(at) }
  }

  kept
}

// Tries the times of the slots that are `left`, given those that are `placed` before them.
fn has_good_timing(clinic: Clinic, placed: [Booking], left: [Booking]) -> Bool {
  slot = left.first() else return true
  for time in 0..session_end {
    timing = placed + [Booking { ..slot, time }]
    if not may_have(clinic, slot, time) or not is_good(clinic, timing) { continue }
    if has_good_timing(clinic, timing, left[1..]) { return true }
  }

  false
}

fn may_have(clinic: Clinic, slot: Booking, time: Int) -> Bool {
  time == slot.time or (slot.booked is :visit(number) and clinic.may_try_extra(time, number))
}

fn is_good(clinic: Clinic, slots: [Booking]) -> Bool {
  slots.map(slot => slot.time).is_sorted()
    and clinic.play(with_breaks(clinic, slots)).turns.all(turn => clinic.accepts(turn))
}
