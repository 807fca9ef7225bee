// Re-times a model clinic by searching through its timings, and playing out every day of each.
// Unlike the program, it takes nothing for granted about whether earlier or later is better.
import ./model { Booking, Clinic, session_end }

type LongWait = Int where 0 <= it <= 3
type Quarters = Int where 0 <= it <= 2
type Grid = Int where 1 <= it <= 3

// Most generated clinics are within their limit. These have five slots and a strict one.
pub data BusyClinic {
  base: Clinic,
  slots: [(model.Time, model.TypeNumber); 5],
  long_wait: LongWait,
  limit: Quarters,
  grid: Grid,
}

pub fn BusyClinic.clinic(self) -> Clinic {
  Clinic { ..@base, slots: copy @slots[..], long_wait: @long_wait, limit: @limit, grid: @grid }
}

// A clinic, busy or not, whose fixed slots don't rule out re-timing.
pub data RetimableClinic { busy: BusyClinic, is_busy: Bool }

pub fn RetimableClinic.clinic(self) -> Clinic {
  without_clashes(if @is_busy { @busy.clinic() } else { @busy.base })
}

pub fn slots_of(clinic: Clinic) -> List<Booking> {
  clinic.bookings().filter(each => each.is_slot())
}

// Returns these slots together with the clinic's breaks, in the order that they're taken.
pub fn with_breaks(clinic: Clinic, slots: [Booking]) -> List<Booking> {
  (slots + clinic.bookings().filter(each => not each.is_slot())).sorted_by(each => each.time)
}

fn fixed_positions(slots: [Booking]) -> List<Int> {
  List.filled_by(slots.size, at => Int(at)).filter(at => slots[at].is_fixed)
}

// Returns the position among the slots of the first fixed one that's over the limit, with only the
// fixed ones booked. If there's one, the clinic can't be re-timed.
pub fn fixed_over_limit(clinic: Clinic) -> Int? {
  slots = slots_of(clinic)
  odds = clinic.play(with_breaks(clinic, slots.filter(slot => slot.is_fixed)))
  over = try odds.turns.filter(turn => turn.is_slot).find_where(turn => not clinic.accepts(turn))
  fixed_positions(slots)[over]
}

// Frees fixed slots, as the desk would after each refusal, until the clinic can be re-timed.
pub fn without_clashes(drawn: Clinic) -> Clinic {
  var clinic = copy drawn
  while fixed_over_limit(clinic) is some(over) {
    time = slots_of(clinic)[over].time
    freed =
      clinic.fixed.filter(at => clinic.slots.get(at)?.0 == time).max() else panic("it's fixed")
    clinic = Clinic { ..clinic, fixed: clinic.fixed.filter(at => at != freed) }
  }

  clinic
}

// Returns each slot with its new time, or none if it's left out.
pub fn retimed(clinic: Clinic) -> List<Booking?> {
  require fixed_over_limit(clinic) is none

  slots = slots_of(clinic)
  var kept = fixed_positions(slots), timing = slots.filter(slot => slot.is_fixed)
  for at, slot in slots {
    if slot.is_fixed { continue }
    tried = (kept + [at]).sorted()
    if best_timing(clinic, [], tried.map(each => slots[each])) is some(best) {
      kept = tried
      timing = best
    }
  }

  List.filled_by(slots.size, at => kept.find(at).map(index => timing[index]))
}

// Returns the good timing that moves the first of the slots that are `left` least, then the second
// and so on, given those that are `placed` before them. Returns none if there's no good timing.
fn best_timing(clinic: Clinic, placed: [Booking], left: [Booking]) -> List<Booking>? {
  slot = left.first() else return copy placed
  for minutes in 0..session_end {
    var found = List<List<Booking>>()
    for time in Set.of([slot.time - minutes, slot.time + minutes]) {
      timing = placed + [Booking { ..slot, time }]
      if not may_have(clinic, slot, time) or not is_good(clinic, timing) { continue }
      if best_timing(clinic, timing, left[1..]) is some(finished) { found.push(finished) }
    }

    if found.min_by(finished => moves(left, finished[placed.size..])) is some(best) { return best }
  }

  none
}

fn moves(before: [Booking], after: [Booking]) -> List<Int> {
  List.filled_by(before.size, at => (after[at].time - before[at].time).abs())
}

fn may_have(clinic: Clinic, slot: Booking, time: Int) -> Bool {
  if time < 0 or time >= session_end { return false }
  if time == slot.time { return true }
  if slot.is_fixed { return false }
  :visit(number) = slot.booked else return false
  is_fixed_time = clinic.bookings().any(other => other.is_fixed and other.time == time)
  clinic.may_try_extra(time, number) or (is_fixed_time and clinic.fits_on_average(time, number))
}

fn is_good(clinic: Clinic, slots: [Booking]) -> Bool {
  slots.map(slot => slot.time).is_sorted()
    and clinic.play(with_breaks(clinic, slots)).turns.all(turn => clinic.accepts(turn))
}
