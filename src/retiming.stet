// Finds new times for a template's slots, so that none is over the limit.
//
// The search rests on two facts, which hold however the day goes:
// - Booking a slot later never lengthens its own wait.
// - Booking a slot earlier never lengthens the wait of a later one. That's so even if it passes a
//   break, since the same work is done and none of it is held back any longer.
// So if some slots have a good timing at all, booking each in turn as early as it can go is one.
import ./advice { can_book }
import ./forecast { Forecast, Turn }
import ./template { Entry, Length, Limit, Template, TimeOfDay }

// A re-timed sheet, which is built up in order of time. Entries are known by their positions in
// `was`.
pub type Retiming {
  pub readonly was: Forecast,
  pub readonly now: Forecast,
  grid: Length,
  limit: Limit,
  origins: List<Size> = [],  // for each turn of `now`, the entry that it is
  next_break: Size = 0,      // the breaks before this position are in `now`
}

pub fn Retiming.of(template: Template) -> Retiming {
  was = Forecast.of(template)
  var sheet = Retiming { was, now: was.first(0), grid: template.grid, limit: template.limit }
  kept = sheet.slots_that_stay()
  for index, slot in kept { sheet = sheet.with_least_move(slot, kept[index + 1..]) }
  sheet.take_breaks_before(was.session.end)
  sheet
}

// How a slot goes on the old sheet, and on the new one unless it's left out.
pub data SlotChange { was: Frozen<Turn>, now: Frozen<Turn>? }

// Lists all of the template's slots, in their order.
pub fn Retiming.slots(self) -> List<SlotChange> {
  var slots = List<SlotChange>()
  for at, was in @was.turns {
    if not was.entry.is_slot() { continue }
    slots.push(SlotChange { was, now: @origins.find(at).map(place => @now.turns[place]) })
  }

  slots
}

// Returns each slot that can be kept along with those that are kept before it.
fn Retiming.slots_that_stay(self) -> List<Size> {
  var sheet = copy self, kept = List<Size>()
  for slot, turn in @was.turns {
    if turn.entry.is_slot() and sheet.with_slot(slot) is some(longer) {
      sheet = longer
      kept.push(slot)
    }
  }

  kept
}

// Returns the sheet with this slot booked next, as near to its own time as leaves room for the
// `later` ones. Its good times run from the earliest without a hole, so there's never a tie.
fn Retiming.with_least_move(self, slot: Size, later: [Size]) -> Retiming {
  own_time = @was.turns[slot].entry.time
  earliest = @with_slot(slot) else panic("the slots that stay have a good timing")
  if earliest.last_time() >= own_time { return earliest }
  if @with_slot(slot, not_before: own_time) is some(unmoved) and unmoved.has_room_for(later) {
    return unmoved
  }

  var times = List<TimeOfDay>()
  for time in earliest.last_time() + 1..own_time {
    if @may_have(slot, time) { times.push(time) }
  }

  // The times before `low` leave room, and those from `high` on don't. Each try works out the rest
  // of the day, and the answer is usually one of the first, so the tries double from there.
  var best = earliest, low = 0, high = times.size
  while low < high {
    probe = min(2 * low, (low + high) / 2)
    if @with_slot(slot, not_before: times[probe]) is some(sheet) and sheet.has_room_for(later) {
      best = sheet
      low = probe + 1
    } else {
      high = probe
    }
  }

  best
}

fn Retiming.has_room_for(self, slots: [Size]) -> Bool {
  var sheet = copy self
  for slot in slots { sheet = sheet.with_slot(slot) else return false }
  true
}

// Returns the sheet with this slot booked next, at the first time that it may have and at which
// it's within the limit. Returns none if there's no such time.
fn Retiming.with_slot(self, slot: Size, not_before: TimeOfDay = 0) -> Retiming? {
  var sheet = copy self
  for time in max(not_before, @last_time())..@was.session.end {
    if not @may_have(slot, time) { continue }
    sheet.take_breaks_before(time)
    if sheet.now.has_room_at(time, @limit) {
      sheet.book(slot, time)
      return sheet
    }
  }

  none
}

// A slot may keep its own time, or go wherever an extra booking of its type could be tried.
fn Retiming.may_have(self, slot: Size, time: TimeOfDay) -> Bool {
  entry = @was.turns[slot].entry
  time == entry.time
    or ((time - @was.session.start) % @grid == 0
      and entry.activity is :visit(visit)
      and can_book(@was, visit, time))
}

fn Retiming.last_time(self) -> TimeOfDay { @now.turns.last()?.entry.time else @was.session.start }

fn Retiming.take_breaks_before(edit self, time: TimeOfDay) {
  while @next_break < @was.turns.size and @was.turns[@next_break].entry.time < time {
    entry = @was.turns[@next_break].entry
    if not entry.is_slot() { @book(@next_break, entry.time) }
    @next_break += 1
  }
}

fn Retiming.book(edit self, at: Size, time: TimeOfDay) {
  @now.push(Entry { ..@was.turns[at].entry, time })
  @origins.push(at)
}
