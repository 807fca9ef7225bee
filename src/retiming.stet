// Finds new times for a template's slots, so that none is over the limit.
//
// The search rests on two facts, which hold however the day goes:
// - Booking a slot later never lengthens its own wait.
// - Booking a slot earlier never lengthens the wait of a later one. That's so even if it passes a
//   break, since the same work is done and none of it is held back any longer.
// So if some slots have a good timing at all, booking each in turn as early as it can go is one. A
// fixed slot is no exception: it just has only one time that it can go.
import ./forecast { Forecast, Turn }
import ./placement { is_allowed, may_move }
import ./template { Entry, Length, Limit, Template, TimeOfDay, breaks_are_clear }

// A re-timed sheet, which is built up in order of time. Entries are known by their positions in
// `was`.
pub type Retiming {
  pub readonly was: Forecast,
  pub readonly now: Forecast,
  grid: Length,
  limit: Limit,
  origins: List<Size> = [],  // for each turn of `now`, the entry that it is
  next_break: Size = 0,      // the breaks before this position are in `now`
}
  // The template's own times are within the session.
  claim every turn in @was.turns { @was.session.start <= turn.entry.time < @was.session.end }

  // No slot is over the limit.
  claim every turn in @now.turns { turn.keeps(@limit) }

  // Each turn is one of the template's, at a time that it may have.
  claim @now.session == @was.session and @origins.size == @now.turns.size
  claim every place, at in @origins {
    at < @was.turns.size
      and @now.turns[place].entry.activity == @was.turns[at].entry.activity
      and is_allowed(@was, @grid, at, @now.turns[place].entry.time)
  }

  // The slots are in their old order, as are the breaks, and so none of them is there twice.
  claim every later, at in @origins {
    every earlier in @origins[..later] {
      if is_slot(@was, earlier) == is_slot(@was, at) { earlier < at }
    }
  }

  // No break has been skipped.
  claim every at in @origins { is_slot(@was, at) or at < @next_break }
  claim every at in 0..@next_break { is_slot(@was, at) or @origins.has(at) }

spec fn is_slot(sheet: Forecast, at: Int) -> Bool {
  0 <= at < sheet.turns.size and sheet.turns[at].entry.activity is :slot(_, _)
}

spec fn is_fixed_slot(sheet: Forecast, at: Int) -> Bool {
  0 <= at < sheet.turns.size and sheet.turns[at].entry.activity is :slot(_, true)
}

// Both are of the same template.
spec fn Retiming.is_like(self, other: Retiming) -> Bool {
  identical(@was, other.was) and @grid == other.grid and identical(@limit, other.limit)
}

// Every slot that has been booked came before this position.
spec fn Retiming.stops_before(self, slot: Int) -> Bool {
  every at in @origins { not is_slot(@was, at) or at < slot }
}

// It has every entry that `other` has.
spec fn Retiming.extends(self, other: Retiming) -> Bool {
  every at in other.origins { @origins.has(at) }
}

// These are slots that are still to come, in their order.
spec fn Retiming.is_followed_by(self, slots: [Size]) -> Bool {
  every index, slot in slots {
    is_slot(@was, slot)
      and @stops_before(slot)
      and every earlier in slots[..index] { earlier < slot }
  }
}

// A fixed slot that's over the limit even with only the fixed slots booked, so that no sheet has
// them all and is within the limit. `entry_index` is its position in the template's entries.
pub data FixedOverLimit { entry_index: Size, time: TimeOfDay }

// Decides which slots stay, and then moves each in turn as little as it can.
pub fn Retiming.of(template: Template) -> Retiming {
  claim if succeeds {
    result.was.session == template.session and result.was.covers(template.entries)
  }

  claim if succeeds {
    result.grid == template.grid and result.limit == template.limit
  }

  // Only slots are left out.
  claim if succeeds {
    every at, entry in template.entries { entry.activity is :slot(_, _) or result.origins.has(at) }
  }

  // Every fixed slot is there, at its own time.
  claim if succeeds {
    every at, entry in template.entries {
      if entry.is_fixed() { result.origins.has(at) }
    }
  }

  claim if succeeds {
    every place, at in result.origins {
      if template.entries[at].is_fixed() {
        result.now.turns[place].entry.time == template.entries[at].time
      }
    }
  }

  // A template with no fixed slot is never refused.
  claim if every entry in template.entries { not entry.is_fixed() } { succeeds }

  // No patient is booked outside the session, during a break or at too great a risk of a long wait.
  claim if succeeds {
    every turn in result.now.turns {
      template.session.start <= turn.entry.time < template.session.end
        and turn.keeps(template.limit)
    }
  }

  claim if succeeds and breaks_are_clear(template.entries, template.session) {
    every turn in result.now.turns {
      turn.entry.activity is :on_break(_)
        or every entry in template.entries { not entry.blocks(turn.entry.time) }
    }
  }

  // A sheet that's already within the limit comes back unchanged.
  claim if every turn in Forecast.of(template).turns { turn.keeps(template.limit) } {
    succeeds and result.now == result.was and every place, at in result.origins { at == place }
  }

  was = Forecast.of(template)
  var sheet = Retiming { was, now: was.first(0), grid: template.grid, limit: template.limit }
  if was.turns.all(turn => turn.is_within(template.limit)) {
    count = was.turns.size
    return Retiming {
      ..sheet,
      now: was,
      origins: List.filled_by(count, at => at),
      next_break: count,
    }
  }

  if sheet.first_without_room(sheet.fixed_slots_from(0)) is some(slot) {
    fail FixedOverLimit { entry_index: slot, time: was.turns[slot].entry.time }
  }

  spec blank = sheet
  kept = sheet.slots_that_stay()
  for index, slot in kept {
    invariant sheet.is_like(blank) and sheet.is_followed_by(kept[index..])
    invariant every booked in kept[..index] { sheet.origins.has(booked) }

    sheet = sheet.with_least_move(slot, kept[index + 1..])
  }

  sheet.take_breaks_before(was.session.end)
  sheet
}

// How a slot goes on the old sheet, and on the new one unless it's left out.
pub data SlotChange { entry_index: Size, was: Frozen<Turn>, now: Frozen<Turn>? }

// Lists all of the template's slots, in their order.
pub fn Retiming.slots(self) -> List<SlotChange> {
  var slots = List<SlotChange>()
  for at, was in @was.turns {
    if not was.entry.is_slot() { continue }
    now = @origins.find(at).map(place => @now.turns[place])
    slots.push(SlotChange { entry_index: at, was, now })
  }

  slots
}

// Returns the fixed slots, which must all have room, and each other slot that can be kept along
// with them and those that are kept before it.
fn Retiming.slots_that_stay(self) -> List<Size> {
  proved require @origins.is_empty()
  claim @is_followed_by(result)
  claim every at in 0..@was.turns.size {
    if is_fixed_slot(@was, at) { result.has(at) }
  }

  var sheet = copy self, kept = List<Size>()
  for slot, turn in @was.turns {
    invariant sheet.is_like(self) and sheet.stops_before(slot)
    invariant @is_followed_by(kept) and every earlier in kept { earlier < slot }
    invariant every at in 0..slot {
      if is_fixed_slot(@was, at) { kept.has(at) }
    }

    if not turn.entry.is_slot() { continue }
    if turn.entry.is_fixed() {
      sheet = sheet.with_slot(slot) else panic("room has been left for every fixed slot")
      kept.push(slot)
    } else if sheet.with_slot(slot) is some(longer)
        and longer.has_room_for(@fixed_slots_from(slot + 1)) {
      sheet = longer
      kept.push(slot)
    }
  }

  kept
}

fn Retiming.fixed_slots_from(self, first: Size) -> List<Size> {
  claim every index, slot in result {
    first <= slot
      and is_fixed_slot(@was, slot)
      and every earlier in result[..index] { earlier < slot }
  }

  var slots = List<Size>()
  for slot in first..@was.turns.size {
    if @was.turns[slot].entry.is_fixed() { slots.push(slot) }
  }

  slots
}

// Returns the sheet with this slot booked next, as near to its own time as leaves room for the
// `later` ones. Its good times run from the earliest without a hole, so there's never a tie.
fn Retiming.with_least_move(self, slot: Size, later: [Size]) -> Retiming {
  proved require is_slot(@was, slot) and @stops_before(slot) and @is_followed_by(later)
  proved require every next in later { slot < next }
  claim result.is_like(self) and result.stops_before(slot + 1)
  claim result.extends(self) and result.origins.has(slot)

  own_time = @was.turns[slot].entry.time
  earliest = @with_slot(slot) else panic("the slots that stay have a good timing")
  if earliest.last_time() >= own_time { return earliest }
  if @with_slot(slot, not_before: own_time) is some(unmoved) and unmoved.has_room_for(later) {
    return unmoved
  }

  var times = List<TimeOfDay>()
  for time in earliest.last_time() + 1..own_time {
    if may_move(@was, @grid, slot, time) { times.push(time) }
  }

  // The times before `low` leave room, and those from `high` on don't. Each try works out the rest
  // of the day, and the answer is usually one of the first, so the tries double from there.
  var best = earliest, low = 0, high = times.size
  while low < high {
    probe = min(2 * low, (low + high) / 2)
    if @with_slot(slot, not_before: times[probe]) is some(sheet) and sheet.has_room_for(later) {
      best = sheet
      low = probe + 1
    } else {
      high = probe
    }
  }

  best
}

fn Retiming.has_room_for(self, slots: [Size]) -> Bool {
  proved require @is_followed_by(slots)

  @first_without_room(slots) is none
}

// Books these slots in turn, each as early as it can go, and returns the first that has no room.
fn Retiming.first_without_room(self, slots: [Size]) -> Size? {
  proved require @is_followed_by(slots)
  claim if result is some(slot) { slots.has(slot) }

  var sheet = copy self
  for slot in slots { sheet = sheet.with_slot(slot) else return slot }

  none
}

// Returns the sheet with this slot booked next, at the first time that it may have and at which
// it's within the limit. Returns none if there's no such time.
fn Retiming.with_slot(self, slot: Size, not_before: TimeOfDay = 0) -> Retiming? {
  proved require is_slot(@was, slot) and @stops_before(slot)
  claim if result is some(longer) { longer.is_like(self) and longer.stops_before(slot + 1) }
  claim if result is some(longer) { longer.extends(self) and longer.origins.has(slot) }

  var sheet = copy self
  for time in max(not_before, @last_time())..@was.session.end {
    invariant sheet.is_like(self) and sheet.stops_before(slot) and sheet.extends(self)

    if not may_move(@was, @grid, slot, time) { continue }
    sheet.take_breaks_before(time)
    if sheet.now.has_room_at(time, @limit) {
      sheet.book(slot, time)
      return sheet
    }
  }

  none
}

fn Retiming.last_time(self) -> TimeOfDay { @now.turns.last()?.entry.time else @was.session.start }

fn Retiming.take_breaks_before(edit self, time: TimeOfDay) {
  claim @is_like(old self) and @extends(old self)
  claim every at in @origins { not is_slot(@was, at) or (old @origins).has(at) }
  claim every at, turn in @was.turns {
    if turn.entry.time < time { at < @next_break }
  }

  while @next_break < @was.turns.size and @was.turns[@next_break].entry.time < time {
    entry = @was.turns[@next_break].entry
    if not entry.is_slot() {
      @now.push(entry)
      @origins.push(@next_break)
    }

    @next_break += 1
  }
}

fn Retiming.book(edit self, slot: Size, time: TimeOfDay) {
  proved require is_slot(@was, slot) and @stops_before(slot)
  proved require is_allowed(@was, @grid, slot, time) and @now.has_room(time, @limit)
  claim @is_like(old self) and @stops_before(slot + 1)
  claim @extends(old self) and @origins.has(slot)

  @now.push(Entry { ..@was.turns[slot].entry, time })
  @origins.push(slot)
}
