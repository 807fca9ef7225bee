// Finds new times for a template's slots, so that none is over the limit.
//
// The search rests on two facts, which hold however the day goes:
// - Booking a slot later never lengthens its own wait.
// - Booking a slot earlier never lengthens the wait of a later one. That's so even if it passes a
//   break, since the same work is done and none of it is held back any longer.
// So if some slots have a good timing at all, booking each in turn as early as it can go is one. A
// fixed slot is no exception: it just has only one time that it can go.
import ./forecast { Forecast, Turn }
import ./placement { is_allowed, may_move }
import ./template { Entry, EntryIndex, Length, Limit, Template, TimeOfDay, breaks_are_clear }

// A re-timed sheet, which is built up in order of time. An `entry_index` is a position in the
// template's entries, and so in `was.turns`. A `now_index` is one in `now.turns` and `origins`.
pub type Retiming {
  pub readonly was: Forecast,
  pub readonly now: Forecast,
  grid: Length,
  limit: Limit,
  origins: List<EntryIndex> = [],  // for each turn of `now`, the entry that it is
  next_break: EntryIndex = 0,      // the breaks before this position are in `now`
}
  // The template's own times are within the session.
  claim every turn in @was.turns { @was.session.start <= turn.entry.time < @was.session.end }

  // No slot is over the limit.
  claim every turn in @now.turns { turn.keeps(@limit) }

  // Each turn is one of the template's, at a time that it may have.
  claim @now.session == @was.session and @origins.size == @now.turns.size
  claim every now_index, entry_index in @origins {
    entry_index < @was.turns.size
      and @now.turns[now_index].entry.activity == @was.turns[entry_index].entry.activity
      and is_allowed(@was, @grid, entry_index, @now.turns[now_index].entry.time)
  }

  // The slots are in their old order, as are the breaks, and so none of them is there twice.
  claim every now_index, entry_index in @origins {
    every earlier in @origins[..now_index] {
      if is_slot(@was, earlier) == is_slot(@was, entry_index) { earlier < entry_index }
    }
  }

  // No break has been skipped.
  claim every entry_index in @origins { is_slot(@was, entry_index) or entry_index < @next_break }
  claim every entry_index in 0..@next_break {
    is_slot(@was, entry_index) or @origins.has(entry_index)
  }

spec fn is_slot(sheet: Forecast, entry_index: Int) -> Bool {
  0 <= entry_index < sheet.turns.size and sheet.turns[entry_index].entry.activity is :slot(_, _)
}

spec fn is_fixed_slot(sheet: Forecast, entry_index: Int) -> Bool {
  0 <= entry_index < sheet.turns.size and sheet.turns[entry_index].entry.activity is :slot(_, true)
}

// Both are of the same template.
spec fn Retiming.is_like(self, other: Retiming) -> Bool {
  identical(@was, other.was) and @grid == other.grid and identical(@limit, other.limit)
}

// Every slot that has been booked came before this position.
spec fn Retiming.stops_before(self, entry_index: Int) -> Bool {
  every origin in @origins { not is_slot(@was, origin) or origin < entry_index }
}

// It has every entry that `other` has.
spec fn Retiming.extends(self, other: Retiming) -> Bool {
  every entry_index in other.origins { @origins.has(entry_index) }
}

// These are slots that are still to come, in their order.
spec fn Retiming.is_followed_by(self, slots: [EntryIndex]) -> Bool {
  every slots_index, entry_index in slots {
    is_slot(@was, entry_index)
      and @stops_before(entry_index)
      and every earlier in slots[..slots_index] { earlier < entry_index }
  }
}

// A fixed slot that's over the limit even with only the fixed slots booked, so that no sheet has
// them all and is within the limit. `entry_index` is its position in the template's entries.
pub data FixedOverLimit { entry_index: EntryIndex, time: TimeOfDay }

// Decides which slots stay, and then moves each in turn as little as it can.
pub fn Retiming.of(template: Template) -> Retiming {
  claim if succeeds {
    result.was.session == template.session and result.was.covers(template.entries)
  }

  claim if succeeds {
    result.grid == template.grid and result.limit == template.limit
  }

  // Only slots are left out.
  claim if succeeds {
    every entry_index, entry in template.entries {
      entry.activity is :slot(_, _) or result.origins.has(entry_index)
    }
  }

  // Every fixed slot is there, at its own time.
  claim if succeeds {
    every entry_index, entry in template.entries {
      if entry.is_fixed() { result.origins.has(entry_index) }
    }
  }

  claim if succeeds {
    every now_index, entry_index in result.origins {
      if template.entries[entry_index].is_fixed() {
        result.now.turns[now_index].entry.time == template.entries[entry_index].time
      }
    }
  }

  // A template with no fixed slot is never refused.
  claim if every entry in template.entries { not entry.is_fixed() } { succeeds }

  // No patient is booked outside the session, during a break or at too great a risk of a long wait.
  claim if succeeds {
    every turn in result.now.turns {
      template.session.start <= turn.entry.time < template.session.end
        and turn.keeps(template.limit)
    }
  }

  claim if succeeds and breaks_are_clear(template.entries, template.session) {
    every turn in result.now.turns {
      turn.entry.activity is :on_break(_)
        or every entry in template.entries { not entry.blocks(turn.entry.time) }
    }
  }

  // A sheet that's already within the limit comes back unchanged.
  claim if every turn in Forecast.of(template).turns { turn.keeps(template.limit) } {
    succeeds
      and result.now == result.was
      and every now_index, entry_index in result.origins { entry_index == now_index }
  }

  was = Forecast.of(template)
  var sheet = Retiming { was, now: was.first(0), grid: template.grid, limit: template.limit }
  if was.turns.all(turn => turn.is_within(template.limit)) {
    count = was.turns.size
    return Retiming {
      ..sheet,
      now: was,
      origins: List.filled_by(count, entry_index => entry_index),
      next_break: count,
    }
  }

  if sheet.first_without_room(sheet.fixed_slots_from(0)) is some(entry_index) {
    fail FixedOverLimit { entry_index, time: was.turns[entry_index].entry.time }
  }

  spec blank = sheet
  kept = sheet.slots_that_stay()
  for kept_index, entry_index in kept {
    invariant sheet.is_like(blank) and sheet.is_followed_by(kept[kept_index..])
    invariant every booked in kept[..kept_index] { sheet.origins.has(booked) }

    sheet = sheet.with_least_move(entry_index, kept[kept_index + 1..])
  }

  sheet.take_breaks_before(was.session.end)
  sheet
}

// How a slot goes on the old sheet, and on the new one unless it's left out.
pub data SlotChange { entry_index: EntryIndex, was: Frozen<Turn>, now: Frozen<Turn>? }

// Lists all of the template's slots, in their order.
pub fn Retiming.slots(self) -> List<SlotChange> {
  var slots = List<SlotChange>()
  for entry_index, was in @was.turns {
    if not was.entry.is_slot() { continue }
    now = @origins.find(entry_index).map(now_index => @now.turns[now_index])
    slots.push(SlotChange { entry_index, was, now })
  }

  slots
}

// Returns the fixed slots, which must all have room, and each other slot that can be kept along
// with them and those that are kept before it.
fn Retiming.slots_that_stay(self) -> List<EntryIndex> {
  proved require @origins.is_empty()
  claim @is_followed_by(result)
  claim every entry_index in 0..@was.turns.size {
    if is_fixed_slot(@was, entry_index) { result.has(entry_index) }
  }

  var sheet = copy self, kept = List<EntryIndex>()
  for entry_index, turn in @was.turns {
    invariant sheet.is_like(self) and sheet.stops_before(entry_index)
    invariant @is_followed_by(kept) and every earlier in kept { earlier < entry_index }
    invariant every earlier in 0..entry_index {
      if is_fixed_slot(@was, earlier) { kept.has(earlier) }
    }

    if not turn.entry.is_slot() { continue }
    if turn.entry.is_fixed() {
      sheet = sheet.with_slot(entry_index) else panic("room has been left for every fixed slot")
      kept.push(entry_index)
    } else if sheet.with_slot(entry_index) is some(longer)
        and longer.has_room_for(@fixed_slots_from(entry_index + 1)) {
      sheet = longer
      kept.push(entry_index)
    }
  }

  kept
}

fn Retiming.fixed_slots_from(self, first: EntryIndex) -> List<EntryIndex> {
  claim every result_index, entry_index in result {
    first <= entry_index
      and is_fixed_slot(@was, entry_index)
      and every earlier in result[..result_index] { earlier < entry_index }
  }

  var slots = List<EntryIndex>()
  for entry_index in first..@was.turns.size {
    if @was.turns[entry_index].entry.is_fixed() { slots.push(entry_index) }
  }

  slots
}

// Returns the sheet with this slot booked next, as near to its own time as leaves room for the
// `later` ones. Its good times run from the earliest without a hole, so there's never a tie.
fn Retiming.with_least_move(self, entry_index: EntryIndex, later: [EntryIndex]) -> Retiming {
  proved require is_slot(@was, entry_index)
    and @stops_before(entry_index)
    and @is_followed_by(later)
  proved require every next in later { entry_index < next }
  claim result.is_like(self) and result.stops_before(entry_index + 1)
  claim result.extends(self) and result.origins.has(entry_index)

  own_time = @was.turns[entry_index].entry.time
  earliest = @with_slot(entry_index) else panic("the slots that stay have a good timing")
  if earliest.last_time() >= own_time { return earliest }
  if @with_slot(entry_index, not_before: own_time) is some(unmoved)
      and unmoved.has_room_for(later) {
    return unmoved
  }

  var times = List<TimeOfDay>()
  for time in earliest.last_time() + 1..own_time {
    if may_move(@was, @grid, entry_index, time) { times.push(time) }
  }

  // The times before `low` leave room, and those from `high` on don't. Each try works out the rest
  // of the day, and the answer is usually one of the first, so the tries double from there.
  var best = earliest, low = 0, high = times.size
  while low < high {
    probe = min(2 * low, (low + high) / 2)
    if @with_slot(entry_index, not_before: times[probe]) is some(sheet)
        and sheet.has_room_for(later) {
      best = sheet
      low = probe + 1
    } else {
      high = probe
    }
  }

  best
}

fn Retiming.has_room_for(self, slots: [EntryIndex]) -> Bool {
  proved require @is_followed_by(slots)

  @first_without_room(slots) is none
}

// Books these slots in turn, each as early as it can go, and returns the first that has no room.
fn Retiming.first_without_room(self, slots: [EntryIndex]) -> EntryIndex? {
  proved require @is_followed_by(slots)
  claim if result is some(entry_index) { slots.has(entry_index) }

  var sheet = copy self
  for entry_index in slots { sheet = sheet.with_slot(entry_index) else return entry_index }

  none
}

// Returns the sheet with this slot booked next, at the first time that it may have and at which
// it's within the limit. Returns none if there's no such time.
fn Retiming.with_slot(self, entry_index: EntryIndex, not_before: TimeOfDay = 0) -> Retiming? {
  proved require is_slot(@was, entry_index) and @stops_before(entry_index)
  claim if result is some(longer) {
    longer.is_like(self) and longer.stops_before(entry_index + 1)
  }

  claim if result is some(longer) { longer.extends(self) and longer.origins.has(entry_index) }

  var sheet = copy self
  for time in max(not_before, @last_time())..@was.session.end {
    invariant sheet.is_like(self) and sheet.stops_before(entry_index) and sheet.extends(self)

    if not may_move(@was, @grid, entry_index, time) { continue }
    sheet.take_breaks_before(time)
    if sheet.now.has_room_at(time, @limit) {
      sheet.book(entry_index, time)
      return sheet
    }
  }

  none
}

fn Retiming.last_time(self) -> TimeOfDay { @now.turns.last()?.entry.time else @was.session.start }

fn Retiming.take_breaks_before(edit self, time: TimeOfDay) {
  claim @is_like(old self) and @extends(old self)
  claim every entry_index in @origins {
    not is_slot(@was, entry_index) or (old @origins).has(entry_index)
  }

  claim every entry_index, turn in @was.turns {
    if turn.entry.time < time { entry_index < @next_break }
  }

  while @next_break < @was.turns.size and @was.turns[@next_break].entry.time < time {
    entry = @was.turns[@next_break].entry
    if not entry.is_slot() {
      @now.push(entry)
      @origins.push(@next_break)
    }

    @next_break += 1
  }
}

fn Retiming.book(edit self, entry_index: EntryIndex, time: TimeOfDay) {
  proved require is_slot(@was, entry_index) and @stops_before(entry_index)
  proved require is_allowed(@was, @grid, entry_index, time) and @now.has_room(time, @limit)
  claim @is_like(old self) and @stops_before(entry_index + 1)
  claim @extends(old self) and @origins.has(entry_index)

  @now.push(Entry { ..@was.turns[entry_index].entry, time })
  @origins.push(entry_index)
}
