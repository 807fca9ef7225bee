// The lines that the command should print for a model clinic, with one space between columns. Like
// the model, it shares no code with the program.
import ./model { Booking, Clinic, Odds, one, session_end }
import ./model_retiming { retimed, slots_of, with_breaks }

pub data Printer { clinic: Clinic, is_exact: Bool }

pub fn Printer.report(self) -> List<Text> {
  odds = @clinic.play(@clinic.bookings())
  [@heading(), ""] + @slot_table(odds) + ["", @verdict(odds), ""] + @advice_table(odds)
}

pub fn Printer.waits(self) -> List<Text> {
  var lines: List<Text> = ["Time Visit Wait Chance"]
  for at, turn in @clinic.play(@clinic.bookings()).turns {
    if not turn.is_slot { continue }
    for wait in turn.waits.keys().sorted() {
      lines.push("{@slot_name(at)} {wait} {@chance(turn.waits[wait])}")
    }
  }

  lines
}

pub fn Printer.retimed(self) -> List<Text> {
  (slots, changes) = (slots_of(@clinic), retimed(@clinic))
  kept = changes.filter_map(change => change)
  (was, now) = (@clinic.play(@clinic.bookings()), @clinic.play(with_breaks(@clinic, kept)))
  var chances_was = @slot_chances(was), chances_now = @slot_chances(now), moved = 0
  var lines: List<Text> = [@heading(), "", "Was Visit Now Moved Long wait was Long wait now"]
  for at, slot in slots {
    var line = @place(slot)
    if changes[at] is some(changed) {
      line.add(" {@clinic.clock(changed.time)}")
      if slot.is_fixed { line.add(" fixed") }
      if changed.time > slot.time { line.add(" +{changed.time - slot.time}") }
      if changed.time < slot.time { line.add(" -{slot.time - changed.time}") }
      if changed.time != slot.time { moved += 1 }
      line.add(" {chances_was.remove(0)} {chances_now.remove(0)}")
    } else {
      line.add(" left out {chances_was.remove(0)}")
    }

    lines.push(line)
  }

  lines + [
    "",
    "Slots moved: {moved}. Left out: {slots.size - kept.size}.",
    "",
    "Sheet Slots {@figure_names().join(" ")}",
    "was {slots.size} {@figures(was)}",
    "now {kept.size} {@figures(now)}",
  ]
}

fn Printer.slot_chances(self, odds: Odds) -> List<Text> {
  odds.turns.filter(turn => turn.is_slot).map(turn => @chance(turn.long_wait))
}

fn Printer.heading(self) -> Text {
  unit = if @clinic.long_wait == 1 { "minute" } else { "minutes" }
  "Session {@clinic.clock(0)}-{@clinic.clock(session_end)}. "
    + "A long wait is more than {@clinic.long_wait} {unit}. "
    + "The limit is a chance of {@chance(@clinic.limit * one / 4)}."
}

fn Printer.slot_table(self, odds: Odds) -> List<Text> {
  bookings = @clinic.bookings()
  times = bookings.map(booking => booking.time) + [session_end]
  var lines: List<Text> = ["Time Visit Allowed Takes Wait Long wait Idle Overtime"]
  if times[0] > 0 {
    lines.push("{@clinic.clock(0)} (unbooked) {@minutes(times[0] * one)}")
  }

  for at, turn in odds.turns {
    var line = "{@place(bookings[at])} {times[at + 1] - times[at]}"
    line.add(" {@minutes(turn.takes)} {@minutes(turn.expected_wait())}")
    if turn.is_slot { line.add(" {@chance(turn.long_wait)}") }
    line.add(" {@minutes(turn.idle)} {@minutes(turn.overtime)}")
    if not @clinic.accepts(turn) { line.add(" over limit") }
    lines.push(line)
  }

  lines + ["Total {@minutes(odds.idle)} {@minutes(odds.overtime)}"]
}

fn Printer.verdict(self, odds: Odds) -> Text {
  match odds.turns.count(turn => not @clinic.accepts(turn)) {
    0 => "No slot is over the limit."
    1 => "1 slot is over the limit."
    over => "{over} slots are over the limit."
  }
}

fn Printer.advice_table(self, odds: Odds) -> List<Text> {
  var lines: List<Text> = [
    "One change Best place {@figure_names().join(" ")}",
    "none {@figures(odds)}",
  ]

  for number in 0..@clinic.types.size {
    lines.push(match @clinic.best_extra_time(number) {
      some(time) => {
        figures = @figures(@clinic.play_with_extra(time, number))
        sharing = @clinic.bookings().count(booking => booking.time == time) + 1
        order = if sharing > 1 { " ({sharing} of {sharing})" } else { "" }
        "extra type{number} {@clinic.clock(time)}{order} {figures}"
      }
      none => "extra type{number} no room"
    })
  }

  lines.push(match @clinic.best_gap_position() {
    some(at) => "gap {@slot_name(at)} {@figures(@clinic.play_without(at))}"
    none if @clinic.with_none_fixed().best_gap_position() is not none => "gap only fixed slots"
    none => "gap not needed"
  })

  lines
}

pub fn Printer.figure_names(self) -> List<Text> {
  var names: List<Text> = ["Worst slot", "Total wait", "Idle", "Overtime"]
  if @clinic.bookings().any(booking => not booking.is_slot()) { names.push("Break late") }
  names
}

pub fn Printer.figures(self, odds: Odds) -> Text {
  latest = odds.turns.filter(turn => not turn.is_slot).map(turn => turn.expected_wait()).max()
  "{@chance(odds.worst_chance())} {@minutes(odds.total_wait)} "
    + "{@minutes(odds.idle)} {@minutes(odds.overtime)}"
    + (latest.map(wait => " {@minutes(wait)}") else "")
}

fn Printer.slot_name(self, at: Int) -> Text {
  bookings = @clinic.bookings()
  var first = at, last = at
  while bookings.get(first - 1)?.time == bookings[at].time { first -= 1 }
  while bookings.get(last + 1)?.time == bookings[at].time { last += 1 }
  order = if first < last { " ({at - first + 1} of {last - first + 1})" } else { "" }
  @place(bookings[at]) + order
}

fn Printer.place(self, booking: Booking) -> Text {
  match booking.booked {
    :visit(number) => "{@clinic.clock(booking.time)} type{number}"
    :rest(_) => "{@clinic.clock(booking.time)} (break)"
  }
}

fn Printer.minutes(self, parts: Int) -> Text {
  if @is_exact { return model.exact_text(parts) }
  tenths = (parts * 10 + one / 2) / one
  "{tenths / 10}.{tenths % 10}"
}

fn Printer.chance(self, parts: Int) -> Text {
  if @is_exact { return model.exact_text(parts) }
  if 0 < parts * 2000 < one { return "<0.1%" }
  if 0 < (one - parts) * 2000 <= one { return ">99.9%" }
  "{@minutes(parts * 100)}%"
}
