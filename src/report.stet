// Writes a forecast for people to read.
import unicode { Align }
import ./advice
import ./forecast { Forecast }
import ./fraction { Fraction }
import ./notation { Notation }
import ./retiming { Retiming }
import ./summary { Summary }
import ./template { Entry, EntryIndex, Limit, Template, clock_text }

pub fn write(template: Template, notation: Notation) -> Text {
  forecast = Forecast.of(template)
  sections = [
    heading(template, notation),
    slot_table(forecast, template.limit, notation),
    verdict(forecast, template.limit),
    advice_table(forecast, template, notation),
  ]

  sections.join("\n")
}

// Lists every wait that each slot can have, with its chance.
pub fn write_waits(template: Template, notation: Notation) -> Text {
  forecast = Forecast.in_full(template)
  var rows: List<List<Text>> = [["Time", "Visit", "Wait", "Chance"]]
  for entry_index, turn in forecast.turns {
    if not turn.entry.is_slot() { continue }
    name = label(turn.entry) + order_text(forecast, entry_index)
    for wait in turn.wait.outcomes() {
      rows.push([clock_text(turn.entry.time), name, "{wait.minutes}", notation.chance(wait.chance)])
    }
  }

  unicode.format_table(rows, [:left, :left, :right, :right])
}

// Sets each slot's new time beside its old one, and compares the two sheets.
pub fn write_retimed(template: Template, retiming: Retiming, notation: Notation) -> Text {
  sections = [
    heading(template, notation),
    moves(retiming, template.limit, notation),
    comparison(retiming, template, notation),
  ]

  sections.join("\n")
}

fn heading(template: Template, notation: Notation) -> Text {
  "Session {clock_text(template.session.start)}-{clock_text(template.session.end)}. "
    + "A long wait is more than {template.limit.long_wait.with_noun("minute", "minutes")}. "
    + "The limit is a chance of {notation.chance(template.limit.chance)}.\n"
}

fn slot_table(forecast: Forecast, limit: Limit, notation: Notation) -> Text {
  var rows: List<List<Text>> = [
    ["Time", "Visit", "Allowed", "Takes", "Wait", "Long wait", "Idle", "Overtime"],
  ]
  if forecast.opening_idle() > 0 {
    idle = notation.minutes(Fraction.whole(forecast.opening_idle()))
    rows.push([clock_text(forecast.session.start), "(unbooked)", "", "", "", "", idle])
  }

  for entry_index, turn in forecast.turns {
    var row: List<Text> = [
      clock_text(turn.entry.time),
      label(turn.entry),
      "{forecast.minutes_allowed(entry_index)}",
      notation.minutes(turn.duration.mean()),
      notation.minutes(turn.wait.mean()),
      if turn.entry.is_slot() { notation.chance(turn.long_wait_chance(limit)) } else { "" },
      notation.minutes(forecast.idle_after(entry_index)),
      notation.minutes(forecast.overtime_in(entry_index)),
    ]
    if not turn.is_within(limit) { row.push("over limit") }
    rows.push(row)
  }

  rows.push([
    "Total",
    "",
    "",
    "",
    "",
    "",
    notation.minutes(forecast.idle()),
    notation.minutes(forecast.overtime()),
  ])
  unicode.format_table(rows, [:left, :left, :right, :right, :right, :right, :right, :right])
}

fn verdict(forecast: Forecast, limit: Limit) -> Text {
  match forecast.turns.count(turn => not turn.is_within(limit)) {
    0 => "No slot is over the limit.\n"
    over => "{over.with_noun("slot is", "slots are")} over the limit.\n"
  }
}

// Each row is the whole session after that change alone.
fn advice_table(forecast: Forecast, template: Template, notation: Notation) -> Text {
  var summary = Summary(template, notation)
  summary.add_sheet("none", "", forecast)
  for visit in template.visit_types {
    name = "extra {visit.name}"
    if advice.best_extra(forecast, visit, template.grid, template.limit) is some(extra) {
      place = clock_text(extra.entry.time) + order_text(extra.forecast, extra.entry_index)
      summary.add_sheet(name, place, extra.forecast)
    } else {
      summary.add_note(name, "no room")
    }
  }

  if advice.best_gap(forecast, template.limit) is some(gap) {
    slot_name = label(gap.entry) + order_text(forecast, gap.entry_index)
    summary.add_sheet("gap", "{clock_text(gap.entry.time)} {slot_name}", gap.forecast)
  } else if advice.fixed_gap_would_help(forecast, template.limit) {
    summary.add_note("gap", "only fixed slots")
  } else {
    summary.add_note("gap", "not needed")
  }

  summary.write("One change", "Best place", detail_align: :left)
}

// A table of what becomes of each slot, and then a count of the changes.
fn moves(retiming: Retiming, limit: Limit, notation: Notation) -> Text {
  var rows: List<List<Text>> = [["Was", "Visit", "Now", "Moved", "Long wait was", "Long wait now"]]
  var moved = 0, left_out = 0
  for slot in retiming.slots() {
    was = slot.was
    cells: List<Text> = [clock_text(was.entry.time), label(was.entry)]
    chance_was = notation.chance(was.long_wait_chance(limit))
    if slot.now is some(now) {
      minutes = now.entry.time - was.entry.time
      chance_now = notation.chance(now.long_wait_chance(limit))
      move = if was.entry.is_fixed() { "fixed" } else { move_text(minutes) }
      rows.push(cells + [clock_text(now.entry.time), move, chance_was, chance_now])
      if minutes != 0 { moved += 1 }
    } else {
      rows.push(cells + ["left out", "", chance_was])
      left_out += 1
    }
  }

  unicode.format_table(rows, [:left, :left, :left, :right, :right, :right])
    + "\nSlots moved: {moved}. Left out: {left_out}.\n"
}

fn move_text(minutes: Int) -> Text {
  if minutes == 0 { "" } else if minutes > 0 { "+{minutes}" } else { "{minutes}" }
}

fn comparison(retiming: Retiming, template: Template, notation: Notation) -> Text {
  var summary = Summary(template, notation)
  summary.add_sheet("was", "{slot_count(retiming.was)}", retiming.was)
  summary.add_sheet("now", "{slot_count(retiming.now)}", retiming.now)
  summary.write("Sheet", "Slots", detail_align: :right)
}

fn slot_count(forecast: Forecast) -> Size { forecast.turns.count(turn => turn.entry.is_slot()) }

fn label(entry: Entry) -> Text {
  match entry.activity {
    :slot(visit, _) => visit.name
    :on_break(_) => "(break)"
  }
}

// Tells apart slots that share a time by the order in which they're seen, as in " (2 of 3)". It's
// empty for a slot that has its time to itself.
fn order_text(forecast: Forecast, entry_index: EntryIndex) -> Text {
  time = forecast.turns[entry_index].entry.time
  sharing = forecast.turns.count(turn => turn.entry.time == time)
  ahead = forecast.turns[..entry_index].count(turn => turn.entry.time == time)
  if sharing == 1 { "" } else { " ({ahead + 1} of {sharing})" }
}
