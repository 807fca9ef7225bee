// Writes a forecast for people to read.
import unicode { Align }
import ./advice
import ./forecast { Forecast }
import ./fraction { Fraction }
import ./notation { Notation }
import ./template { Entry, Limit, Template, clock_text }

pub fn write(template: Template, notation: Notation) -> Text {
  forecast = Forecast.of(template)
  sections = [
    heading(template, notation),
    slot_table(forecast, template.limit, notation),
    verdict(forecast, template.limit),
    advice_table(forecast, template, notation),
  ]

  sections.join("\n")
}

// Lists every wait that each slot can have, with its chance.
pub fn write_waits(template: Template, notation: Notation) -> Text {
  forecast = Forecast.of(template)
  var rows: List<List<Text>> = [["Time", "Visit", "Wait", "Chance"]]
  for at, turn in forecast.turns {
    if not turn.entry.is_slot() { continue }
    name = label(turn.entry) + order_text(forecast, at)
    for wait in turn.wait.outcomes() {
      rows.push([clock_text(turn.entry.time), name, "{wait.minutes}", notation.chance(wait.chance)])
    }
  }

  unicode.format_table(rows, [:left, :left, :right, :right])
}

fn heading(template: Template, notation: Notation) -> Text {
  "Session {clock_text(template.session.start)}-{clock_text(template.session.end)}. "
    + "A long wait is more than {template.limit.long_wait.with_noun("minute", "minutes")}. "
    + "The limit is a chance of {notation.chance(template.limit.chance)}.\n"
}

fn slot_table(forecast: Forecast, limit: Limit, notation: Notation) -> Text {
  var rows: List<List<Text>> = [
    ["Time", "Visit", "Allowed", "Takes", "Wait", "Long wait", "Idle", "Overtime"],
  ]
  if forecast.opening_idle() > 0 {
    idle = notation.minutes(Fraction.whole(forecast.opening_idle()))
    rows.push([clock_text(forecast.session.start), "(unbooked)", "", "", "", "", idle])
  }

  for at, turn in forecast.turns {
    var row: List<Text> = [
      clock_text(turn.entry.time),
      label(turn.entry),
      "{forecast.minutes_allowed(at)}",
      notation.minutes(turn.duration.mean()),
      notation.minutes(turn.wait.mean()),
      if turn.entry.is_slot() { notation.chance(turn.long_wait_chance(limit)) } else { "" },
      notation.minutes(forecast.idle_after(at)),
      notation.minutes(forecast.overtime_in(at)),
    ]
    if not turn.is_within(limit) { row.push("over limit") }
    rows.push(row)
  }

  rows.push([
    "Total",
    "",
    "",
    "",
    "",
    "",
    notation.minutes(forecast.idle()),
    notation.minutes(forecast.overtime()),
  ])
  unicode.format_table(rows, [:left, :left, :right, :right, :right, :right, :right, :right])
}

fn verdict(forecast: Forecast, limit: Limit) -> Text {
  match forecast.turns.count(turn => not turn.is_within(limit)) {
    0 => "No slot is over the limit.\n"
    over => "{over.with_noun("slot is", "slots are")} over the limit.\n"
  }
}

// Each row is the whole session after that change alone.
fn advice_table(forecast: Forecast, template: Template, notation: Notation) -> Text {
  var rows: List<List<Text>> = [
    ["One change", "Best place", "Worst slot", "Total wait", "Idle", "Overtime"],
    summary_row("none", "", forecast, template.limit, notation),
  ]

  for visit in template.visit_types {
    name = "extra {visit.name}"
    rows.push(match advice.best_extra(forecast, visit, template.grid, template.limit) {
      some(extra) => {
        place = clock_text(extra.entry.time) + order_text(extra.forecast, extra.at)
        summary_row(name, place, extra.forecast, template.limit, notation)
      }
      none => [name, "no room"]
    })
  }

  rows.push(match advice.best_gap(forecast, template.limit) {
    some(gap) => {
      place = "{clock_text(gap.entry.time)} {label(gap.entry)}{order_text(forecast, gap.at)}"
      summary_row("gap", place, gap.forecast, template.limit, notation)
    }
    none => ["gap", "not needed"]
  })

  unicode.format_table(rows, [:left, :left, :right, :right, :right, :right])
}

fn summary_row(
  change: Str,
  place: Str,
  forecast: Forecast,
  limit: Limit,
  notation: Notation,
) -> List<Text> {
  [
    change,
    place,
    notation.chance(forecast.worst_chance(limit)),
    notation.minutes(forecast.total_wait()),
    notation.minutes(forecast.idle()),
    notation.minutes(forecast.overtime()),
  ]
}

fn label(entry: Entry) -> Text {
  match entry.activity {
    :visit(visit) => visit.name
    :on_break(_) => "(break)"
  }
}

// Tells apart slots that share a time by the order in which they're seen, as in " (2 of 3)". It's
// empty for a slot that has its time to itself.
fn order_text(forecast: Forecast, at: Size) -> Text {
  time = forecast.turns[at].entry.time
  sharing = forecast.turns.count(turn => turn.entry.time == time)
  ahead = forecast.turns[..at].count(turn => turn.entry.time == time)
  if sharing == 1 { "" } else { " ({ahead + 1} of {sharing})" }
}
