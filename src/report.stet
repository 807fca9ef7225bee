// Writes a forecast for people to read.
import unicode { Align }
import ./advice
import ./forecast { Forecast, Turn }
import ./fraction { Fraction }
import ./template { Entry, Limit, Template, clock_text }

pub fn write(template: Template) -> Text {
  forecast = Forecast.of(template)
  sections = [
    heading(template),
    slot_table(forecast, template.limit),
    verdict(forecast, template.limit),
    advice_table(forecast, template),
  ]

  sections.join("\n")
}

fn heading(template: Template) -> Text {
  "Session {clock_text(template.session.start)}-{clock_text(template.session.end)}. "
    + "A long wait is more than {template.limit.long_wait.with_noun("minute", "minutes")}. "
    + "The limit is a chance of {chance_text(template.limit.chance)}.\n"
}

fn slot_table(forecast: Forecast, limit: Limit) -> Text {
  var rows: List<List<Text>> = [
    ["Time", "Visit", "Allowed", "Takes", "Wait", "Long wait", "Idle", "Overtime"],
  ]
  if forecast.opening_idle() > 0 {
    idle = minutes_text(Fraction.whole(forecast.opening_idle()))
    rows.push([clock_text(forecast.session.start), "(unbooked)", "", "", "", "", idle])
  }

  for at, turn in forecast.turns {
    var row: List<Text> = [
      clock_text(turn.entry.time),
      label(turn.entry),
      "{forecast.minutes_allowed(at)}",
      minutes_text(turn.duration.mean()),
      minutes_text(turn.wait.mean()),
      if turn.entry.is_slot() { chance_text(turn.long_wait_chance(limit)) } else { "" },
      minutes_text(forecast.idle_after(at)),
      minutes_text(forecast.overtime_in(at)),
    ]
    if not turn.is_within(limit) { row.push("over limit") }
    rows.push(row)
  }

  rows.push([
    "Total",
    "",
    "",
    "",
    "",
    "",
    minutes_text(forecast.idle()),
    minutes_text(forecast.overtime()),
  ])
  unicode.format_table(rows, [:left, :left, :right, :right, :right, :right, :right, :right])
}

fn verdict(forecast: Forecast, limit: Limit) -> Text {
  match forecast.turns.count(turn => not turn.is_within(limit)) {
    0 => "No slot is over the limit.\n"
    over => "{over.with_noun("slot is", "slots are")} over the limit.\n"
  }
}

// Each row is the whole session after that change alone.
fn advice_table(forecast: Forecast, template: Template) -> Text {
  var rows: List<List<Text>> = [
    ["One change", "Best place", "Worst slot", "Total wait", "Idle", "Overtime"],
    summary_row("none", "", forecast, template.limit),
  ]

  for visit in template.visit_types {
    name = "extra {visit.name}"
    rows.push(match advice.best_extra(forecast, visit, template.grid, template.limit) {
      some(extra) => summary_row(name, clock_text(extra.entry.time), extra.forecast, template.limit)
      none => [name, "no room"]
    })
  }

  rows.push(match advice.best_gap(forecast, template.limit) {
    some(gap) => {
      place = "{clock_text(gap.entry.time)} {label(gap.entry)}"
      summary_row("gap", place, gap.forecast, template.limit)
    }
    none => ["gap", "not needed"]
  })

  unicode.format_table(rows, [:left, :left, :right, :right, :right, :right])
}

fn summary_row(change: Str, place: Str, forecast: Forecast, limit: Limit) -> List<Text> {
  [
    change,
    place,
    chance_text(forecast.worst_chance(limit)),
    minutes_text(forecast.total_wait()),
    minutes_text(forecast.idle()),
    minutes_text(forecast.overtime()),
  ]
}

fn label(entry: Entry) -> Text {
  match entry.activity {
    :visit(visit) => visit.name
    :on_break(_) => "(break)"
  }
}

fn minutes_text(minutes: Fraction) -> Text { minutes.rounded_text() }

// Only what's impossible is shown as 0.0%, and only what's certain as 100.0%.
fn chance_text(chance: Fraction) -> Text {
  percent = chance.mul(Fraction.whole(100)).rounded_text()
  if percent == "0.0" and not chance.is_zero() { return "<0.1%" }
  if percent == "100.0" and chance.compare(Fraction.whole(1)) < 0 { return ">99.9%" }
  "{percent}%"
}
