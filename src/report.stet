// Writes the main report: each slot's figures, and the best places for one change.
import unicode
import ./advice
import ./forecast { Forecast, Turn }
import ./fraction { Fraction }
import ./notation { Notation }
import ./summary { Summary }
import ./template { Template, clock_text }
import ./wording { heading, label, order_text }

type Report { template: read Template, forecast: Forecast, notation: Notation }

pub fn write(template: Template, notation: Notation) -> Text {
  report = Report { template, forecast: Forecast.of(template), notation }
  sections = [
    heading(template, notation),
    report.slot_table(),
    report.verdict(),
    report.advice_table(),
  ]

  sections.join("\n")
}

fn Report.slot_table(self) -> Text {
  var rows: List<List<Text>> = [
    ["Time", "Visit", "Allowed", "Takes", "Wait", "Long wait", "Idle", "Overtime"],
  ]
  if @forecast.opening_idle() > 0 {
    idle = @notation.minutes(Fraction.whole(@forecast.opening_idle()))
    rows.push([clock_text(@forecast.session.start), "(unbooked)", "", "", "", "", idle])
  }

  for entry_index, turn in @forecast.turns {
    var row: List<Text> = [
      clock_text(turn.entry.time),
      label(turn.entry),
      "{@forecast.minutes_allowed(entry_index)}",
      @notation.minutes(turn.duration.mean()),
      @notation.minutes(turn.wait.mean()),
      @long_wait_cell(turn),
      @notation.minutes(@forecast.idle_after(entry_index)),
      @notation.minutes(@forecast.overtime_in(entry_index)),
    ]
    if not turn.is_within(@template.limit) { row.push("over limit") }
    rows.push(row)
  }

  rows.push([
    "Total",
    "",
    "",
    "",
    "",
    "",
    @notation.minutes(@forecast.idle()),
    @notation.minutes(@forecast.overtime()),
  ])
  unicode.format_table(rows, [:left, :left, :right, :right, :right, :right, :right, :right])
}

fn Report.long_wait_cell(self, turn: Turn) -> Text {
  if turn.entry.is_slot() { @notation.chance(turn.long_wait_chance(@template.limit)) } else { "" }
}

fn Report.verdict(self) -> Text {
  match @forecast.turns.count(turn => not turn.is_within(@template.limit)) {
    0 => "No slot is over the limit.\n"
    over => "{over.with_noun("slot is", "slots are")} over the limit.\n"
  }
}

// Each row is the whole session after that change alone.
fn Report.advice_table(self) -> Text {
  var summary = Summary(@template, @notation)
  summary.add_sheet("none", "", @forecast)
  for visit in @template.visit_types {
    name = "extra {visit.name}"
    if advice.best_extra(@forecast, visit, @template.grid, @template.limit) is some(extra) {
      place = clock_text(extra.entry.time) + order_text(extra.forecast, extra.entry_index)
      summary.add_sheet(name, place, extra.forecast)
    } else {
      summary.add_note(name, "no room")
    }
  }

  if advice.best_gap(@forecast, @template.limit) is some(gap) {
    slot_name = label(gap.entry) + order_text(@forecast, gap.entry_index)
    summary.add_sheet("gap", "{clock_text(gap.entry.time)} {slot_name}", gap.forecast)
  } else if advice.fixed_gap_would_help(@forecast, @template.limit) {
    summary.add_note("gap", "only fixed slots")
  } else {
    summary.add_note("gap", "not needed")
  }

  summary.write("One change", "Best place", detail_align: :left)
}
