// For --waits, lists every wait that each slot can have, with its chance.
import unicode
import ./forecast { Forecast }
import ./notation { Notation }
import ./template { Template, clock_text }
import ./wording { label, order_text }

pub fn write(template: Template, notation: Notation) -> Text {
  forecast = Forecast.in_full(template)
  var rows: List<List<Text>> = [["Time", "Visit", "Wait", "Chance"]]
  for entry_index, turn in forecast.turns {
    if not turn.entry.is_slot() { continue }
    name = label(turn.entry) + order_text(forecast, entry_index)
    for wait in turn.wait.outcomes() {
      rows.push([clock_text(turn.entry.time), name, "{wait.minutes}", notation.chance(wait.chance)])
    }
  }

  unicode.format_table(rows, [:left, :left, :right, :right])
}
