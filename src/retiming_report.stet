// For --retime, sets each slot's new time beside its old one, and compares the two sheets.
import unicode
import ./forecast { Forecast }
import ./notation { Notation }
import ./retiming { Retiming }
import ./summary { Summary }
import ./template { Template, clock_text }
import ./wording { heading, label }

type RetimingReport { template: read Template, retiming: read Retiming, notation: Notation }

// `retiming` is of this template.
pub fn write(template: Template, retiming: Retiming, notation: Notation) -> Text {
  report = RetimingReport { template, retiming, notation }
  [heading(template, notation), report.moves(), report.comparison()].join("\n")
}

// A table of what becomes of each slot, and then a count of the changes.
fn RetimingReport.moves(self) -> Text {
  var rows: List<List<Text>> = [["Was", "Visit", "Now", "Moved", "Long wait was", "Long wait now"]]
  var moved = 0, left_out = 0
  for slot in @retiming.slots() {
    was = slot.was
    cells: List<Text> = [clock_text(was.entry.time), label(was.entry)]
    chance_was = @notation.chance(was.long_wait_chance(@template.limit))
    if slot.now is some(now) {
      minutes = now.entry.time - was.entry.time
      chance_now = @notation.chance(now.long_wait_chance(@template.limit))
      move = if was.entry.is_fixed() { "fixed" } else { move_text(minutes) }
      rows.push(cells + [clock_text(now.entry.time), move, chance_was, chance_now])
      if minutes != 0 { moved += 1 }
    } else {
      rows.push(cells + ["left out", "", chance_was])
      left_out += 1
    }
  }

  unicode.format_table(rows, [:left, :left, :left, :right, :right, :right])
    + "\nSlots moved: {moved}. Left out: {left_out}.\n"
}

fn move_text(minutes: Int) -> Text {
  if minutes == 0 { "" } else if minutes > 0 { "+{minutes}" } else { "{minutes}" }
}

fn RetimingReport.comparison(self) -> Text {
  var summary = Summary(@template, @notation)
  summary.add_sheet("was", "{slot_count(@retiming.was)}", @retiming.was)
  summary.add_sheet("now", "{slot_count(@retiming.now)}", @retiming.now)
  summary.write("Sheet", "Slots", detail_align: :right)
}

fn slot_count(forecast: Forecast) -> Size { forecast.turns.count(turn => turn.entry.is_slot()) }
