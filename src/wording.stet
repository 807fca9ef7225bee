// Words that more than one of the outputs print.
import ./forecast { Forecast }
import ./notation { Notation }
import ./template { Entry, EntryIndex, Template, clock_text }

pub fn heading(template: Template, notation: Notation) -> Text {
  "Session {clock_text(template.session.start)}-{clock_text(template.session.end)}. "
    + "A long wait is more than {template.limit.long_wait.with_noun("minute", "minutes")}. "
    + "The limit is a chance of {notation.chance(template.limit.chance)}.\n"
}

pub fn label(entry: Entry) -> Text {
  match entry.activity {
    :slot(visit, _) => visit.name
    :on_break(_) => "(break)"
  }
}

// Tells apart slots that share a time by the order in which they're seen, as in " (2 of 3)". It's
// empty for a slot that has its time to itself.
pub fn order_text(forecast: Forecast, entry_index: EntryIndex) -> Text {
  time = forecast.turns[entry_index].entry.time
  sharing = forecast.turns.count(turn => turn.entry.time == time)
  ahead = forecast.turns[..entry_index].count(turn => turn.entry.time == time)
  if sharing == 1 { "" } else { " ({ahead + 1} of {sharing})" }
}
