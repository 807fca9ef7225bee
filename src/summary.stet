// The last table of the report and of --retime, in which each row sums up a whole sheet.
import unicode { Align }
import ./forecast { Forecast }
import ./notation { Notation }
import ./template { Limit, Template }

// A row has a name and a detail, and then these columns.
table Column | heading: Str {
  worst_slot | "Worst slot"
  total_wait | "Total wait"
  idle       | "Idle"
  overtime   | "Overtime"
  break_late | "Break late"
}

pub type Summary {
  limit: Limit,
  notation: Notation,
  columns: List<Column>,
  rows: List<List<Text>> = [],
}

// Each row will be of this template, with some change to its slots or none.
pub fn Summary.new(template: Template, notation: Notation) -> Summary {
  has_break = template.entries.any(entry => not entry.is_slot())
  columns = Column.all.filter(column => column != :break_late or has_break)
  Summary { limit: template.limit, notation, columns }
}

pub fn Summary.add_sheet(edit self, name: Str, detail: Str, sheet: Forecast) {
  words: List<Text> = [name, detail]
  @rows.push(words + @columns.map(column => @figure(column, sheet)))
}

// Adds a row that has no figures.
pub fn Summary.add_note(edit self, name: Str, detail: Str) { @rows.push([name, detail]) }

pub fn Summary.write(self, name_heading: Str, detail_heading: Str, detail_align: Align) -> Text {
  var headings: List<Text> = [name_heading, detail_heading]
  var alignments: List<Align> = [:left, detail_align]
  for column in @columns {
    headings.push(column.heading)
    alignments.push(:right)
  }

  unicode.format_table([headings] + @rows, alignments)
}

fn Summary.figure(self, column: Column, sheet: Forecast) -> Text {
  match column {
    :worst_slot => @notation.chance(sheet.worst_chance(@limit))
    :total_wait => @notation.minutes(sheet.total_wait())
    :idle => @notation.minutes(sheet.idle())
    :overtime => @notation.minutes(sheet.overtime())
    :break_late => @notation.minutes(sheet.break_late() else panic("no change removes a break"))
  }
}
