// Reads a whole template file, whose lines may come in any order, and checks that they fit
// together.
import unicode
import ./fraction { Chance }
import ./statement { Statement }
import ./template {
  Entry, EntryIndex, Length, Limit, Period, Template, TimeOfDay, VisitType, breaks_are_clear,
  clock_text,
}

const default_grid: Length = 5

// There's no line number if the mistake is that a line is missing.
pub data InvalidTemplate { line_number: Int?, message: Text }

// A template, with the text that it was read from. The line numbers aren't part of the template, so
// that no figure can depend on them.
pub type TemplateFile {
  pub readonly text: Text,
  pub readonly template: Template,
  line_numbers: List<Int>,  // for each of the template's entries
} where line_numbers.size == template.entries.size

data Line { number: Int, statement: Statement }
data EntryLine { number: Int, entry: Entry }

pub fn parse(text: Str) -> TemplateFile {
  claim if succeeds {
    breaks_are_clear(result.template.entries, result.template.session)
  }

  lines = parse_lines(text)
  settings = read_settings(lines)
  entry_lines = read_entries(lines, settings)
  TemplateFile {
    text,
    template: Template { ..settings, entries: entry_lines.map(line => line.entry) },
    line_numbers: entry_lines.map(line => line.number),
  }
}

// Returns the line that this one of the template's entries was read from. The first line is 1.
pub fn TemplateFile.line_number(self, entry_index: EntryIndex) -> Int { @line_numbers[entry_index] }

fn parse_lines(text: Str) -> List<Line> {
  var lines = List<Line>()
  for index, line in split_lines(text) {
    parsed = statement.parse(line) catch mistake {
      fail InvalidTemplate { line_number: index + 1, message: mistake.message }
    }

    if parsed is some(statement) { lines.push(Line { number: index + 1, statement }) }
  }

  lines
}

// `lines` only knows LF and CR LF, and a comment mustn't run on past any other line ending.
pub fn split_lines(text: Str) -> List<Str> {
  text.trim_prefix("\u{FEFF}").lines().flat_map(line => unicode.split_where(line, ends_line))
}

fn ends_line(c: Char) -> Bool { c is '\r' | '\u{85}' | '\u{2028}' | '\u{2029}' }

// Returns the template without its slots and breaks.
fn read_settings(lines: [Line]) -> Template {
  var session: Period? = none, long_wait: TimeOfDay? = none, chance: Chance? = none
  var grid: Length? = none, visit_types = List<VisitType>()
  for line in lines {
    match line.statement {
      :session(period) => set_once(edit session, period, line, "session")
      :long_wait(minutes) => set_once(edit long_wait, minutes, line, "long-wait")
      :limit(limit) => set_once(edit chance, limit, line, "limit")
      :grid(minutes) => set_once(edit grid, minutes, line, "grid")
      :visit(visit) => {
        if visit_types.any(known => known.name == visit.name) {
          fail line.mistake("there's already a visit type called \"{visit.name}\"")
        }

        visit_types.push(visit)
      }
      :slot(_, _, _) | :on_break(_) => {}
    }
  }

  Template {
    session: session else fail missing("session 08:00-12:00"),
    limit: Limit {
      long_wait: long_wait else fail missing("long-wait 15"),
      chance: chance else fail missing("limit 25%"),
    },
    grid: grid else default_grid,
    visit_types,
    entries: [],
  }
}

fn set_once<T>(edit setting: T?, take value: T, line: Line, keyword: Str) {
  if setting is not none { fail line.mistake("there's already a {keyword} line") }
  setting = value
}

// Returns the slots and breaks by time. Slots at the same time stay in the file's order.
fn read_entries(lines: [Line], settings: Template) -> List<EntryLine> {
  claim if succeeds {
    breaks_are_clear(result.map(line => line.entry), settings.session)
  }

  claim if succeeds {
    every line in result {
      settings.session.start <= line.entry.time < settings.session.end
    }
  }

  claim if succeeds {
    every i in 1..result.size { result[i - 1].entry.time <= result[i].entry.time }
  }

  var booked = List<EntryLine>()
  for line in lines {
    invariant breaks_are_clear(booked.map(each => each.entry), settings.session)

    if line.statement is not :on_break(period) { continue }
    if period.start < settings.session.start or period.end > settings.session.end {
      fail line.mistake("this break isn't within the session")
    }

    if booked.any(other => other.entry.is_break_at(period.start) or period.has(other.entry.time)) {
      fail line.mistake("this break overlaps another")
    }

    entry = Entry { time: period.start, activity: :on_break(period.end - period.start) }
    booked.push(EntryLine { number: line.number, entry })
  }

  for line in lines {
    if line.statement is not :slot(time, name, is_fixed) { continue }
    visit = settings.visit_types.first_where(known => known.name == name)
      else fail line.mistake("there's no visit type called \"{name}\"")
    if not settings.session.has(time) {
      fail line.mistake("{clock_text(time)} isn't within the session")
    }

    if booked.any(other => other.entry.is_break_at(time)) {
      fail line.mistake("{clock_text(time)} is during a break")
    }

    entry = Entry { time, activity: :slot(visit, is_fixed) }
    booked.push(EntryLine { number: line.number, entry })
  }

  booked.sort_by(line => line.entry.time)
  booked
}

fn Line.mistake(self, message: Str) -> InvalidTemplate {
  InvalidTemplate { line_number: @number, message }
}

fn missing(example: Str) -> InvalidTemplate {
  InvalidTemplate { line_number: none, message: "the template needs a line like: {example}" }
}
