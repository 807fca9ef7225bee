import tasks
import ./sheets { morning }

const settings = "session 8:00-12:00\nlong-wait 15\nlimit 25%\nvisit a 10\nvisit b 20\n"

pub fn template_of(text: Str) -> Template { parse(text).template }

fn mistake_in(text: Str) -> Text {
  _ = parse(text) catch e {
    return if e.line_number is some(number) { "{number}: {e.message}" } else { e.message }
  }

  "no mistake"
}

fn entries_in(text: Str) -> Text {
  template_of(text).entries
    .map(entry => match entry.activity {
      :slot(visit, _) => "{clock_text(entry.time)} {visit.name}"
      :on_break(length) => "{clock_text(entry.time)} break of {length}"
    })
    .join(", ")
}

test "settings are read" {
  template = template_of(settings)
  expect template.session == Period { start: 480, end: 720 }
  expect template.limit.long_wait == 15 and template.limit.chance.exact_text() == "1/4"
  expect template.visit_types.map(visit => visit.name) == ["a", "b"]
  expect template.grid == 5 and template_of("{settings}grid 12").grid == 12
}

test "lines may come in any order, and a double booking keeps the file's" {
  expect entries_in("slot 9:15 b\nbreak 9:00-9:15\nslot 8:00 a\nslot 9:15 a\n{settings}")
    == "08:00 a, 09:00 break of 15, 09:15 b, 09:15 a"
}

test "each entry keeps the number of its line" {
  file = parse("slot 9:15 b\nbreak 9:00-9:15\n\n# early\nslot 8:00 a\nslot 9:15 a\n{settings}")
  expect List.filled_by(4, entry_index => file.line_number(entry_index)) == [5, 2, 1, 6]
}

test "only the slots that are marked are fixed" {
  template = template_of("{settings}slot 9:15 a fixed\nbreak 9:00-9:15\nslot 9:15 a\nslot 8:00 a\n")
  expect template.entries.map(entry => entry.is_fixed()) == [false, false, true, false]
}

test "a file from Windows is read" {
  expect entries_in("\u{FEFF}{settings}slot 8:00 a\n".replace("\n", "\r\n")) == "08:00 a"
}

test "a comment doesn't swallow a slot that follows a lone CR or a pasted line break" {
  ending = each("\r", "\u{2028}")
  expect entries_in("{settings}slot 8:00 a # first{ending}slot 8:05 b\n") == "08:00 a, 08:05 b"
}

// These are the line endings of the Unicode Standard, less the two that are refused.
table Ending          | text: Str {
  lf                  | "\n"
  cr_lf               | "\r\n"
  cr                  | "\r"
  next_line           | "\u{85}"
  line_separator      | "\u{2028}"
  paragraph_separator | "\u{2029}"
}

data LineStyle { comment: Text?, ending: Ending }

test "every line is read and counted, whatever its comment and its ending" (
  styles: [LineStyle; 8],
) {
  plain = "{settings}slot 8:00 a\nbreak 9:00-9:15\nslot 9:15 b\n"
  var text = ""
  for index, line in plain.lines() {
    text.add(line)
    if styles[index].comment is some(drawn) {
      var comment = " #{drawn}".replace("\u{b}", "").replace("\u{c}", "")  // These two are refused.
      for ending in Ending.all { comment = comment.replace(ending.text, "") }
      text.add(comment)
    }

    text.add(styles[index].ending.text)
  }

  expect template_of(text) == template_of(plain)
  expect mistake_in("{text}grid") == "9: expected a line like: grid 5"
}

test "a vertical tab or a form feed anywhere is refused, with its line" (
  endings: [Ending; 8],
  line_choice: u8,
  column_choice: u8,
) {
  (character, name) = each(("\u{b}", "vertical tab"), ("\u{c}", "form feed"))
  plain = "{settings} \n# slot 8:00 b\nslot 8:00 a # first\n"
  chosen = Int(line_choice) % endings.size
  var text = ""
  for index, line in plain.lines() {
    column = Int(column_choice) % (line.size + 1)
    inserted = if index == chosen { character } else { "" }
    text.add("{line[..column]}{inserted}{line[column..]}{endings[index].text}")
  }

  expect mistake_in(text).starts_with("{chosen + 1}: there's a {name} here")
}

test "nothing but a line ending lets a slot out of a comment" {
  // This covers the control characters, and Unicode's spaces and separators.
  for code in u32(0)..=0x3000 {
    character = "{Char.of(code) else panic("that's a character")}"
    booked = entries_in("{settings}# canceled:{character}slot 9:00 a") catch _ { "" }
    expect booked.is_empty() != Ending.all.any(ending => ending.text == character)
  }
}

test "a setting is given exactly once" {
  expect mistake_in("") == "the template needs a line like: session 08:00-12:00"
  expect mistake_in("session 8:00-9:00\nlimit 5%") == "the template needs a line like: long-wait 15"
  expect mistake_in("session 8:00-9:00\nlong-wait 5") == "the template needs a line like: limit 25%"
  expect mistake_in("{settings}\n\nlimit 5%") == "8: there's already a limit line"
  expect mistake_in("{settings}visit a 5") == "6: there's already a visit type called \"a\""
}

test "a slot has a known type, within the session and outside the breaks" {
  expect mistake_in("{settings}slot 8:00") == "6: expected a line like: slot 08:00 review"
  expect mistake_in("{settings}slot 8:00 c") == "6: there's no visit type called \"c\""
  expect mistake_in("{settings}slot 7:59 a") == "6: 07:59 isn't within the session"
  expect mistake_in("{settings}slot 12:00 a") == "6: 12:00 isn't within the session"
  time = each("09:00", "09:14")
  expect mistake_in("{settings}slot {time} {each("a", "a fixed")}\nbreak 9:00-9:15")
    == "6: {time} is during a break"
}

test "breaks are within the session, and may touch but not overlap" {
  expect mistake_in("{settings}break {each("7:55-8:05", "11:55-12:01")}")
    == "6: this break isn't within the session"
  period = each("8:50-9:01", "9:14-9:20", "9:05-9:10", "8:00-12:00")
  expect mistake_in("{settings}break 9:00-9:15\nbreak {period}") == "7: this break overlaps another"
  expect entries_in("{settings}break 9:00-12:00\nbreak 8:00-9:00")
    == "08:00 break of 60, 09:00 break of 180"
}

// These times count from 09:00, and some are outside the session, which is 09:02-09:10.
type Minute = Int where 0 <= it <= 11
type BreakLength = Int where 1 <= it <= 4
type Booking = slot(Minute) | rest(Minute, BreakLength)
type Bookings = List<Booking> where it.size <= 5

test "a template is refused just when its bookings clash or leave the session" (
  bookings: Bookings,
) {
  var text = "session 9:02-9:10\nlong-wait 0\nlimit 0%\nvisit a 10\n"
  var slots_at = [0; 16], breaks_at = [0; 16]
  for booking in bookings {
    match booking {
      :slot(time) => {
        text.add("slot 9:{time.zero_pad(2)} a\n")
        slots_at[time] += 1
      }
      :rest(time, length) => {
        text.add("break 9:{time.zero_pad(2)}-9:{(time + length).zero_pad(2)}\n")
        for minute in time..time + length { breaks_at[minute] += 1 }
      }
    }
  }

  fits = every minute in 0..16 {
    if 2 <= minute < 10 {
      breaks_at[minute] + min(slots_at[minute], 1) <= 1
    } else {
      breaks_at[minute] + slots_at[minute] == 0
    }
  }

  expect (mistake_in(text) == "no mistake") == fits
  if fits { expect template_of(text).entries.size == bookings.size }
}

// Changes one byte of the example, or truncates it there.
test "a damaged template is read or refused, with no panic or hang" (position: u16, new_byte: u8?) {
  var input = copy morning
  index = Int(position) % input.size
  if new_byte is some(byte) { input[index] = byte } else { input.truncate(index) }
  _ = tasks.isolated(limits: tasks.Limits { cpu: :total(1s), memory: 1 << 28 }, () => {
    template = template_of(input.utf8_lossy()) catch _ { return 0 }
    template.entries.size
  })
}
