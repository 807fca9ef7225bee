import tasks
import ./desk { without_padding }
import ./model
import ./model_report { Printer }
import ./retiming_report { retimed }
import ./template_file { template_of }

fn report_of(lines: Str, notation: Notation = :rounded) -> Text {
  write(template_of("session 8:00-8:40\nlong-wait 0\nlimit 25%\n{lines}"), notation)
}

test "the table has a row for each slot and break, and for an unbooked start" {
  table_text = """
    Time   Visit       Allowed  Takes  Wait  Long wait  Idle  Overtime
    08:00  (unbooked)                                    5.0
    08:05  review           15   15.0   0.0       0.0%   2.5       0.0
    08:20  (break)           5    5.0   2.5              0.0       0.0
    08:25  review           15   15.0   2.5      50.0%   1.3       3.8  over limit
    Total                                                8.8       3.8

    1 slot is over the limit.
    """
  expect report_of("visit review 10 20\nslot 8:05 review\nbreak 8:20-8:25\nslot 8:25 review")
    .contains(table_text)
}

test "a visit type's name can't control the terminal" {
  expect not report_of("visit \u{1b}[2J 10\nslot 8:00 \u{1b}[2J").contains("\u{1b}")
  text = "session 8:00-9:00\nlong-wait 0\nlimit 0%\nvisit \u{1b}[2J 10\nslot 8:00 \u{1b}[2J"
  expect not retimed(template_of(text), :rounded).contains("\u{1b}")
}

test "each visit type gets a place for an extra booking, or is told that there's none" {
  advice_text = """
    One change   Best place  Worst slot  Total wait  Idle  Overtime
    none                           0.0%         0.0  15.0       0.0
    extra short  08:00             0.0%         0.0  10.0       0.0
    extra long   no room
    gap          not needed
    """
  expect report_of("visit short 5\nvisit long 20\nslot 8:10 short\nslot 8:20 long")
    .contains(advice_text)
}

test "a gap names the slot to leave unbooked" {
  expect report_of("visit short 5\nvisit long 20\nslot 8:00 long\nslot 8:10 short\nslot 8:15 short")
    .contains("gap          08:00 long        0.0%         0.0  30.0       0.0\n")
}

test "a gap says which slot it means, of those that share a time" {
  // Without the first a, no wait is long. Without the second, b still waits ten minutes.
  text = "session 8:00-9:00\nlong-wait 5\nlimit 25%\nvisit a 10\nvisit b 1\n"
  report = write(template_of("{text}slot 8:00 a\nslot 8:00 b\nslot 8:00 a"), :rounded)
  expect without_padding(report).has("gap 08:00 a (1 of 3) 0.0% 1.0 49.0 0.0")
}

test "no gap is needed if not even a fixed slot would help" {
  expect without_padding(report_of("visit a 10\nslot 8:00 a fixed\nslot 8:10 a fixed"))
    .has("gap not needed")
}

test "an extra double booking says where it goes among the slots at its time" {
  // If the long visit were seen first, the short one would be over the limit.
  text = "session 8:00-8:15\nlong-wait 5\nlimit 25%\ngrid 15\nvisit long 10\nvisit short 5\n"
  report = write(template_of("{text}slot 8:00 short"), :rounded)
  expect without_padding(report).has("extra long 08:00 (2 of 2) 0.0% 5.0 0.0 0.0")
}

test "exact figures are fractions in lowest terms" {
  expect report_of("visit a 20 25 31\nslot 8:00 a\nslot 8:20 a", :exact)
    .contains("08:20  a           20   76/3  16/3        2/3     0      32/3  over limit\n")
}

test "however the desk follows a suggestion, it gets the figures beside it" (
  drawn: model.Clinic,
  is_crowded: Bool,
) {
  clinic = if is_crowded { desk.crowded(drawn) } else { drawn }
  printer = Printer { clinic, is_exact: true }
  for line in write(template_of(clinic.text()), :exact).lines() {
    if not line.starts_with("extra") and not line.starts_with("gap") { continue }
    if ["no room", "not needed", "only fixed slots"].any(end => line.ends_with(end)) { continue }
    (words, figures) = desk.split_row(line, printer.figure_names().size)
    meant = desk.readings(clinic).filter(reading => reading.words == words)
    expect not meant.is_empty()
    for reading in meant {
      expect printer.figures(clinic.play(reading.bookings)) == figures
    }
  }
}

test "every word and figure of the report matches the model's" (printer: Printer) {
  template = template_of(printer.clinic.text())
  notation: Notation = if printer.is_exact { :exact } else { :rounded }
  expect without_padding(write(template, notation)) == printer.report()
}

type RareLength = Int where 60 <= it <= 1440
type Spacing = Int where 0 <= it <= 2

// Time follows memory here, and memory is the same on every machine.
test "however long a rare visit is, a one-hour session needs little memory" (
  length: RareLength,
  spacing: Spacing,
  has_loose_limit: Bool,
  is_retimed: Bool,
) {
  var text = "session 8:00-9:00\nlong-wait 5\nlimit {if has_loose_limit { 100 } else { 10 }}%\n"
  text.add("visit jab 1=30% 2=50% 4=19.9% {length}=0.1% no-show 10%\n")
  for slot in 0..24 { text.add("slot {clock_text(8 * 60 + slot * spacing)} jab\n") }
  template = template_of(text)
  output = tasks.isolated(limits: tasks.Limits { memory: 8 << 20 }, () => {
    if is_retimed { retimed(template, :rounded) } else { write(template, :rounded) }
  })

  expect output.contains("Worst slot")
}
