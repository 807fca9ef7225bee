import ./desk
import ./model_report { Printer }
import ./model_typed { Typed }
import ./report
import ./retiming_report
import ./template_file { template_of }

fn rewritten(text: Str) -> Text {
  file = template_file.parse(text)
  write(file, Retiming.of(file.template))
}

const settings = "session 8:00-8:30\nlong-wait 10\nlimit 0%\ngrid 15\nvisit a 5\nvisit long 29\n"

test "only a moved slot's time is replaced, even if its name or comment has the same one" {
  expect rewritten("{settings}visit b 20\nvisit 8:05 5\nslot 8:00 b\n\tslot  8:05\t8:05#8:05 \n")
    == "{settings}visit b 20\nvisit 8:05 5\nslot 8:00 b\n\tslot  08:15\t8:05#8:05 \n"
}

test "a slot that's left out is told apart from a line or a comment that's the same" {
  expect rewritten("{settings}#  slot 8:00 long\n  slot 8:00 long\n  slot 8:00 long")
    == "{settings}#  slot 8:00 long\n  slot 8:00 long\n# left out:   slot 8:00 long"
}

test "a byte-order mark stays at the start of the file" {
  mark = each("\u{FEFF}", "\u{FEFF}\u{FEFF}")
  expect rewritten("{mark}slot 8:05 long\nslot 8:00 long\n{settings}")
    == "{mark}# left out: slot 8:05 long\nslot 8:00 long\n{settings}"
}

test "lines that are traded leave their endings behind, so the last needs none" {
  // To make room at 08:29, the long visit has to go at 08:00, and so do the two before it.
  expect rewritten(
    "slot 8:20 long # 3\r\n{settings} slot 8:05 a # 2\u{2028}slot 8:00 a # 1\rslot 8:29 a"
  ) == "slot 8:00 a # 1\r\n{settings} slot 08:00 a # 2\u{2028}slot 08:00 long # 3\rslot 8:29 a"
}

test "every byte of a rewritten template is as the model's times call for" (typed: Typed) {
  expect rewritten(typed.text(typed.lines())) == typed.text(typed.edited_lines())
}

// Returns the last `count` figures of the row that starts with this word.
fn figures(output: Str, name: Str, count: Int) -> Text {
  row = output.lines().first_where(line => line.starts_with(name)) else panic("there's such a row")
  desk.split_row(row, count).1
}

test "the report on a rewritten template has the figures for now, and no slot over" (typed: Typed) {
  text = typed.text(typed.lines())
  retimed = retiming_report.retimed(template_of(text), :exact)
  saved = rewritten(text)
  checked = report.write(template_of(saved), :exact)
  count = Printer { clinic: typed.clinic(), is_exact: true }.figure_names().size
  expect figures(checked, "none", count) == figures(retimed, "now", count)
  expect checked.contains("No slot is over the limit.")

  // Each slot has the same time, type and chance of a long wait in both, and in the same order.
  rows_now = slot_rows(retimed).filter(row => row[2] != "left")
  expect slot_rows(checked).map(row => [row[0], row[1], row[5]])
    == rows_now.map(row => [row[2], row[1], row[row.size - 1]])
  expect rewritten(saved) == saved
}

test "a rewritten template has each fixed slot's line, just as it was typed" (typed: Typed) {
  saved = rewritten(typed.text(typed.lines()))
  fixed_lines = template_file.split_lines(saved).filter(line => line.contains("fixed"))
  expect fixed_lines.map(line => "{line}").sorted()
    == typed.lines().filter(line => line.contains("fixed")).sorted()
}

fn slot_rows(output: Str) -> List<List<Str>> {
  output.lines()
    .filter(line => line.get(2) == ':' and line.contains("type"))
    .map(line => line.words().list())
}
