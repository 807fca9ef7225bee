// Writes the desk's own template again with new times, and all else exactly as it was written.
import ./retiming { Retiming }
import ./template { TimeOfDay, clock_text }
import ./template_file { TemplateFile }

// A slot that stays, with its new time and line, and the position of its old line.
data Kept { time: TimeOfDay, line: Text, line_index: Size }

// `retiming` is of this file's template.
pub fn write(file: TemplateFile, retiming: Retiming) -> Text {
  old_lines = template_file.split_lines(file.text)
  var lines: List<Text> = old_lines.map(line => copy line), kept = List<Kept>()
  for slot in retiming.slots() {
    line_index = file.line_number(slot.entry_index) - 1
    now = slot.now else {
      lines[line_index] = "# left out: {old_lines[line_index]}"
      continue
    }

    time = now.entry.time
    var line: Text = old_lines[line_index]
    if time != slot.was.entry.time { line = with_time(line, time) }
    kept.push(Kept { time, line, line_index })
  }

  // Slots that share a time are seen in the order of their lines.
  for sharing in kept.chunks_by(slot => slot.time) {
    for order, line_index in sharing.map(slot => slot.line_index).sorted() {
      lines[line_index] = sharing[order].line
    }
  }

  replace_lines(file.text, old_lines, lines)
}

// A message for each slot that `write` turns into a comment, in the order that they'd be seen.
pub fn left_out_notices(file: TemplateFile, retiming: Retiming) -> List<Text> {
  retiming.slots().filter(slot => slot.now is none).map(slot => {
    time = clock_text(slot.was.entry.time)
    "line {file.line_number(slot.entry_index)}: the slot at {time} was left out"
  })
}

fn with_time(line: Str, time: TimeOfDay) -> Text {
  old_time = line.words().get(1) else panic("a slot's time is its second word")
  (before, some(after)) = line.cut_text(old_time) else panic("a line holds its own words")
  "{before}{clock_text(time)}{after}"
}

// What's between the lines stays where it is: the line endings, and any byte-order mark.
fn replace_lines(text: Str, old_lines: [Str], new_lines: [Text]) -> Text {
  var output = "", rest = text
  for line_index, line in old_lines {
    if line.is_empty() { continue }
    (between, some(after)) = rest.cut_text(line) else panic("a text holds its own lines, in order")
    output.add("{between}{new_lines[line_index]}")
    rest = after
  }

  output + rest
}
