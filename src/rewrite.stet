// Writes the desk's own template again with new times, and all else exactly as it was written.
import ./retiming { Retiming }
import ./template { TimeOfDay, clock_text }
import ./template_file

// A slot that stays, with its new time and line, and the position of its old line.
data Kept { time: TimeOfDay, line: Text, position: Size }

// `retiming` is of the template that this text holds.
pub fn write(text: Str, retiming: Retiming) -> Text {
  old_lines = template_file.split_lines(text)
  positions = template_file.slot_lines(text)
  var lines: List<Text> = old_lines.map(line => copy line), kept = List<Kept>()
  for number, slot in retiming.slots() {
    position = positions[number]
    now = slot.now else {
      lines[position] = "# left out: {old_lines[position]}"
      continue
    }

    time = now.entry.time
    var line: Text = old_lines[position]
    if time != slot.was.entry.time { line = with_time(line, time) }
    kept.push(Kept { time, line, position })
  }

  // Slots that share a time are seen in the order of their lines.
  for sharing in kept.chunks_by(slot => slot.time) {
    for order, position in sharing.map(slot => slot.position).sorted() {
      lines[position] = sharing[order].line
    }
  }

  replace_lines(text, old_lines, lines)
}

// A message for each slot that `write` turns into a comment, in the order that they'd be seen.
pub fn left_out_notices(text: Str, retiming: Retiming) -> List<Text> {
  positions = template_file.slot_lines(text)
  var notices = List<Text>()
  for number, slot in retiming.slots() {
    if slot.now is not none { continue }
    time = clock_text(slot.was.entry.time)
    notices.push("line {positions[number] + 1}: the slot at {time} was left out")
  }

  notices
}

fn with_time(line: Str, time: TimeOfDay) -> Text {
  old_time = line.words().get(1) else panic("a slot's time is its second word")
  (before, some(after)) = line.cut_text(old_time) else panic("a line holds its own words")
  "{before}{clock_text(time)}{after}"
}

// What's between the lines stays where it is: the line endings, and any byte-order mark.
fn replace_lines(text: Str, old_lines: [Str], new_lines: [Text]) -> Text {
  var output = "", rest = text
  for position, line in old_lines {
    if line.is_empty() { continue }
    (between, some(after)) = rest.cut_text(line) else panic("a text holds its own lines, in order")
    output.add("{between}{new_lines[position]}")
    rest = after
  }

  output + rest
}
