// A model clinic as a file, and what --rewrite should make of it.
import ./model { Clinic }
import ./model_retiming { RetimableClinic }

const endings = ["\n", "\r\n", "\r", "\u{85}", "\u{2028}", "\u{2029}"]

type Ending = Int where 0 <= it < 6
data LineStyle { is_indented: Bool, has_blank_line_after: Bool, ending: Ending }

// A clinic as the desk might type it. Its slots come first, in no order, and each line has its
// number as a comment.
pub data Typed { drawn: RetimableClinic, styles: [LineStyle; 14], has_mark: Bool }

pub fn Typed.clinic(self) -> Clinic { @drawn.clinic() }

pub fn Typed.lines(self) -> List<Text> {
  plain = @clinic().text()
  var lines = List<Text>()
  for number, line in plain.lines().sorted_by(line => not line.starts_with("slot")) {
    lines.push("{if @styles[number].is_indented { " \t" } else { "" }}{line} #{number}")
  }

  lines
}

pub fn Typed.text(self, lines: [Text]) -> Text {
  var text = if @has_mark { "\u{FEFF}" } else { "" }
  for number, line in lines {
    style = @styles[number]
    text.add(line + endings[style.ending].repeat(if style.has_blank_line_after { 2 } else { 1 }))
  }

  text
}

// Returns each slot's position in `lines`, in the order that the slots are seen.
fn Typed.slot_numbers(self) -> List<Int> {
  lines = @lines()
  List
    .filled_by(lines.count(line => line.contains("slot")), at => at)
    .sorted_by(at => lines[at].trim()[..10])
}

// Edits the lines by hand, as the model's times call for.
pub fn Typed.edited_lines(self) -> List<Text> {
  clinic = @clinic()
  var lines = @lines(), seen = List<(Int, Int)>()
  slots = model_retiming.slots_of(clinic)
  numbers = @slot_numbers()
  for at, change in model_retiming.retimed(clinic) {
    edit line = lines[numbers[at]]
    if change is some(now) {
      line = line.replace(clinic.clock(slots[at].time), clinic.clock(now.time))
      seen.push((now.time, numbers[at]))
    } else {
      line = "# left out: {line}"
    }
  }

  // Reading goes by time and then by line, and has to meet the slots in their old order.
  var traded = copy lines
  for order, place in seen.sorted() { traded[place.1] = lines[seen[order].1] }
  traded
}

// The lines for standard error, which name each slot that the model leaves out.
pub fn Typed.notices(self) -> Text {
  clinic = @clinic()
  var notices = ""
  for at, change in model_retiming.retimed(clinic) {
    if change is not none { continue }
    number = @slot_numbers()[at]
    line = number + 1 + @styles[..number].count(style => style.has_blank_line_after)
    time = clinic.clock(model_retiming.slots_of(clinic)[at].time)
    notices.add("waiting-odds: line {line}: the slot at {time} was left out\n")
  }

  notices
}
