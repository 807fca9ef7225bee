import ./desk { without_padding }
import ./fraction { Fraction }
import ./model
import ./model_report { Printer }
import ./template_file { template_of }

test "the waits of a double booking are told apart" {
  text = "session 8:00-9:00\nlong-wait 5\nlimit 25%\nvisit a 10\n"
    + "slot 8:00 a\nslot 8:00 a\nslot 8:30 a"
  expect without_padding(write(template_of(text), :rounded))[1..]
    == ["08:00 a (1 of 2) 0 100.0%", "08:00 a (2 of 2) 10 100.0%", "08:30 a 0 100.0%"]
}

test "the waiting chances that are printed for each slot total exactly one" (
  drawn: model.Clinic,
  is_crowded: Bool,
) {
  clinic = if is_crowded { desk.crowded(drawn) } else { drawn }
  var sums = Map<Text, Fraction>()
  for line in write(template_of(clinic.text()), :exact).lines()[1..] {
    (slot, _) = desk.split_row(line, 2)
    (_, word) = desk.split_row(line, 1)
    chance = Fraction.parse(if word == "1" { "1/1" } else { word }) else panic("that's a chance")
    edit sum = sums.get_or_insert(slot, Fraction.whole(0))
    sum = sum.add(chance)
  }

  expect sums.all((_, sum) => sum.exact_text() == "1")
  expect sums.size == clinic.bookings().count(each => each.is_slot())
}

test "every word and figure of the waits matches the model's" (printer: Printer) {
  notation: Notation = if printer.is_exact { :exact } else { :rounded }
  expect without_padding(write(template_of(printer.clinic.text()), notation)) == printer.waits()
}
