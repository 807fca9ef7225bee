import ./desk { without_padding }
import ./model_report { Printer }
import ./model_retiming { RetimableClinic }
import ./template_file { template_of }

pub fn retimed(template: Template, notation: Notation) -> Text {
  write(template, Retiming.of(template), notation)
}

test "every word and figure of a re-timed sheet matches the model's" (
  drawn: RetimableClinic,
  is_exact: Bool,
) {
  printer = Printer { clinic: drawn.clinic(), is_exact }
  template = template_of(printer.clinic.text())
  notation: Notation = if is_exact { :exact } else { :rounded }
  expect without_padding(retimed(template, notation)) == printer.retimed()
}
