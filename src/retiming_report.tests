import ./desk { without_padding }
import ./model_report { Printer }
import ./model_retiming { BusyClinic }
import ./template_file { template_of }

pub fn retimed(template: Template, notation: Notation) -> Text {
  write(template, Retiming.of(template), notation)
}

test "every word and figure of a re-timed sheet matches the model's" (
  busy: BusyClinic,
  is_busy: Bool,
  is_exact: Bool,
) {
  clinic = model_retiming.without_clashes(if is_busy { busy.clinic() } else { busy.base })
  printer = Printer { clinic, is_exact }
  template = template_of(printer.clinic.text())
  notation: Notation = if is_exact { :exact } else { :rounded }
  expect without_padding(retimed(template, notation)) == printer.retimed()
}
