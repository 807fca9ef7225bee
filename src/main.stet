// The command: reads a template from a file or standard input, and prints its report.
import cli
import io
import system
import ./notation { Notation }
import ./report
import ./retiming { FixedOverLimit, Retiming }
import ./retiming_report
import ./rewrite
import ./template { clock_text }
import ./template_file { InvalidTemplate, TemplateFile }
import ./waits_report

// Prints the exact waiting odds for each slot of a clinic's appointment template.
data Options {
  file: cli.File?,  // the template, which is otherwise read from standard input
  exact: Bool,      // print fractions in place of rounded numbers
  waits: Bool,      // list every possible wait in each slot, in place of the report
  retime: Bool,     // find new times that keep every slot within the limit, in place of the report
  rewrite: Bool,    // print the template with those new times, in place of the report
}

Options is cli.Cli { file as "FILE" }

const refused_code: u8 = 1  // for a template that has a mistake, or can't be re-timed
const unreadable_input_code: u8 = 2
const lost_output_code: u8 = 3

fn main() -> u8 {
  options = cli.read<Options>("waiting-odds") catch e { return cli.report(e) }
  if options.outputs().size > 1 {
    given = system.unquoted_line(options.outputs().join(" and "))
    return cli.report(cli.invalid("waiting-odds", "{given} can't be used together"))
  }

  input = io.reader_or_stdin(options.file?.path()).read_all() catch e {
    return report_error(unreadable_input_code, "{e}")
  }

  text = input.utf8() else return report_error(refused_code, "the template isn't UTF-8 text")
  file = template_file.parse(text) catch invalid {
    return report_error(refused_code, explain_mistake(invalid))
  }

  output = write_output(file, options) catch clash {
    return report_error(refused_code, explain_clash(clash, file))
  }

  // These come first, so that they're printed even if the output's reader stops early.
  for notice in output.notices { io.print_error("waiting-odds: {notice}") }
  io.with_stdout(add => add(output.text)) catch e {
    return report_error(lost_output_code, "the output is incomplete: {e}")
  }

  0
}

// The text is for standard output, and each notice is a line for standard error.
data Output { text: Text, notices: List<Text> = [] }

fn write_output(file: TemplateFile, options: Options) -> Output {
  notation: Notation = if options.exact { :exact } else { :rounded }
  if options.retime or options.rewrite {
    retiming = Retiming.of(file.template)
    if options.retime {
      Output { text: retiming_report.write(file.template, retiming, notation) }
    } else {
      Output {
        text: rewrite.write(file, retiming),
        notices: rewrite.left_out_notices(file, retiming),
      }
    }
  } else if options.waits {
    Output { text: waits_report.write(file.template, notation) }
  } else {
    Output { text: report.write(file.template, notation) }
  }
}

// Names the options that were given, of those that print something in place of the report.
fn Options.outputs(self) -> List<Text> {
  var names = List<Text>()
  if @waits { names.push("--waits") }
  if @retime { names.push("--retime") }
  if @rewrite { names.push("--rewrite") }
  names
}

fn explain_mistake(invalid: InvalidTemplate) -> Text {
  if invalid.line_number is some(number) {
    "line {number}: {invalid.message}"
  } else {
    invalid.message
  }
}

fn explain_clash(clash: FixedOverLimit, file: TemplateFile) -> Text {
  "line {file.line_number(clash.entry_index)}: the sheet can't be re-timed, "
    + "since the fixed slot at {clock_text(clash.time)} "
    + "is over the limit even with only the fixed slots booked"
}

// Prints the message on standard error, with any control characters escaped, and returns the code.
fn report_error(exit_code: u8, message: Str) -> u8 {
  io.report(exit_code, "waiting-odds: {system.unquoted_line(message)}")
}
