// These tests run the real main on a simulated machine. This file has its input, options, refusals
// and exit codes. Each of its four outputs has a file of its own, such as main_report.tests.
import server/scenarios { CommandResult, run_command, start_command, write_file }
import ./sheets { morning, overbooked }

const morning_report: [u8] = embed "../examples/morning.out"

pub fn with_tool(scene: fn()) {
  scenarios.run(main, autostart: false, () => {
    write_file("morning.txt", morning)
    scene()
  })
}

// The sheet is given once as a file, and once on standard input.
fn expect_result(arguments: Str, sheet: Str, expected: CommandResult) {
  with_tool(() => {
    write_file("sheet.txt", sheet)
    expect run_command("{arguments} sheet.txt") == expected
    expect run_command(arguments, input: sheet) == expected
  })
}

pub fn expect_output(arguments: Str, sheet: Str, stdout: Str, stderr: Str = "") {
  expect_result(arguments, sheet, CommandResult { stdout, stderr })
}

fn expect_refusal(arguments: Str, sheet: Str, message: Str) {
  stderr = "waiting-odds: {message}\n"
  expect_result(arguments, sheet, CommandResult { exit_code: 1, stderr })
}

test "the example is read from a file or from standard input" with scenarios {
  with_tool(() => {
    expected = CommandResult { stdout: morning_report.utf8_lossy() }
    expect run_command("morning.txt") == expected
    expect run_command("", input: morning.utf8_lossy()) == expected
  })
}

test "fixed slots that are over the limit by themselves can't be re-timed" with scenarios {
  input = "session 9:00-10:00\nlong-wait 10\nlimit 0%\nvisit a 30\nbreak 9:00-9:05\n"
    + "slot 9:20 a fixed\n\nslot 9:10 a fixed\nslot 9:05 a\n"
  stderr = "waiting-odds: line 6: the sheet can't be re-timed, since the fixed slot at 09:20 "
    + "is over the limit even with only the fixed slots booked\n"
  with_tool(() => {
    expect run_command(each("--retime", "--rewrite"), input: input)
      == CommandResult { exit_code: 1, stderr }
    expect run_command("", input: input).stdout.contains("2 slots are over the limit.")
    expect run_command("--waits", input: input).exit_code == 0
  })
}

test "of two fixed slots that clash, the one that's seen later is named" with scenarios {
  sheet = """
    session 09:00-10:00
    long-wait 10
    limit 0%
    visit a 30
    slot 9:10 a fixed
    # interpreter
    slot 9:00 a fixed
    slot 9:45 a

    """
  message = "line 5: the sheet can't be re-timed, since the fixed slot at 09:10 "
    + "is over the limit even with only the fixed slots booked"
  expect_refusal("--retime", sheet, message)
}

test "options that each replace the report are refused together, by name" with scenarios {
  (arguments, named) = each(
    ("--retime --waits morning.txt", "--waits and --retime"),
    ("--waits --exact --retime missing.txt", "--waits and --retime"),
    ("--rewrite --waits", "--waits and --rewrite"),
    ("--rewrite --retime", "--retime and --rewrite"),
    ("--rewrite --retime --waits", "--waits and --retime and --rewrite"),
  )
  stderr = "waiting-odds: {named} can't be used together (see --help)\n"
  with_tool(() => expect run_command(arguments) == CommandResult { exit_code: 2, stderr })
}

test "a mistake in the template exits with 1" with scenarios {
  option = each("", "--retime", "--rewrite")
  with_tool(() => {
    expect run_command(option, input: "\nlimit 25") == CommandResult {
      exit_code: 1,
      stderr: "waiting-odds: line 2: \"25\" isn't a chance from 0% to 100%, such as 12.5% or 1/3\n",
    }

    expect run_command(option, input: "") == CommandResult {
      exit_code: 1,
      stderr: "waiting-odds: the template needs a line like: session 08:00-12:00\n",
    }

    write_file("binary", [u8(255)])
    expect run_command("binary {option}")
      == CommandResult { exit_code: 1, stderr: "waiting-odds: the template isn't UTF-8 text\n" }
  })
}

test "a visit whose chances fall short of 100% is refused, with their total" with scenarios {
  sheet = """
    session 09:00-10:00
    long-wait 10
    limit 0%
    visit a 10=33.3% 20=33.3% 30=33.3%
    slot 9:00 a

    """
  message = "line 4: the lengths' chances total 999/1000 (99.9%), and must total exactly 100%"
  expect_refusal("", sheet, message)
}

test "a slot during a break is refused by its own line" with scenarios {
  sheet = """
    session 09:00-10:00
    long-wait 10
    limit 0%
    visit a 10
    slot 9:30 a
    slot 9:20 a
    break 9:20-9:30

    """
  message = "line 6: 09:20 is during a break"
  expect_refusal("--waits", sheet, message)
}

test "a word other than fixed after a slot's visit type is a mistake" with scenarios {
  input = overbooked.replace("long # overbooked", "long  pinned # interpreter")
  stderr = "waiting-odds: line 8: expected a line like: slot 08:00 review\n"
  with_tool(() => expect run_command("", input: input) == CommandResult { exit_code: 1, stderr })
}

test "a vertical tab or a form feed is a mistake, even in a comment" with scenarios {
  (lines, name) = each(
    ("# cancelled:\u{b}slot 9:00 a\n", "vertical tab"),
    ("slot 9:00 a\u{c}\nslot 9:10 a\n", "form feed"),
    ("\u{c}\nslot 9:00\n", "form feed"),
  )
  input = "session 09:00-10:00\nlong-wait 10\nlimit 0%\nvisit a 10\n{lines}"
  stderr = "waiting-odds: line 5: there's a {name} here, so remove it or start a new line\n"
  option = each("", "--waits", "--retime", "--rewrite")
  with_tool(
    () => expect run_command(option, input: input) == CommandResult { exit_code: 1, stderr }
  )
}

test "a missing file or an unknown option exits with 2" with scenarios {
  with_tool(() => {
    name = each("x", "sheet.txt")
    stderr = "waiting-odds: \"{name}\": no such file or folder\n"
    expect run_command(name) == CommandResult { exit_code: 2, stderr }
    expect run_command("--fast").exit_code == 2
    expect run_command("--help").stdout.contains("usage")
  })
}

test "a reader that goes away ends the tool with 141" with scenarios {
  with_tool(() => {
    process = start_command("morning.txt")
    process.close_output()
    expect process.wait_for_exit(1m) == 141
  })
}
