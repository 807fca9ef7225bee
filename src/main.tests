// These tests run the real main on a simulated machine.
import tasks
import server/scenarios { CommandResult, run_command, start_command, write_file }

const morning: [u8] = embed "../examples/morning.txt"
const morning_report: [u8] = embed "../examples/morning.out"

fn with_tool(scene: fn()) {
  scenarios.run(main, autostart: false, () => {
    write_file("morning.txt", morning)
    scene()
  })
}

test "the example is read from a file or from standard input" with scenarios {
  with_tool(() => {
    expected = CommandResult { stdout: morning_report.utf8_lossy() }
    expect run_command("morning.txt") == expected
    expect run_command("", input: morning.utf8_lossy()) == expected
  })
}

test "--exact prints fractions" with scenarios {
  with_tool(() => expect run_command("--exact morning.txt").stdout.contains("a chance of 3/10."))
}

test "--waits lists each slot's waits, and not a break's" with scenarios {
  input = "session 8:00-9:00\nlong-wait 5\nlimit 0%\nvisit a 10 20 no-show 25%\n"
    + "slot 8:00 a\nbreak 8:05-8:10\nslot 8:10 a\n"
  stdout = """
    Time   Visit  Wait  Chance
    08:00  a         0       1
    08:10  a         0     1/4
    08:10  a         5     3/8
    08:10  a        15     3/8

    """
  with_tool(() => expect run_command("--waits --exact", input: input) == CommandResult { stdout })
}

test "a mistake in the template exits with 1" with scenarios {
  with_tool(() => {
    expect run_command("", input: "\nlimit 25") == CommandResult {
      exit_code: 1,
      stderr: "waiting-odds: line 2: \"25\" isn't a chance from 0% to 100%, such as 12.5% or 1/3\n",
    }

    expect run_command("", input: "") == CommandResult {
      exit_code: 1,
      stderr: "waiting-odds: the template needs a line like: session 08:00-12:00\n",
    }

    write_file("binary", [u8(255)])
    expect run_command("binary")
      == CommandResult { exit_code: 1, stderr: "waiting-odds: the template isn't UTF-8 text\n" }
  })
}

test "a missing file or an unknown option exits with 2" with scenarios {
  with_tool(() => {
    expect run_command("x")
      == CommandResult { exit_code: 2, stderr: "waiting-odds: \"x\": no such file or folder\n" }
    expect run_command("--fast").exit_code == 2
    expect run_command("--help").stdout.contains("usage")
  })
}

test "a reader that goes away ends the tool with 141" with scenarios {
  with_tool(() => {
    process = start_command("morning.txt")
    process.close_output()
    expect process.wait_for_exit(1m) == 141
  })
}

// Changes one byte of the example, or truncates it there.
test "a damaged template is read or refused, with no panic or hang" (position: u16, new_byte: u8?) {
  var input = copy morning
  index = Int(position) % input.size
  if new_byte is some(byte) { input[index] = byte } else { input.truncate(index) }
  _ = tasks.isolated(limits: tasks.Limits { cpu: :total(1s), memory: 1 << 28 }, () => {
    template = template_file.parse(input.utf8_lossy()) catch _ { return 0 }
    template.entries.size
  })
}
