// These tests run the real main on a simulated machine.
import tasks
import server/scenarios { CommandResult, run_command, start_command, write_file }
import ./model_typed { Typed }

const morning: [u8] = embed "../examples/morning.txt"
const morning_report: [u8] = embed "../examples/morning.out"
const family_doctor: [u8] = embed "../examples/family_doctor.txt"
const family_doctor_retimed: [u8] = embed "../examples/family_doctor.out"

fn with_tool(scene: fn()) {
  scenarios.run(main, autostart: false, () => {
    write_file("morning.txt", morning)
    scene()
  })
}

test "the example is read from a file or from standard input" with scenarios {
  with_tool(() => {
    expected = CommandResult { stdout: morning_report.utf8_lossy() }
    expect run_command("morning.txt") == expected
    expect run_command("", input: morning.utf8_lossy()) == expected
  })
}

test "--exact prints fractions" with scenarios {
  with_tool(() => expect run_command("--exact morning.txt").stdout.contains("a chance of 3/10."))
}

test "--waits lists each slot's waits, and not a break's" with scenarios {
  input = "session 8:00-9:00\nlong-wait 5\nlimit 0%\nvisit a 10 20 no-show 25%\n"
    + "slot 8:00 a\nbreak 8:05-8:10\nslot 8:10 a\n"
  stdout = """
    Time   Visit  Wait  Chance
    08:00  a         0       1
    08:10  a         0     1/4
    08:10  a         5     3/8
    08:10  a        15     3/8

    """
  with_tool(() => expect run_command("--waits --exact", input: input) == CommandResult { stdout })
}

fn expect_output(arguments: Str, sheet: Str, stdout: Str, stderr: Str = "") {
  with_tool(() => {
    write_file("sheet.txt", sheet)
    expect run_command("{arguments} sheet.txt") == CommandResult { stdout, stderr }
    expect run_command(arguments, input: sheet) == CommandResult { stdout, stderr }
  })
}

fn strict_morning() -> Text {
  morning.utf8_lossy()
    .replace("30% chance", "10% chance")
    .replace("limit 30%", "limit 10%")
    .replace("10:30 new", "10:30 new     # first after coffee")
}

const overbooked = "session 09:00-10:00\nlong-wait 10\nlimit 0%\nvisit long 30\nvisit short 10\n"
  + "slot 9:00 long\nslot 9:10 long\nslot 9:20 long # overbooked\nslot 9:45 short\n"

test "--retime moves slots earlier to make room for later ones" with scenarios {
  stdout = """
    Session 08:30-12:00. A long wait is more than 15 minutes. The limit is a chance of 10.0%.

    Was    Visit   Now    Moved  Long wait was  Long wait now
    08:30  review  08:30                  0.0%           0.0%
    08:50  review  08:50                  0.0%           0.0%
    09:10  new     09:05     -5           0.0%           0.0%
    09:45  review  09:35    -10           1.3%           8.1%
    10:05  phone   10:00     -5           1.3%           2.3%
    10:30  new     10:10    -20           0.8%           1.8%
    11:00  review  10:55     -5           5.9%           5.3%
    11:15  review  11:10     -5           9.4%           9.9%
    11:30  review  11:30                 15.2%           8.4%
    11:45  review  11:45                 18.8%           9.1%

    Slots moved: 6. Left out: 0.

    Sheet  Slots  Worst slot  Total wait  Idle  Overtime  Break late
    was       10       18.8%        33.3  40.6       9.2         1.7
    now       10        9.9%        33.2  38.7       7.2        25.1

    """
  expect_output("--retime", strict_morning(), stdout)
}

test "--retime says which slots are left out, and still exits with 0" with scenarios {
  stdout = """
    Session 09:00-10:00. A long wait is more than 10 minutes. The limit is a chance of 0.0%.

    Was    Visit  Now       Moved  Long wait was  Long wait now
    09:00  long   09:00                     0.0%           0.0%
    09:10  long   09:20       +10         100.0%           0.0%
    09:20  long   left out                100.0%
    09:45  short  09:50        +5         100.0%           0.0%

    Slots moved: 2. Left out: 1.

    Sheet  Slots  Worst slot  Total wait  Idle  Overtime
    was        4      100.0%       105.0   0.0      40.0
    now        3        0.0%        20.0   0.0      10.0

    """
  expect_output("--retime", overbooked, stdout)
}

test "--retime --exact leaves a sheet that's within the limit as it is" with scenarios {
  sheet = """
    session 09:00-09:30
    long-wait 5
    limit 1/4
    visit a 10 20 no-show 1/2
    slot 09:02 a
    slot 09:13 a
    slot 09:28 a

    """
  stdout = """
    Session 09:00-09:30. A long wait is more than 5 minutes. The limit is a chance of 1/4.

    Was    Visit  Now    Moved  Long wait was  Long wait now
    09:02  a      09:02                     0              0
    09:13  a      09:13                   1/4            1/4
    09:28  a      09:28                  1/16           1/16

    Slots moved: 0. Left out: 0.

    Sheet  Slots  Worst slot  Total wait  Idle  Overtime
    was        3         1/4       69/32  63/4      33/4
    now        3         1/4       69/32  63/4      33/4

    """
  expect_output("--retime --exact", sheet, stdout)
}

test "--retime mends the family doctor's morning" with scenarios {
  expect_output("--retime", family_doctor.utf8_lossy(), family_doctor_retimed.utf8_lossy())
}

test "--rewrite changes only the times, with or without --exact" with scenarios {
  stdout = """
    # A morning clinic whose late slots run behind.
    session 08:30-12:00

    # No slot should have more than a 10% chance of a wait of more than 15 minutes.
    long-wait 15
    limit 10%

    visit new     20=20% 30=50% 45=30%  no-show 15%
    visit review  10=30% 15=45% 25=25%  no-show 10%
    visit phone   5 10

    slot  08:30 review
    slot  08:50 review
    slot  09:05 new
    slot  09:35 review
    slot  10:00 phone
    break 10:15-10:30
    slot  10:10 new     # first after coffee
    slot  10:55 review
    slot  11:10 review
    slot  11:30 review
    slot  11:45 review

    """
  expect_output(each("--rewrite", "--rewrite --exact"), strict_morning(), stdout)
}

test "--rewrite comments out a slot that's left out, and keeps the line endings" with scenarios {
  stdout = """
    session 09:00-10:00
    long-wait 10
    limit 0%
    visit long 30
    visit short 10
    slot 9:00 long
    slot 09:20 long
    # left out: slot 9:20 long # overbooked
    slot 09:50 short

    """
  stderr = "waiting-odds: line 8: the slot at 09:20 was left out\n"
  expect_output("--rewrite", overbooked.replace("\n", "\r\n"), stdout.replace("\n", "\r\n"), stderr)
}

test "--rewrite names a slot that's left out on standard error" with scenarios {
  kept = "session 09:00-10:00\nlong-wait 10\nlimit 0%\nvisit a 60\nslot 9:00 a\n"
  stderr = "waiting-odds: line 6: the slot at 09:30 was left out\n"
  expect_output("--rewrite", "{kept}slot 9:30 a\n", "{kept}# left out: slot 9:30 a\n", stderr)
}

test "--rewrite names every slot that it leaves out, and no other" (typed: Typed) with scenarios {
  stdout = typed.text(typed.edited_lines())
  expect_output("--rewrite", typed.text(typed.lines()), stdout, typed.notices())
}

test "--rewrite trades the lines of slots that now share a time" with scenarios {
  settings =
    "session 09:00-09:40\nlong-wait 10\nlimit 0%\ngrid 20\nvisit review 20\nvisit phone 5\n"
  expect_output(
    "--rewrite",
    "{settings}slot 09:20 review # first\nslot 09:20 review # second\n# Calls\nslot 09:00 phone\n",
    "{settings}slot 09:00 phone\nslot 09:20 review # second\n# Calls\nslot 09:00 review # first\n",
  )
}

test "the gap isn't a fixed slot, though that still counts among those at its time" with scenarios {
  sheet = """
    session 09:00-10:00
    long-wait 10
    limit 25%
    visit long 20 30
    visit short 10
    slot 09:00 long fixed
    slot 09:00 short
    slot 09:30 short
    slot 09:40 long

    """
  stdout = """
    Session 09:00-10:00. A long wait is more than 10 minutes. The limit is a chance of 25.0%.

    Time   Visit  Allowed  Takes  Wait  Long wait  Idle  Overtime
    09:00  long         0   25.0   0.0       0.0%   0.0       0.0
    09:00  short       30   10.0  25.0     100.0%   0.0       0.0  over limit
    09:30  short       10   10.0   5.0       0.0%   0.0       0.0
    09:40  long        20   25.0   5.0       0.0%   0.0      10.0
    Total                                           0.0      10.0

    1 slot is over the limit.

    One change   Best place            Worst slot  Total wait  Idle  Overtime
    none                                   100.0%        35.0   0.0      10.0
    extra long   no room
    extra short  no room
    gap          09:00 short (2 of 2)        0.0%         0.0   5.0       5.0

    """
  expect_output("", sheet, stdout)
}

test "the gap's row says so if only fixed slots would help" with scenarios {
  sheet = """
    session 09:00-10:00
    long-wait 10
    limit 25%
    visit long 20 30
    visit short 10
    slot 09:00 long fixed
    slot 09:25 short fixed
    slot 09:50 short

    """
  stdout = """
    Session 09:00-10:00. A long wait is more than 10 minutes. The limit is a chance of 25.0%.

    Time   Visit  Allowed  Takes  Wait  Long wait  Idle  Overtime
    09:00  long        25   25.0   0.0       0.0%   2.5       0.0
    09:25  short       25   10.0   2.5       0.0%  12.5       0.0
    09:50  short       10   10.0   0.0       0.0%   0.0       0.0
    Total                                          15.0       0.0

    No slot is over the limit.

    One change   Best place        Worst slot  Total wait  Idle  Overtime
    none                                 0.0%         2.5  15.0       0.0
    extra long   no room
    extra short  09:40                   0.0%         2.5   5.0       0.0
    gap          only fixed slots

    """
  expect_output("", sheet, stdout)
}

test "--retime works around the family doctor's interpreter" with scenarios {
  sheet = family_doctor.utf8_lossy().replace("11:20 double", "11:20 double fixed # interpreter")
  stdout = """
    Session 08:30-12:30. A long wait is more than 20 minutes. The limit is a chance of 20.0%.

    Was    Visit    Now       Moved  Long wait was  Long wait now
    08:30  routine  08:30                     0.0%           0.0%
    08:40  routine  08:40                     0.0%           0.0%
    08:50  routine  08:45        -5           1.3%           3.9%
    09:00  double   08:50       -10           3.0%          13.0%
    09:20  routine  09:10       -10           5.3%          19.9%
    09:30  routine  09:25        -5           7.6%          13.6%
    09:40  routine  09:35        -5          10.2%          16.1%
    09:50  routine  09:45        -5          12.8%          18.8%
    10:00  routine  10:00                    15.2%          13.2%
    10:10  routine  10:10                    17.7%          15.2%
    10:20  routine  10:20                    20.1%          17.4%
    10:50  routine  10:50                    22.4%          19.6%
    11:00  routine  11:05        +5          24.7%          14.3%
    11:10  routine  left out                 26.9%
    11:20  double   11:20     fixed          29.0%          10.4%
    11:40  routine  11:35        -5          30.2%          17.8%
    11:50  routine  11:50                    32.0%          13.5%
    12:00  routine  12:00                    33.9%          15.6%
    12:10  routine  12:10                    35.6%          17.8%
    12:20  routine  12:20                    37.3%          20.0%

    Slots moved: 8. Left out: 1.

    Sheet  Slots  Worst slot  Total wait  Idle  Overtime  Break late
    was       20       37.3%       195.6  13.1      18.8        12.6
    now       19       20.0%       160.7  17.1      12.5        11.3

    """
  expect_output("--retime", sheet, stdout)
}

test "--retime leaves out an earlier slot for a fixed one, which doesn't count as moved"
    with scenarios {
  sheet = overbooked.replace("long # overbooked", "long  fixed # interpreter")
  stdout = """
    Session 09:00-10:00. A long wait is more than 10 minutes. The limit is a chance of 0.0%.

    Was    Visit  Now       Moved  Long wait was  Long wait now
    09:00  long   09:00                     0.0%           0.0%
    09:10  long   left out                100.0%
    09:20  long   09:20     fixed         100.0%           0.0%
    09:45  short  09:50        +5         100.0%           0.0%

    Slots moved: 1. Left out: 1.

    Sheet  Slots  Worst slot  Total wait  Idle  Overtime
    was        4      100.0%       105.0   0.0      40.0
    now        3        0.0%        20.0   0.0      10.0

    """
  expect_output("--retime", sheet, stdout)
}

test "--retime tells a visit type called fixed from the mark" with scenarios {
  sheet = """
    session 09:00-10:00
    long-wait 5
    limit 0%
    visit fixed 20
    slot 09:00 fixed
    slot 09:10 fixed
    slot 09:37 fixed fixed

    """
  stdout = """
    Session 09:00-10:00. A long wait is more than 5 minutes. The limit is a chance of 0.

    Was    Visit  Now    Moved  Long wait was  Long wait now
    09:00  fixed  09:00                     0              0
    09:10  fixed  09:15     +5              1              0
    09:37  fixed  09:37  fixed              0              0

    Slots moved: 1. Left out: 0.

    Sheet  Slots  Worst slot  Total wait  Idle  Overtime
    was        3           1          13     0         0
    now        3           0           8     0         0

    """
  expect_output("--retime --exact", sheet, stdout)
}

test "--rewrite leaves a fixed slot's line as it was written" with scenarios {
  sheet = overbooked.replace("long # overbooked", "long  fixed # interpreter")
  stdout = """
    session 09:00-10:00
    long-wait 10
    limit 0%
    visit long 30
    visit short 10
    slot 9:00 long
    # left out: slot 9:10 long
    slot 9:20 long  fixed # interpreter
    slot 09:50 short

    """
  stderr = "waiting-odds: line 7: the slot at 09:10 was left out\n"
  expect_output("--rewrite", sheet, stdout, stderr)
}

test "--rewrite trades a fixed slot's line like any other" with scenarios {
  sheet = """
    session 09:00-09:40
    long-wait 10
    limit 0%
    grid 20
    visit review 20
    visit phone 5
    slot 09:20 review # first
    slot 09:20 review # second
    slot 9:00 phone fixed # transport

    """
  stdout = """
    session 09:00-09:40
    long-wait 10
    limit 0%
    grid 20
    visit review 20
    visit phone 5
    slot 9:00 phone fixed # transport
    slot 09:20 review # second
    slot 09:00 review # first

    """
  expect_output("--rewrite", sheet, stdout)
}

test "--retime keeps a slot that fits at a fixed one's time, off the grid" with scenarios {
  sheet = """
    session 09:00-10:00
    long-wait 10
    limit 0%
    visit a 21
    visit b 2
    slot 9:00 a
    slot 9:05 b
    slot 9:13 a fixed

    """
  stdout = """
    Session 09:00-10:00. A long wait is more than 10 minutes. The limit is a chance of 0.0%.

    Was    Visit  Now    Moved  Long wait was  Long wait now
    09:00  a      09:00                  0.0%           0.0%
    09:05  b      09:13     +8         100.0%           0.0%
    09:13  a      09:13  fixed           0.0%           0.0%

    Slots moved: 1. Left out: 0.

    Sheet  Slots  Worst slot  Total wait  Idle  Overtime
    was        3      100.0%        26.0  16.0       0.0
    now        3        0.0%        18.0  16.0       0.0

    """
  expect_output("--retime", sheet, stdout)
}

test "--rewrite puts a slot above the fixed one whose time it now shares" with scenarios {
  sheet = """
    session 09:00-10:00
    long-wait 10
    limit 0%
    visit a 21
    visit b 2
    slot 9:13 a fixed # interpreter
    slot 9:00 a
    slot 9:05 b # results

    """
  stdout = """
    session 09:00-10:00
    long-wait 10
    limit 0%
    visit a 21
    visit b 2
    slot 09:13 b # results
    slot 9:00 a
    slot 9:13 a fixed # interpreter

    """
  expect_output("--rewrite", sheet, stdout)
}

test "an extra booking's row says how late it makes lunch" with scenarios {
  sheet = """
    session 11:00-13:30
    long-wait 10
    limit 0%
    visit a 50
    slot 11:00 a
    break 12:00-12:45

    """
  stdout = """
    Session 11:00-13:30. A long wait is more than 10 minutes. The limit is a chance of 0.0%.

    Time   Visit    Allowed  Takes  Wait  Long wait  Idle  Overtime
    11:00  a             60   50.0   0.0       0.0%  10.0       0.0
    12:00  (break)       90   45.0   0.0             45.0       0.0
    Total                                            55.0       0.0

    No slot is over the limit.

    One change  Best place  Worst slot  Total wait  Idle  Overtime  Break late
    none                          0.0%         0.0  55.0       0.0         0.0
    extra a     11:50             0.0%         0.0   5.0       0.0        40.0
    gap         not needed

    """
  expect_output("", sheet, stdout)
}

test "--retime says how late it makes lunch" with scenarios {
  sheet = """
    session 12:00-14:30
    long-wait 10
    limit 0%
    visit a 30
    break 12:30-13:30
    slot 13:30 a
    slot 13:45 a fixed

    """
  stdout = """
    Session 12:00-14:30. A long wait is more than 10 minutes. The limit is a chance of 0.0%.

    Was    Visit  Now    Moved  Long wait was  Long wait now
    13:30  a      12:25    -65           0.0%           0.0%
    13:45  a      13:45  fixed         100.0%           0.0%

    Slots moved: 1. Left out: 0.

    Sheet  Slots  Worst slot  Total wait  Idle  Overtime  Break late
    was        2      100.0%        15.0  30.0       0.0         0.0
    now        2        0.0%        10.0  30.0       0.0        25.0

    """
  expect_output("--retime", sheet, stdout)
}

test "Break late is the highest Wait of any break, and follows --exact" with scenarios {
  sheet = """
    session 09:00-11:00
    long-wait 10
    limit 0%
    grid 30
    visit a 10 25
    slot 9:00 a
    break 9:20-9:30
    slot 9:40 a
    break 9:50-10:00
    break 10:50-11:00

    """
  stdout = """
    Session 09:00-11:00. A long wait is more than 10 minutes. The limit is a chance of 0.

    Time   Visit    Allowed  Takes  Wait  Long wait  Idle  Overtime
    09:00  a             20   35/2     0          0     5         0
    09:20  (break)       20     10   5/2             15/2         0
    09:40  a             10   35/2     0          0     0         0
    09:50  (break)       60     10  15/2             85/2         0
    10:50  (break)       10     10     0                0         0
    Total                                              55         0

    No slot is over the limit.

    One change  Best place  Worst slot  Total wait  Idle  Overtime  Break late
    none                             0           0    55         0        15/2
    extra a     10:30                0           0    40       5/2        15/2
    gap         not needed

    """
  expect_output("--exact", sheet, stdout)
}

test "fixed slots that are over the limit by themselves can't be re-timed" with scenarios {
  input = "session 9:00-10:00\nlong-wait 10\nlimit 0%\nvisit a 30\nbreak 9:00-9:05\n"
    + "slot 9:20 a fixed\n\nslot 9:10 a fixed\nslot 9:05 a\n"
  stderr = "waiting-odds: line 6: the sheet can't be re-timed, since the fixed slot at 09:20 "
    + "is over the limit even with only the fixed slots booked\n"
  with_tool(() => {
    expect run_command(each("--retime", "--rewrite"), input: input)
      == CommandResult { exit_code: 1, stderr }
    expect run_command("", input: input).stdout.contains("2 slots are over the limit.")
    expect run_command("--waits", input: input).exit_code == 0
  })
}

test "options that each replace the report are refused together, by name" with scenarios {
  (arguments, named) = each(
    ("--retime --waits morning.txt", "--waits and --retime"),
    ("--waits --exact --retime missing.txt", "--waits and --retime"),
    ("--rewrite --waits", "--waits and --rewrite"),
    ("--rewrite --retime", "--retime and --rewrite"),
    ("--rewrite --retime --waits", "--waits and --retime and --rewrite"),
  )
  stderr = "waiting-odds: {named} can't be used together (see --help)\n"
  with_tool(() => expect run_command(arguments) == CommandResult { exit_code: 2, stderr })
}

test "a mistake in the template exits with 1" with scenarios {
  option = each("", "--retime", "--rewrite")
  with_tool(() => {
    expect run_command(option, input: "\nlimit 25") == CommandResult {
      exit_code: 1,
      stderr: "waiting-odds: line 2: \"25\" isn't a chance from 0% to 100%, such as 12.5% or 1/3\n",
    }

    expect run_command(option, input: "") == CommandResult {
      exit_code: 1,
      stderr: "waiting-odds: the template needs a line like: session 08:00-12:00\n",
    }

    write_file("binary", [u8(255)])
    expect run_command("binary {option}")
      == CommandResult { exit_code: 1, stderr: "waiting-odds: the template isn't UTF-8 text\n" }
  })
}

test "a word other than fixed after a slot's visit type is a mistake" with scenarios {
  input = overbooked.replace("long # overbooked", "long  pinned # interpreter")
  stderr = "waiting-odds: line 8: expected a line like: slot 08:00 review\n"
  with_tool(() => expect run_command("", input: input) == CommandResult { exit_code: 1, stderr })
}

test "a vertical tab or a form feed is a mistake, even in a comment" with scenarios {
  (lines, name) = each(
    ("# cancelled:\u{b}slot 9:00 a\n", "vertical tab"),
    ("slot 9:00 a\u{c}\nslot 9:10 a\n", "form feed"),
    ("\u{c}\nslot 9:00\n", "form feed"),
  )
  input = "session 09:00-10:00\nlong-wait 10\nlimit 0%\nvisit a 10\n{lines}"
  stderr = "waiting-odds: line 5: there's a {name} here, so remove it or start a new line\n"
  option = each("", "--waits", "--retime", "--rewrite")
  with_tool(
    () => expect run_command(option, input: input) == CommandResult { exit_code: 1, stderr }
  )
}

test "a missing file or an unknown option exits with 2" with scenarios {
  with_tool(() => {
    expect run_command("x")
      == CommandResult { exit_code: 2, stderr: "waiting-odds: \"x\": no such file or folder\n" }
    expect run_command("--fast").exit_code == 2
    expect run_command("--help").stdout.contains("usage")
  })
}

test "a reader that goes away ends the tool with 141" with scenarios {
  with_tool(() => {
    process = start_command("morning.txt")
    process.close_output()
    expect process.wait_for_exit(1m) == 141
  })
}

// Changes one byte of the example, or truncates it there.
test "a damaged template is read or refused, with no panic or hang" (position: u16, new_byte: u8?) {
  var input = copy morning
  index = Int(position) % input.size
  if new_byte is some(byte) { input[index] = byte } else { input.truncate(index) }
  _ = tasks.isolated(limits: tasks.Limits { cpu: :total(1s), memory: 1 << 28 }, () => {
    template = template_file.parse(input.utf8_lossy()) catch _ { return 0 }
    template.entries.size
  })
}
