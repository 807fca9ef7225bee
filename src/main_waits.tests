// What the command prints with --waits.
import server/scenarios { CommandResult, run_command }
import ./main { expect_output, with_tool }

test "--waits lists each slot's waits, and not a break's" with scenarios {
  input = "session 8:00-9:00\nlong-wait 5\nlimit 0%\nvisit a 10 20 no-show 25%\n"
    + "slot 8:00 a\nbreak 8:05-8:10\nslot 8:10 a\n"
  stdout = """
    Time   Visit  Wait  Chance
    08:00  a         0       1
    08:10  a         0     1/4
    08:10  a         5     3/8
    08:10  a        15     3/8

    """
  with_tool(() => expect run_command("--waits --exact", input: input) == CommandResult { stdout })
}

test "--waits numbers the slots that share a time, fixed or not" with scenarios {
  sheet = """
    session 09:00-10:00
    long-wait 10
    limit 50%
    visit review 10 20 no-show 20%
    visit phone 5
    slot 9:00 review
    slot 9:00 phone fixed
    break 9:20-9:30
    slot 9:30 review

    """
  stdout = """
    Time   Visit            Wait  Chance
    09:00  review (1 of 2)     0  100.0%
    09:00  phone (2 of 2)      0   20.0%
    09:00  phone (2 of 2)     10   40.0%
    09:00  phone (2 of 2)     20   40.0%
    09:30  review              0   60.0%
    09:30  review              5   40.0%

    """
  expect_output("--waits", sheet, stdout)
}

test "--waits lists a wait that ends long after the session" with scenarios {
  sheet = """
    session 09:00-09:30
    long-wait 5
    limit 25%
    visit a 10=2/3 600=1/3
    slot 9:00 a
    slot 9:10 a
    slot 9:20 a

    """
  stdout = """
    Time   Visit  Wait  Chance
    09:00  a         0       1
    09:10  a         0     2/3
    09:10  a       590     1/3
    09:20  a         0     4/9
    09:20  a       590     4/9
    09:20  a      1180     1/9

    """
  expect_output("--waits --exact", sheet, stdout)
}
