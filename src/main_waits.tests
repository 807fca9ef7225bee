// What the command prints with --waits.
import server/scenarios { CommandResult, run_command }
import ./main { with_tool }

test "--waits lists each slot's waits, and not a break's" with scenarios {
  input = "session 8:00-9:00\nlong-wait 5\nlimit 0%\nvisit a 10 20 no-show 25%\n"
    + "slot 8:00 a\nbreak 8:05-8:10\nslot 8:10 a\n"
  stdout = """
    Time   Visit  Wait  Chance
    08:00  a         0       1
    08:10  a         0     1/4
    08:10  a         5     3/8
    08:10  a        15     3/8

    """
  with_tool(() => expect run_command("--waits --exact", input: input) == CommandResult { stdout })
}
