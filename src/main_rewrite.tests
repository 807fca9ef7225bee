// What the command prints with --rewrite.
import server/scenarios
import ./main { expect_output }
import ./model_typed { Typed }
import ./sheets { interpreter, overbooked, strict_morning }

test "--rewrite changes only the times, with or without --exact" with scenarios {
  stdout = """
    # A morning clinic whose late slots run behind.
    session 08:30-12:00

    # No slot should have more than a 10% chance of a wait of more than 15 minutes.
    long-wait 15
    limit 10%

    visit new     20=20% 30=50% 45=30%  no-show 15%
    visit review  10=30% 15=45% 25=25%  no-show 10%
    visit phone   5 10

    slot  08:30 review
    slot  08:50 review
    slot  09:05 new
    slot  09:35 review
    slot  10:00 phone
    break 10:15-10:30
    slot  10:10 new     # first after coffee
    slot  10:55 review
    slot  11:10 review
    slot  11:30 review
    slot  11:45 review

    """
  expect_output(each("--rewrite", "--rewrite --exact"), strict_morning(), stdout)
}

test "--rewrite comments out a slot that's left out, and keeps the line endings" with scenarios {
  stdout = """
    session 09:00-10:00
    long-wait 10
    limit 0%
    visit long 30
    visit short 10
    slot 9:00 long
    slot 09:20 long
    # left out: slot 9:20 long # overbooked
    slot 09:50 short

    """
  stderr = "waiting-odds: line 8: the slot at 09:20 was left out\n"
  expect_output("--rewrite", overbooked.replace("\n", "\r\n"), stdout.replace("\n", "\r\n"), stderr)
}

test "--rewrite leaves a fixed slot's line as it was written" with scenarios {
  stdout = """
    session 09:00-10:00
    long-wait 10
    limit 0%
    visit long 30
    visit short 10
    slot 9:00 long
    # left out: slot 9:10 long
    slot 9:20 long  fixed # interpreter
    slot 09:50 short

    """
  stderr = "waiting-odds: line 7: the slot at 09:10 was left out\n"
  expect_output("--rewrite", interpreter, stdout, stderr)
}

test "--rewrite names a slot that's left out on standard error" with scenarios {
  kept = "session 09:00-10:00\nlong-wait 10\nlimit 0%\nvisit a 60\nslot 9:00 a\n"
  stderr = "waiting-odds: line 6: the slot at 09:30 was left out\n"
  expect_output("--rewrite", "{kept}slot 9:30 a\n", "{kept}# left out: slot 9:30 a\n", stderr)
}

test "--rewrite names left-out slots in the order that they'd be seen" with scenarios {
  sheet = """
    session 09:00-10:00
    long-wait 10
    limit 0%
    visit a 60
    slot 9:40 a # last

    # early
    slot 9:20 a
    slot 9:00 a

    """
  stdout = """
    session 09:00-10:00
    long-wait 10
    limit 0%
    visit a 60
    # left out: slot 9:40 a # last

    # early
    # left out: slot 9:20 a
    slot 9:00 a

    """
  stderr = """
    waiting-odds: line 8: the slot at 09:20 was left out
    waiting-odds: line 5: the slot at 09:40 was left out

    """
  expect_output("--rewrite", sheet, stdout, stderr)
}

test "--rewrite names every slot that it leaves out, and no other" (typed: Typed) with scenarios {
  stdout = typed.text(typed.edited_lines())
  expect_output("--rewrite", typed.text(typed.lines()), stdout, typed.notices())
}

test "--rewrite trades the lines of slots that now share a time" with scenarios {
  settings =
    "session 09:00-09:40\nlong-wait 10\nlimit 0%\ngrid 20\nvisit review 20\nvisit phone 5\n"
  expect_output(
    "--rewrite",
    "{settings}slot 09:20 review # first\nslot 09:20 review # second\n# Calls\nslot 09:00 phone\n",
    "{settings}slot 09:00 phone\nslot 09:20 review # second\n# Calls\nslot 09:00 review # first\n",
  )
}

test "--rewrite trades a fixed slot's line like any other" with scenarios {
  sheet = """
    session 09:00-09:40
    long-wait 10
    limit 0%
    grid 20
    visit review 20
    visit phone 5
    slot 09:20 review # first
    slot 09:20 review # second
    slot 9:00 phone fixed # transport

    """
  stdout = """
    session 09:00-09:40
    long-wait 10
    limit 0%
    grid 20
    visit review 20
    visit phone 5
    slot 9:00 phone fixed # transport
    slot 09:20 review # second
    slot 09:00 review # first

    """
  expect_output("--rewrite", sheet, stdout)
}

test "--rewrite puts a slot above the fixed one whose time it now shares" with scenarios {
  sheet = """
    session 09:00-10:00
    long-wait 10
    limit 0%
    visit a 21
    visit b 2
    slot 9:13 a fixed # interpreter
    slot 9:00 a
    slot 9:05 b # results

    """
  stdout = """
    session 09:00-10:00
    long-wait 10
    limit 0%
    visit a 21
    visit b 2
    slot 09:13 b # results
    slot 9:00 a
    slot 9:13 a fixed # interpreter

    """
  expect_output("--rewrite", sheet, stdout)
}
