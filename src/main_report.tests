// The report that the command prints when no option replaces it.
import server/scenarios { run_command }
import ./main { expect_output, with_tool }

test "--exact prints fractions" with scenarios {
  with_tool(() => expect run_command("--exact morning.txt").stdout.contains("a chance of 3/10."))
}

test "the report shows an unbooked start, and chances that are nearly 0% or 100%" with scenarios {
  sheet = """
    session 09:00-09:40
    long-wait 1
    limit 25%
    visit a 10=99.99% 1010=0.01%
    visit b 20 no-show 0.01%
    slot 9:05 a
    slot 9:15 b
    slot 9:30 a

    """
  stdout = """
    Session 09:00-09:40. A long wait is more than 1 minute. The limit is a chance of 25.0%.

    Time   Visit       Allowed  Takes  Wait  Long wait  Idle  Overtime
    09:00  (unbooked)                                    5.0
    09:05  a                10   10.1   0.0       0.0%   0.0       0.1
    09:15  b                15   20.0   0.1      <0.1%   0.0       0.0
    09:30  a                10   10.1   5.1     >99.9%   0.0       5.1  over limit
    Total                                                5.0       5.2

    1 slot is over the limit.

    One change  Best place  Worst slot  Total wait  Idle  Overtime
    none                        >99.9%         5.2   5.0       5.2
    extra a     no room
    extra b     no room
    gap         09:30 a          <0.1%         0.1  10.0       0.1

    """
  expect_output("", sheet, stdout)
}

test "the gap isn't a fixed slot, though that still counts among those at its time" with scenarios {
  sheet = """
    session 09:00-10:00
    long-wait 10
    limit 25%
    visit long 20 30
    visit short 10
    slot 09:00 long fixed
    slot 09:00 short
    slot 09:30 short
    slot 09:40 long

    """
  stdout = """
    Session 09:00-10:00. A long wait is more than 10 minutes. The limit is a chance of 25.0%.

    Time   Visit  Allowed  Takes  Wait  Long wait  Idle  Overtime
    09:00  long         0   25.0   0.0       0.0%   0.0       0.0
    09:00  short       30   10.0  25.0     100.0%   0.0       0.0  over limit
    09:30  short       10   10.0   5.0       0.0%   0.0       0.0
    09:40  long        20   25.0   5.0       0.0%   0.0      10.0
    Total                                           0.0      10.0

    1 slot is over the limit.

    One change   Best place            Worst slot  Total wait  Idle  Overtime
    none                                   100.0%        35.0   0.0      10.0
    extra long   no room
    extra short  no room
    gap          09:00 short (2 of 2)        0.0%         0.0   5.0       5.0

    """
  expect_output("", sheet, stdout)
}

test "the gap's row says so if only fixed slots would help" with scenarios {
  sheet = """
    session 09:00-10:00
    long-wait 10
    limit 25%
    visit long 20 30
    visit short 10
    slot 09:00 long fixed
    slot 09:25 short fixed
    slot 09:50 short

    """
  stdout = """
    Session 09:00-10:00. A long wait is more than 10 minutes. The limit is a chance of 25.0%.

    Time   Visit  Allowed  Takes  Wait  Long wait  Idle  Overtime
    09:00  long        25   25.0   0.0       0.0%   2.5       0.0
    09:25  short       25   10.0   2.5       0.0%  12.5       0.0
    09:50  short       10   10.0   0.0       0.0%   0.0       0.0
    Total                                          15.0       0.0

    No slot is over the limit.

    One change   Best place        Worst slot  Total wait  Idle  Overtime
    none                                 0.0%         2.5  15.0       0.0
    extra long   no room
    extra short  09:40                   0.0%         2.5   5.0       0.0
    gap          only fixed slots

    """
  expect_output("", sheet, stdout)
}

test "an extra booking's row says how late it makes lunch" with scenarios {
  sheet = """
    session 11:00-13:30
    long-wait 10
    limit 0%
    visit a 50
    slot 11:00 a
    break 12:00-12:45

    """
  stdout = """
    Session 11:00-13:30. A long wait is more than 10 minutes. The limit is a chance of 0.0%.

    Time   Visit    Allowed  Takes  Wait  Long wait  Idle  Overtime
    11:00  a             60   50.0   0.0       0.0%  10.0       0.0
    12:00  (break)       90   45.0   0.0             45.0       0.0
    Total                                            55.0       0.0

    No slot is over the limit.

    One change  Best place  Worst slot  Total wait  Idle  Overtime  Break late
    none                          0.0%         0.0  55.0       0.0         0.0
    extra a     11:50             0.0%         0.0   5.0       0.0        40.0
    gap         not needed

    """
  expect_output("", sheet, stdout)
}

test "Break late is the highest Wait of any break, and follows --exact" with scenarios {
  sheet = """
    session 09:00-11:00
    long-wait 10
    limit 0%
    grid 30
    visit a 10 25
    slot 9:00 a
    break 9:20-9:30
    slot 9:40 a
    break 9:50-10:00
    break 10:50-11:00

    """
  stdout = """
    Session 09:00-11:00. A long wait is more than 10 minutes. The limit is a chance of 0.

    Time   Visit    Allowed  Takes  Wait  Long wait  Idle  Overtime
    09:00  a             20   35/2     0          0     5         0
    09:20  (break)       20     10   5/2             15/2         0
    09:40  a             10   35/2     0          0     0         0
    09:50  (break)       60     10  15/2             85/2         0
    10:50  (break)       10     10     0                0         0
    Total                                              55         0

    No slot is over the limit.

    One change  Best place  Worst slot  Total wait  Idle  Overtime  Break late
    none                             0           0    55         0        15/2
    extra a     10:30                0           0    40       5/2        15/2
    gap         not needed

    """
  expect_output("--exact", sheet, stdout)
}
