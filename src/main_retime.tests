// What the command prints with --retime.
import server/scenarios
import ./main { expect_output }
import ./sheets { interpreter, overbooked, strict_morning }

const family_doctor: [u8] = embed "../examples/family_doctor.txt"
const family_doctor_retimed: [u8] = embed "../examples/family_doctor.out"

test "--retime moves slots earlier to make room for later ones" with scenarios {
  stdout = """
    Session 08:30-12:00. A long wait is more than 15 minutes. The limit is a chance of 10.0%.

    Was    Visit   Now    Moved  Long wait was  Long wait now
    08:30  review  08:30                  0.0%           0.0%
    08:50  review  08:50                  0.0%           0.0%
    09:10  new     09:05     -5           0.0%           0.0%
    09:45  review  09:35    -10           1.3%           8.1%
    10:05  phone   10:00     -5           1.3%           2.3%
    10:30  new     10:10    -20           0.8%           1.8%
    11:00  review  10:55     -5           5.9%           5.3%
    11:15  review  11:10     -5           9.4%           9.9%
    11:30  review  11:30                 15.2%           8.4%
    11:45  review  11:45                 18.8%           9.1%

    Slots moved: 6. Left out: 0.

    Sheet  Slots  Worst slot  Total wait  Idle  Overtime  Break late
    was       10       18.8%        33.3  40.6       9.2         1.7
    now       10        9.9%        33.2  38.7       7.2        25.1

    """
  expect_output("--retime", strict_morning(), stdout)
}

test "--retime says which slots are left out, and still exits with 0" with scenarios {
  stdout = """
    Session 09:00-10:00. A long wait is more than 10 minutes. The limit is a chance of 0.0%.

    Was    Visit  Now       Moved  Long wait was  Long wait now
    09:00  long   09:00                     0.0%           0.0%
    09:10  long   09:20       +10         100.0%           0.0%
    09:20  long   left out                100.0%
    09:45  short  09:50        +5         100.0%           0.0%

    Slots moved: 2. Left out: 1.

    Sheet  Slots  Worst slot  Total wait  Idle  Overtime
    was        4      100.0%       105.0   0.0      40.0
    now        3        0.0%        20.0   0.0      10.0

    """
  expect_output("--retime", overbooked, stdout)
}

test "--retime --exact leaves a sheet that's within the limit as it is" with scenarios {
  sheet = """
    session 09:00-09:30
    long-wait 5
    limit 1/4
    visit a 10 20 no-show 1/2
    slot 09:02 a
    slot 09:13 a
    slot 09:28 a

    """
  stdout = """
    Session 09:00-09:30. A long wait is more than 5 minutes. The limit is a chance of 1/4.

    Was    Visit  Now    Moved  Long wait was  Long wait now
    09:02  a      09:02                     0              0
    09:13  a      09:13                   1/4            1/4
    09:28  a      09:28                  1/16           1/16

    Slots moved: 0. Left out: 0.

    Sheet  Slots  Worst slot  Total wait  Idle  Overtime
    was        3         1/4       69/32  63/4      33/4
    now        3         1/4       69/32  63/4      33/4

    """
  expect_output("--retime --exact", sheet, stdout)
}

test "--retime mends the family doctor's morning" with scenarios {
  expect_output("--retime", family_doctor.utf8_lossy(), family_doctor_retimed.utf8_lossy())
}

test "--retime says how late it makes lunch" with scenarios {
  sheet = """
    session 12:00-14:30
    long-wait 10
    limit 0%
    visit a 30
    break 12:30-13:30
    slot 13:30 a
    slot 13:45 a fixed

    """
  stdout = """
    Session 12:00-14:30. A long wait is more than 10 minutes. The limit is a chance of 0.0%.

    Was    Visit  Now    Moved  Long wait was  Long wait now
    13:30  a      12:25    -65           0.0%           0.0%
    13:45  a      13:45  fixed         100.0%           0.0%

    Slots moved: 1. Left out: 0.

    Sheet  Slots  Worst slot  Total wait  Idle  Overtime  Break late
    was        2      100.0%        15.0  30.0       0.0         0.0
    now        2        0.0%        10.0  30.0       0.0        25.0

    """
  expect_output("--retime", sheet, stdout)
}

test "--retime works around the family doctor's interpreter" with scenarios {
  sheet = family_doctor.utf8_lossy().replace("11:20 double", "11:20 double fixed # interpreter")
  stdout = """
    Session 08:30-12:30. A long wait is more than 20 minutes. The limit is a chance of 20.0%.

    Was    Visit    Now       Moved  Long wait was  Long wait now
    08:30  routine  08:30                     0.0%           0.0%
    08:40  routine  08:40                     0.0%           0.0%
    08:50  routine  08:45        -5           1.3%           3.9%
    09:00  double   08:50       -10           3.0%          13.0%
    09:20  routine  09:10       -10           5.3%          19.9%
    09:30  routine  09:25        -5           7.6%          13.6%
    09:40  routine  09:35        -5          10.2%          16.1%
    09:50  routine  09:45        -5          12.8%          18.8%
    10:00  routine  10:00                    15.2%          13.2%
    10:10  routine  10:10                    17.7%          15.2%
    10:20  routine  10:20                    20.1%          17.4%
    10:50  routine  10:50                    22.4%          19.6%
    11:00  routine  11:05        +5          24.7%          14.3%
    11:10  routine  left out                 26.9%
    11:20  double   11:20     fixed          29.0%          10.4%
    11:40  routine  11:35        -5          30.2%          17.8%
    11:50  routine  11:50                    32.0%          13.5%
    12:00  routine  12:00                    33.9%          15.6%
    12:10  routine  12:10                    35.6%          17.8%
    12:20  routine  12:20                    37.3%          20.0%

    Slots moved: 8. Left out: 1.

    Sheet  Slots  Worst slot  Total wait  Idle  Overtime  Break late
    was       20       37.3%       195.6  13.1      18.8        12.6
    now       19       20.0%       160.7  17.1      12.5        11.3

    """
  expect_output("--retime", sheet, stdout)
}

test "--retime leaves out an earlier slot for a fixed one, which doesn't count as moved"
    with scenarios {
  stdout = """
    Session 09:00-10:00. A long wait is more than 10 minutes. The limit is a chance of 0.0%.

    Was    Visit  Now       Moved  Long wait was  Long wait now
    09:00  long   09:00                     0.0%           0.0%
    09:10  long   left out                100.0%
    09:20  long   09:20     fixed         100.0%           0.0%
    09:45  short  09:50        +5         100.0%           0.0%

    Slots moved: 1. Left out: 1.

    Sheet  Slots  Worst slot  Total wait  Idle  Overtime
    was        4      100.0%       105.0   0.0      40.0
    now        3        0.0%        20.0   0.0      10.0

    """
  expect_output("--retime", interpreter, stdout)
}

test "--retime tells a visit type called fixed from the mark" with scenarios {
  sheet = """
    session 09:00-10:00
    long-wait 5
    limit 0%
    visit fixed 20
    slot 09:00 fixed
    slot 09:10 fixed
    slot 09:37 fixed fixed

    """
  stdout = """
    Session 09:00-10:00. A long wait is more than 5 minutes. The limit is a chance of 0.

    Was    Visit  Now    Moved  Long wait was  Long wait now
    09:00  fixed  09:00                     0              0
    09:10  fixed  09:15     +5              1              0
    09:37  fixed  09:37  fixed              0              0

    Slots moved: 1. Left out: 0.

    Sheet  Slots  Worst slot  Total wait  Idle  Overtime
    was        3           1          13     0         0
    now        3           0           8     0         0

    """
  expect_output("--retime --exact", sheet, stdout)
}

test "--retime keeps a slot that fits at a fixed one's time, off the grid" with scenarios {
  sheet = """
    session 09:00-10:00
    long-wait 10
    limit 0%
    visit a 21
    visit b 2
    slot 9:00 a
    slot 9:05 b
    slot 9:13 a fixed

    """
  stdout = """
    Session 09:00-10:00. A long wait is more than 10 minutes. The limit is a chance of 0.0%.

    Was    Visit  Now    Moved  Long wait was  Long wait now
    09:00  a      09:00                  0.0%           0.0%
    09:05  b      09:13     +8         100.0%           0.0%
    09:13  a      09:13  fixed           0.0%           0.0%

    Slots moved: 1. Left out: 0.

    Sheet  Slots  Worst slot  Total wait  Idle  Overtime
    was        3      100.0%        26.0  16.0       0.0
    now        3        0.0%        18.0  16.0       0.0

    """
  expect_output("--retime", sheet, stdout)
}
