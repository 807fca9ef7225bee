# Appointment Sheet Waiting Odds

This command helps a clinic's front desk to see why its appointments run late, and what to do about it. You
give it a *template*: a blank appointment sheet, with how long each type of visit can take and how often
patients don't come. It works out each slot's exact chance of a long wait, and finds the best place for one
extra booking or one gap. It can also re-time the sheet, so that no slot is over the limit that you set.

## A first report
This template is [examples/morning.txt](examples/morning.txt). In it, a new patient takes 20, 30 or 45
minutes, and has a 15% chance of not coming.

```
# A morning clinic whose late slots run behind.
session 08:30-12:00

# No slot should have more than a 30% chance of a wait of more than 15 minutes.
long-wait 15
limit 30%

visit new     20=20% 30=50% 45=30%  no-show 15%
visit review  10=30% 15=45% 25=25%  no-show 10%
visit phone   5 10

slot  08:30 review
slot  08:50 review
slot  09:10 new
slot  09:45 review
slot  10:05 phone
break 10:15-10:30
slot  10:30 new
slot  11:00 review
slot  11:15 review
slot  11:30 review
slot  11:45 review
```

Build the program and run it from the project's top folder. It's built as `tmp/main`, but its name is
`waiting-odds`, so a message that begins with that comes from this program.

    stet build
    tmp/main examples/morning.txt

```
Session 08:30-12:00. A long wait is more than 15 minutes. The limit is a chance of 30.0%.

Time   Visit    Allowed  Takes  Wait  Long wait  Idle  Overtime
08:30  review        20   14.4   0.0       0.0%   6.7       0.0
08:50  review        20   14.4   1.1       0.0%   5.9       0.0
09:10  new           35   27.6   1.4       0.0%   9.0       0.0
09:45  review        20   14.4   3.0       1.3%   5.1       0.0
10:05  phone         10    7.5   2.6       1.3%   1.6       0.0
10:15  (break)       15   15.0   1.7              0.0       0.0
10:30  new           30   27.6   1.7       0.8%   5.7       0.0
11:00  review        15   14.4   5.0       5.9%   1.9       0.0
11:15  review        15   14.4   6.3       9.4%   1.7       0.1
11:30  review        15   14.4   7.4      15.2%   1.5       1.7
11:45  review        15   14.4   8.4      18.8%   1.4       7.3
Total                                            40.6       9.2

No slot is over the limit.

One change    Best place    Worst slot  Total wait  Idle  Overtime  Break late
none                             18.8%        33.3  40.6       9.2         1.7
extra new     no room
extra review  08:40              23.3%        63.4  27.4      10.3         3.8
extra phone   08:45              19.6%        43.3  33.4       9.5         2.2
gap           11:00 review        5.6%        15.4  51.4       5.6         1.7
```

The first table shows the desk why the late morning runs behind. From 11:00, each review is allowed 15
minutes and takes 14.4 on average, so the clinician has almost no time to catch up. The chance of a long
wait climbs from 5.9% to 18.8%, though that's still within the limit of 30%.

The last table shows what one change would do. There's room for another review at 08:40 or a phone call at
08:45, but not for another new patient. Leaving 11:00 unbooked would bring the worst slot down to 5.6%.

## Writing a template
A template is one clinician's session, within one day. Its lines may come in any order, and `#`
starts a comment.

| Line | Meaning |
|-|-|
| `session 08:30-12:00` | Required. Work after the end is overtime. |
| `long-wait 15` | Required. A wait of more than this many minutes is long. |
| `limit 30%` | Required. The highest chance of a long wait that the desk accepts in any slot. |
| `visit review 10=30% 15=45% 25=25% no-show 10%` | A visit type: its one-word name, its lengths in whole minutes with chances that total exactly 100%, and its no-show chance. |
| `visit phone 5 10` | Lengths without chances are equally likely. Without `no-show`, everyone comes. |
| `slot 08:30 review` | An appointment. Two at the same time are a double booking, and are seen in the order of their lines. |
| `slot 11:20 review fixed` | An appointment that can't change, say because an interpreter is booked. |
| `break 10:15-10:30` | A break. If the clinician is behind, it starts late and is still taken in full. |
| `grid 10` | An extra booking or a slot's new time is tried every this many minutes from the session's start. The default is 5. |

A chance is a percentage, such as `12.5%`, or a fraction, such as `1/3`.

A template can't have a vertical tab or a form feed anywhere, even in a comment, since there's no telling
whether it was meant to end a line. Either is refused like any other mistake, by its name and its line.

## Reading the report
Every figure is in minutes, unless it's a percentage.

| Column | Meaning |
|-|-|
| Allowed | The time until the next slot or break, or the session's end. |
| Takes | The expected time that the slot takes, counting a no-show as 0. Backlog builds where this is close to Allowed, or above it. |
| Wait | The expected wait of a patient who comes, or how late a break starts. |
| Long wait | That patient's chance of a long wait. |
| Idle | The expected part of Allowed in which the clinician has nothing to do. |
| Overtime | The expected part of this visit or break that falls after the session's end. |

Each row of the last table is the whole session after that one change, so choose only one. Worst slot
is the highest chance of a long wait, and Total wait is the expected waiting of all patients together.
If the template has a break, Break late is the highest Wait of any break on that row's sheet. It plays no
part in choosing a change, so look at it before you follow one.

- **An extra booking** goes where it adds the least waiting and overtime, among the times that keep
  every slot within the limit. It isn't put in a break, or so late that a visit of its average length
  would end after the session. If no time is left, the row says `no room`.
- **A gap** is a slot to leave unbooked, for catching up. It's the one that lowers Worst slot most, of
  those that aren't fixed. If none of those would help but a fixed one would, the row says
  `only fixed slots`. The rest of the report, and `--waits`, treat a fixed slot like any other.

Where slots share a time, a suggestion and `--waits` say which one they mean. A gap at
`08:00 review (2 of 3)` is the second of the three slots at 08:00. An extra booking at `08:00 (2 of 2)`
is seen after the slot that's already there, so write its line below that one's.

## Re-timing a sheet
`--retime` works out new times for the slots, so that none is over the limit. The hour in
[examples/overbooked.txt](examples/overbooked.txt) has more visits than it can hold:

```
session 09:00-10:00
long-wait 10
limit 0%
visit long 30
visit short 10
slot 9:00 long
slot 9:10 long
slot 9:20 long # overbooked
slot 9:45 short
```

    tmp/main --retime examples/overbooked.txt

```
Session 09:00-10:00. A long wait is more than 10 minutes. The limit is a chance of 0.0%.

Was    Visit  Now       Moved  Long wait was  Long wait now
09:00  long   09:00                     0.0%           0.0%
09:10  long   09:20       +10         100.0%           0.0%
09:20  long   left out                100.0%
09:45  short  09:50        +5         100.0%           0.0%

Slots moved: 2. Left out: 1.

Sheet  Slots  Worst slot  Total wait  Idle  Overtime
was        4      100.0%       105.0   0.0      40.0
now        3        0.0%        20.0   0.0      10.0
```

[examples/family_doctor.txt](examples/family_doctor.txt) is a whole morning with ten slots over. It has a
break, so its last table ends with Break late, as the report's does. That plays no part in choosing the times.

- **Only slots move,** earlier or later. They keep their visit types and the order in which they're seen.
  They may come to share a time, or pass to the other side of a break.
- **A slot may always keep its own time.** Unless it's fixed, it may also go where an extra booking of its
  type could be tried: on the grid, outside every break, and early enough for its average length to fit.
  A fixed slot's time is open to it too, on the grid or not, if its average length fits. Extra bookings
  are tried only on the grid.
- **A fixed slot is never moved or left out.** An earlier slot may move, or be left out, to make room for
  it, and none passes it. It has `fixed` under Moved, and doesn't count as moved.
- **Of the others, earlier slots have the first right to stay.** A slot is left out only if there's no way
  to time it, the fixed slots and those kept before it, within the limit. The command still exits with 0.
- **The first slot moves as few minutes as it can,** then the second, and so on, while leaving room for
  all that stay. So a sheet that's already within the limit comes back unchanged.

[examples/interpreter.txt](examples/interpreter.txt) is the same hour with the slot at 09:20 fixed. The first
table now shows that slot kept, and the one at 09:10 left out:

    tmp/main --retime examples/interpreter.txt

```
Was    Visit  Now       Moved  Long wait was  Long wait now
09:00  long   09:00                     0.0%           0.0%
09:10  long   left out                100.0%
09:20  long   09:20     fixed         100.0%           0.0%
09:45  short  09:50        +5         100.0%           0.0%
```

If a fixed slot is over the limit even with only the fixed slots booked, no timing can help. `--retime`
and `--rewrite` then print no sheet, name that slot's line and exit with 1. Change or unfix that slot or
an earlier fixed one, or loosen the limit.

## Saving the new times
`--rewrite` prints your own template with the new times, ready to save. **Save it under a new name.** If you
save it over the template, the shell empties that file before it's read, and the template is lost.

    tmp/main --rewrite examples/overbooked.txt > retimed.txt

In retimed.txt, the hour's slots have become:

```
slot 9:00 long
slot 09:20 long
# left out: slot 9:20 long # overbooked
slot 09:50 short
```

Each slot that's left out is also named on standard error, in the order that they'd be seen. The command
still exits with 0.

    waiting-odds: line 8: the slot at 09:20 was left out

Slots that now share a time trade lines among themselves, comments included, where that's needed to keep
their order. A fixed slot's line keeps its word, and may be traded too. All else stays exactly as written,
and `--exact` makes no difference.

## Options and exit codes
With no file, the command reads the template from standard input.

- `--exact` prints fractions in place of numbers that are rounded to one decimal place.
- `--waits` lists every possible wait in each slot, with its chance.
- `--retime` finds new times that keep every slot within the limit.
- `--rewrite` prints the template with those new times.

Each of the last three takes the place of the report, so giving more than one counts as a wrong option.

The command exits with 1 for a mistake in the template or fixed slots that rule out re-timing, 2 for a wrong
option or a file that can't be read, and 3 if output was lost. A closed pipe ends it quietly with 141.

## How long it takes
No template is refused for its size, but **a large one can take a great deal of time and memory.** These
are examples, measured on one machine. They aren't upper bounds.

| Run | Time | Memory |
|-|-|-|
| The report on [examples/family_doctor.txt](examples/family_doctor.txt), which has 20 slots | under 0.1 s | under 15 MB |
| The report on 240 two-minute slots, with visits of 1, 2 or 4 minutes | 2 s | 40 MB |
| The same, with one visit in a thousand taking an hour | 4 s | 110 MB |
| `--waits` on that day | 2 s | 1 GB |
| The report on that day, with `long-wait 1440` in place of 30 | 22 s | 560 MB |
| The report on 40 slots, with eight visit types of 48 lengths each, `grid 1` and `limit 100%` | 20 s | under 15 MB |
| The report on 500 slots in a 24-hour session, with visits of up to a day | 31 s | 380 MB |
| Re-timing 240 two-minute slots, with five lengths and `grid 1` | 7 s | 70 MB |

What makes a run slow:
- **More slots,** above all. Each change that's tried means working out the rest of the day again, and the
  exact fractions grow with every slot, so twice the slots can take ten times as long, or more.
- **More lengths** in a visit type, and chances with more digits.
- **More places to try:** more visit types, a finer grid, or a limit so loose that it rules few out.
- **A longer session or a larger `long-wait`,** if the backlog can grow that long. Each minute of backlog has
  its own chance, up to a long wait after the session's end. Past that, the figures need only the exact mean.
- **Long visits with `--waits`,** however rare, since it lists every possible wait.

## What's proved, and what's tested
The chances are exact for a day on which the clinician starts on time, patients who come are on time, and no
visit's length or no-show affects another's. The proofs cover how the answers are worked out. They don't cover
the text that's read or printed, or a run that crashes or runs out of memory.

These are proved for every template:
- No visit starts before its appointment or overlaps another visit or a break. A no-show takes no time, and a
  break is taken in full.
- Each slot's waiting chances total exactly one. Long wait, Worst slot and Break late follow exactly from
  the chances.
- No slot is outside the session or during a break, whether you wrote it, or it's suggested or re-timed.
- An extra booking keeps every slot within the limit. It's on the grid, and its average length fits before the
  session ends.
- A gap is never a fixed slot or a break, and never makes Worst slot higher.
- A suggestion's chances are those of the template with just that one change.
- A re-timed sheet has no slot over the limit. The slots that stay keep their types and their order, and have
  only times that are open to them. None is added, and every break and fixed slot stays put.
- Re-timing leaves a sheet that's within the limit as it is, and never refuses one that has no fixed slot.
- Rounding goes to the nearest tenth, with a half rounded up.

Two things are checked on every run, and the command would crash sooner than print a wrong answer. One is that
its shortcuts in the arithmetic lose nothing. The other is that re-timing has left room for each slot that it
keeps, including the fixed ones.

These are only tested:
- A template is read as it's written, and each mistake gets the right message and exit code.
- Takes, Wait, Idle, Overtime and Total wait are right, the report uses the template's own limit and grid, and
  every word and figure is printed rightly and in its place.
- An extra booking or a gap is found whenever there is one, and it's the best.
- Re-timing leaves out no slot that could be kept, and moves each as little as it can. It's refused only if the
  fixed slots alone put one over the limit.
- `--rewrite` writes the new times, changes nothing else, and names just the slots that it leaves out.

The tests compare all four outputs with a slow model that plays out every possible day and tries every timing.
The model's clinics are small, with 16 minutes and up to five slots and three breaks. Larger days, of up to 240
slots, are checked against known answers, or only to see that their figures agree with each other.
