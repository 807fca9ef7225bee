# Appointment Sheet Waiting Odds

A command that computes the exact waiting chances for every slot in a clinic's appointment template,
allowing for no-shows and uneven visit lengths. It also finds the best place for one extra booking or
one gap, and can re-time a sheet so that no slot is over the limit.

    stet build
    tmp/main examples/morning.txt

```
Session 08:30-12:00. A long wait is more than 15 minutes. The limit is a chance of 30.0%.

Time   Visit    Allowed  Takes  Wait  Long wait  Idle  Overtime
08:30  review        20   14.4   0.0       0.0%   6.7       0.0
08:50  review        20   14.4   1.1       0.0%   5.9       0.0
09:10  new           35   27.6   1.4       0.0%   9.0       0.0
09:45  review        20   14.4   3.0       1.3%   5.1       0.0
10:05  phone         10    7.5   2.6       1.3%   1.6       0.0
10:15  (break)       15   15.0   1.7              0.0       0.0
10:30  new           30   27.6   1.7       0.8%   5.7       0.0
11:00  review        15   14.4   5.0       5.9%   1.9       0.0
11:15  review        15   14.4   6.3       9.4%   1.7       0.1
11:30  review        15   14.4   7.4      15.2%   1.5       1.7
11:45  review        15   14.4   8.4      18.8%   1.4       7.3
Total                                            40.6       9.2

No slot is over the limit.

One change    Best place    Worst slot  Total wait  Idle  Overtime  Break late
none                             18.8%        33.3  40.6       9.2         1.7
extra new     no room
extra review  08:40              23.3%        63.4  27.4      10.3         3.8
extra phone   08:45              19.6%        43.3  33.4       9.5         2.2
gap           11:00 review        5.6%        15.4  51.4       5.6         1.7
```

- `--exact` prints fractions in place of rounded numbers.
- `--waits` lists every possible wait in each slot with its chance, in place of the report.
- `--retime` finds new times that keep every slot within the limit, in place of the report.
- `--rewrite` prints the template with those new times, in place of the report.
- With no file, the template is read from standard input.

It exits with 1 for a mistake in the template or fixed slots that rule out re-timing, 2 for a wrong
option or a file that can't be read, and 3 if output was lost. A closed pipe ends it quietly with 141.
Giving more than one of `--waits`, `--retime` and `--rewrite` counts as a wrong option.

## How long it takes
No template is refused for its size, but **a large one can take a great deal of time and memory.** These
are examples, measured on one machine. They aren't upper bounds.

| Run | Time | Memory |
|-|-|-|
| The report on [examples/family_doctor.txt](examples/family_doctor.txt), which has 20 slots | under 0.1 s | under 15 MB |
| The report on 240 two-minute slots, with visits of 1, 2 or 4 minutes | 2 s | 40 MB |
| The same, with one visit in a thousand taking an hour | 4 s | 110 MB |
| `--waits` on that day | 2 s | 1 GB |
| The report on that day, with `long-wait 1440` in place of 30 | 22 s | 560 MB |
| The report on 40 slots, with eight visit types of 48 lengths each, `grid 1` and `limit 100%` | 20 s | under 15 MB |
| The report on 500 slots in a 24-hour session, with visits of up to a day | 31 s | 380 MB |
| Re-timing 240 two-minute slots, with five lengths and `grid 1` | 7 s | 70 MB |

What makes a run slow:
- **More slots,** above all. Each change that's tried means working out the rest of the day again, and the
  exact fractions grow with every slot, so twice the slots can take ten times as long, or more.
- **More lengths** in a visit type, and chances with more digits.
- **More places to try:** more visit types, a finer grid, or a limit so loose that it rules few out.
- **A longer session or a larger `long-wait`,** if the backlog can grow that long. Each minute of backlog has
  its own chance, up to a long wait after the session's end. Past that, the figures need only the exact mean.
- **Long visits with `--waits`,** however rare, since it lists every possible wait.

## Writing a template
A template is one clinician's session, within one day. Its lines may come in any order, and `#`
starts a comment. [examples/morning.txt](examples/morning.txt) is a whole one.

| Line | Meaning |
|-|-|
| `session 08:30-12:00` | Required. Work after the end is overtime. |
| `long-wait 15` | Required. A wait of more than this many minutes is long. |
| `limit 30%` | Required. The highest chance of a long wait that the desk accepts in any slot. |
| `visit review 10=30% 15=45% 25=25% no-show 10%` | A visit type: its one-word name, its lengths in whole minutes with chances that total exactly 100%, and its no-show chance. |
| `visit phone 5 10` | Lengths without chances are equally likely. Without `no-show`, everyone comes. |
| `slot 08:30 review` | An appointment. Two at the same time are a double booking, and are seen in the order of their lines. |
| `slot 11:20 review fixed` | An appointment that can't change, say because an interpreter is booked. |
| `break 10:15-10:30` | A break. If the clinician is behind, it starts late and is still taken in full. |
| `grid 10` | An extra booking or a slot's new time is tried every this many minutes from the session's start. The default is 5. |

A chance is a percentage, such as `12.5%`, or a fraction, such as `1/3`.

A template can't have a vertical tab or a form feed anywhere, even in a comment, since there's no telling
whether it was meant to end a line. Either is refused like any other mistake, by its name and its line.

## Reading the report
Every figure is in minutes, unless it's a percentage.

| Column | Meaning |
|-|-|
| Allowed | The time until the next slot or break, or the session's end. |
| Takes | The expected time that the slot takes, counting a no-show as 0. Backlog builds where this is close to Allowed, or above it. |
| Wait | The expected wait of a patient who comes, or how late a break starts. |
| Long wait | That patient's chance of a long wait. |
| Idle | The expected part of Allowed in which the clinician has nothing to do. |
| Overtime | The expected part of this visit or break that falls after the session's end. |

Each row of the last table is the whole session after that one change, so choose only one. Worst slot
is the highest chance of a long wait, and Total wait is the expected waiting of all patients together.
If the template has a break, Break late is the highest Wait of any break on that row's sheet. It plays no
part in choosing a change, so look at it before you follow one.

- **An extra booking** goes where it adds the least waiting and overtime, among the times that keep
  every slot within the limit. It isn't put in a break, or so late that a visit of its average length
  would end after the session. If no time is left, the row says `no room`.
- **A gap** is a slot to leave unbooked, for catching up. It's the one that lowers Worst slot most, of
  those that aren't fixed. If none of those would help but a fixed one would, the row says
  `only fixed slots`. The rest of the report, and `--waits`, treat a fixed slot like any other.

Where slots share a time, a suggestion and `--waits` say which one they mean. A gap at
`08:00 review (2 of 3)` is the second of the three slots at 08:00. An extra booking at `08:00 (2 of 2)`
is seen after the slot that's already there, so write its line below that one's.

## Re-timing a sheet
`--retime` works out new times for the slots, so that none is over the limit. This hour is overbooked:

```
session 09:00-10:00
long-wait 10
limit 0%
visit long 30
visit short 10
slot 9:00 long
slot 9:10 long
slot 9:20 long # overbooked
slot 9:45 short
```

    tmp/main --retime sheet.txt

```
Session 09:00-10:00. A long wait is more than 10 minutes. The limit is a chance of 0.0%.

Was    Visit  Now       Moved  Long wait was  Long wait now
09:00  long   09:00                     0.0%           0.0%
09:10  long   09:20       +10         100.0%           0.0%
09:20  long   left out                100.0%
09:45  short  09:50        +5         100.0%           0.0%

Slots moved: 2. Left out: 1.

Sheet  Slots  Worst slot  Total wait  Idle  Overtime
was        4      100.0%       105.0   0.0      40.0
now        3        0.0%        20.0   0.0      10.0
```

[examples/family_doctor.txt](examples/family_doctor.txt) is a whole morning with ten slots over. It has a
break, so its last table ends with Break late, as the report's does. That plays no part in choosing the times.

- **Only slots move,** earlier or later. They keep their visit types and the order in which they're seen.
  They may come to share a time, or pass to the other side of a break.
- **A slot may always keep its own time.** Unless it's fixed, it may also go where an extra booking of its
  type could be tried: on the grid, outside every break, and early enough for its average length to fit.
  A fixed slot's time is open to it too, on the grid or not, if its average length fits. Extra bookings
  are tried only on the grid.
- **A fixed slot is never moved or left out.** An earlier slot may move, or be left out, to make room for
  it, and none passes it. It has `fixed` under Moved, and doesn't count as moved.
- **Of the others, earlier slots have the first right to stay.** A slot is left out only if there's no way
  to time it, the fixed slots and those kept before it, within the limit. The command still exits with 0.
- **The first slot moves as few minutes as it can,** then the second, and so on, while leaving room for
  all that stay. So a sheet that's already within the limit comes back unchanged.

With `slot 9:20 long fixed`, the hour above keeps that slot and leaves out the one at 09:10:

```
Was    Visit  Now       Moved  Long wait was  Long wait now
09:00  long   09:00                     0.0%           0.0%
09:10  long   left out                100.0%
09:20  long   09:20     fixed         100.0%           0.0%
09:45  short  09:50        +5         100.0%           0.0%
```

If a fixed slot is over the limit even with only the fixed slots booked, no timing can help. `--retime`
and `--rewrite` then print no sheet, name that slot's line and exit with 1. Change or unfix that slot or
an earlier fixed one, or loosen the limit.

`--rewrite` prints your own template with those times, ready to save. Save it under a new name, since
the shell would empty the old file before it's read.

    tmp/main --rewrite sheet.txt > retimed.txt

With none of them fixed, the hour's slots become:

```
slot 9:00 long
slot 09:20 long
# left out: slot 9:20 long # overbooked
slot 09:50 short
```

Each slot that's left out is also named on standard error, in the order that they'd be seen. The command
still exits with 0.

    waiting-odds: line 8: the slot at 09:20 was left out

Slots that now share a time trade lines among themselves, comments included, where that's needed to keep
their order. A fixed slot's line keeps its word, and may be traded too. All else stays exactly as written,
and `--exact` makes no difference.

## What's proved, and what's tested
The command reads the template, works out a *forecast* of the chances for each slot and break, and prints
its answers from that. The proofs cover the working out. They don't cover the text that's read or printed,
and they say nothing of a run that crashes or runs out of memory. The chances are exact for a day on which
the clinician starts on time, patients who come are on time, and no visit's length or no-show affects
another's.

Proved, of the forecast:
- Each slot's waiting chances total exactly one.
- No visit starts before its appointment or overlaps another visit or a break. From a slot's time on,
  its chance of having started is exactly the chance that the slot or break before it is over.
- A no-show takes no time, and a break takes its whole length. Each slot's backlog is exactly its wait
  plus the time that it takes.
- Long wait is the exact chance of a wait of more than the template's minutes, and Worst slot is the
  highest of those in any slot.
- Break late is the highest expected wait of any break, and there's such a figure just when there's a break.
- Lumping together the backlogs that end long after the session changes no chance of a long wait, and no
  mean. That no figure asks for a minute among those is checked on every run.
- The same session, `long-wait`, slots and breaks always give the same forecast. So a suggestion's forecast
  is the one that a template with that change would have.

Proved, of a suggestion if one is made:
- An extra booking keeps every slot within the limit, including the new one. It's on the grid, within
  the session and outside every break, and a visit of its average length fits before the session ends.
  It comes after any slot at its time, and none of the other slots or breaks is dropped or moved.
- A gap is a slot, and never a fixed one or a break. Its forecast is that of the template less just that
  one slot, and its Worst slot is no higher than before.

Proved, of a re-timed sheet:
- No slot is over the template's limit, outside the session or during a break.
- The slots that stay keep their visit types and their order, and none is added or repeated. Each has its
  own time, or else a time on the grid or a fixed slot's, at which a visit of its average length fits before
  the session ends.
- Every fixed slot is there, at its own time.
- The session and every break stay put.
- If no slot was over the limit, none is moved or left out.
- Re-timing is never refused if no slot was over the limit, or if none is fixed.

That re-timing leaves room for every fixed slot, and for each other slot that it has chosen to keep, is
checked on every run and isn't proved. If that check failed, the command would crash and print no sheet.

Proved, of the template and the arithmetic:
- If a template is accepted, its slots and breaks are in order of time and within the session, and
  nothing is booked during a break.
- Making a list of lengths and chances into a distribution changes none of them. Reading that list
  from a visit's line is only tested.
- Adding, subtracting, multiplying and reducing fractions, and taking a mean, round nothing. That
  rests on one check that's made on every run: dividing by a common factor leaves no remainder.
- A figure is rounded to the nearest tenth, with a half rounded up. Turning a chance into a percentage,
  and writing the digits, are only tested.

Only tested:
- That the right means are put together for Takes, Wait, Idle, Overtime and Total wait, that the report
  uses the template's own limit and grid, and that each figure is printed in its own place.
- That an extra booking or a gap is found whenever there is one, and that it's the best.
- That the gap's row rightly says `not needed` or `only fixed slots`, and that fixing a slot changes no
  other part of the report.
- That a suggestion's words lead to just the change that its figures are for, and that `--waits`
  lists all of each slot's chances under a name of its own.
- That re-timing leaves out no slot that could be kept, and moves each as little as it can. Where a slot
  was over the limit, the proofs alone would allow leaving out all that aren't fixed.
- That re-timing is refused only if the fixed slots alone put one over the limit, and which one it names.
- That `--retime` prints each time and figure in its own place, that `--rewrite` writes those times and
  changes nothing else, and that the report on what it writes has the figures given for now.
- That `--rewrite` names every slot that it leaves out, and no other.
- Reading each line, including the word `fixed`, refusing a vertical tab or a form feed, and that a good
  template is accepted with none of its lines dropped.
- The messages, the exit codes, and that only what's certain or impossible prints as 100.0% or 0.0%.

The tests compare every word and figure of the report, `--waits` and `--retime`, rounded and exact, and
every byte of `--rewrite`, with a model that plays out every possible day, and searches through every
timing. Its generated clinics open at any time, last 16 minutes and have up to five slots,
any of them fixed, and three breaks. On generated days of 20 slots, the tests check only that work, idle
time and overtime add up. One day of 50 slots is re-timed, rewritten and then checked against its report,
with and without fixed slots. The exact report on 240 slots with a rare hour-long visit has to match a known
checksum within a minute.
