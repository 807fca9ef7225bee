# Reviews

## 2027-01-07, at 8c105e8
**No bug was found.**

### What was tried
- 41,664 random templates, through the built program and a separate exact model that searches every timing.
  They had up to seven slots and three breaks, with fixed slots, double bookings, touching breaks, sessions
  at either end of the day, chances of 0% and 100%, shuffled lines, mixed line endings, and visit types
  called `fixed`, `slot` or `no-show`. The exact figures of the report, `--waits` and `--retime` agreed, as did
  every byte of `--rewrite` and the line that each of 3,215 refusals named. Rewriting twice changed nothing.
- Wrong words and numbers, control characters, UTF-16, a template given twice or cut short at each byte, a
  report piped back in, a link, a named pipe, slow input, a full disk and closed output. Nothing panicked.
- Days of 40 to 240 slots, with and without fixed ones, and up to 58 lengths a visit. None took a minute.

### For the owner to decide
README.md or NOTES.md names each of these, so none counts as a bug, but each could hurt a user. Unless it
says otherwise, a template has `session 09:00-10:00`, `long-wait 10` and `limit 0%`. A `;` parts its lines.

1. **A patient is left out who would fit at a fixed slot's time, if that time is off the grid.** With
   `visit a 21; visit b 2; slot 9:00 a; slot 9:05 b; slot 9:13 a fixed`, `--retime` leaves out `b`. Moved by
   hand to 9:13, it fits and no slot is over the limit. The ticket says that a slot "may come to share" a
   fixed one's time. Should that hold off the grid too?
2. **Re-timing can make lunch late without saying so.** With `session 12:00-14:30; visit a 30;
   break 12:30-13:30; slot 13:30 a; slot 13:45 a fixed`, it moves 13:30 to 12:25, so lunch always starts 25
   minutes late. `--retime` has no row for a break, and only the report on the new sheet shows it.
3. **`--rewrite sheet.txt > sheet.txt` loses the template.** The shell empties the file, and the program
   then says only that a session line is needed. README.md warns of it. Should there be a way to save in place?
4. **One early slot can cost several later ones.** With `long-wait 0; visit long 60; visit short 10`, a long
   slot at 9:00 and short ones at 9:10, 9:20 and 9:30, all three short ones are left out, as the re-timing
   ticket asks. Nothing in `--retime` says that leaving out the long one alone would do.
5. **Two fixed slots that clash stop the whole sheet from being re-timed.** With `visit a 30;
   slot 9:00 a fixed; slot 9:10 a fixed`, it names the second and exits with 1. This is NOTES.md's open question.
6. **README.md's times aren't upper bounds.** It says that re-timing 240 slots takes up to about 20 seconds.
   With `session 08:00-18:00; long-wait 30; limit 30%; grid 1;
   visit jab 1=12.5% 2=33.3% 3=31.2% 4=17% 9=6% no-show 11.7%` and a slot every two minutes from 10:00, it
   took 36 seconds, or 40 with the last slot fixed. A report on 40 slots, with eight visit types of 48 lengths
   each and `grid 1`, took 17 seconds.

## 2027-01-07, a second review, at fac273a
**No bug was found.** The code is as it was for the review above, so this one looked where that didn't.

### What was tried
- 3,570 random sheets of 8 to 26 slots and up to four breaks, against a new exact model whose search doesn't
  assume that the earliest time is best. Every byte of the rounded report, `--waits` and `--retime` agreed,
  with visit types in Japanese, Russian and emoji, or named like a time or a chance. So did the report on
  each rewritten sheet, and every comment stayed with its slot. Re-timing changed 2,305 and refused 217.
- Wrong, repeated and shortened options, odd file names, a folder, typing at a terminal, non-blocking pipes,
  signals, other locales, and adding a rewritten sheet to its own file.
- Text from a word processor: no-break spaces, dashes, decimal commas, Latin-1, and an accent written in two
  ways. Each was refused, and none was misread.
- 50-slot days with lengths counted from a log of 5,000 visits, bunched or spread out, and days with one rare
  length of up to eight hours. Re-timing took at most 12 seconds, and the report 29. Also 30 visit types,
  chances of 15 digits, and 300,000 comments.

### For the owner to decide
These go on from the six above, and their templates are written in the same way. README.md or NOTES.md gives
the rule behind each.

7. **The best extra booking can make lunch late without saying so.** With `session 11:00-13:30; visit a 50;
   slot 11:00 a; break 12:00-12:45`, it suggests 11:50, with no waiting and no overtime. Booked there, it
   always starts lunch 40 minutes late. This is point 2 again, but in the report's own advice.
8. **`--rewrite` into a file gives no sign that a patient was left out.** With `visit a 60; slot 9:00 a;
   slot 9:30 a`, it turns the second slot into a comment, prints nothing on standard error and exits with 0,
   as the ticket asks. Should it also say how many it left out?
9. **One rare, long visit makes a large report take minutes.** Take `session 08:00-18:00; long-wait 30;
   limit 30%; visit jab 1=30% 2=50% 4=20% no-show 10%`, with 240 slots, one every two minutes from 08:00. The
   report took 3 seconds and 56 MB. With `4=19.9% 60=0.1%` in place of `4=20%`, it took 122 seconds and 2.2 GB.
   README.md warns about hundreds of slots, but gives about 20 seconds for such a day, and doesn't say that
   the longest length matters.
10. **Re-timing can bring a patient in hours early.** With `session 09:00-17:00; visit a 30;
    break 12:00-16:00`, two slots at 16:00 and two at 16:30, the first two go to 11:10 and 11:40. `--retime`
    shows it, but short of fixing a slot, the desk can't limit how far it moves.
11. **`no room` can turn away a patient who'd fit if seen first.** With `grid 30; visit long 30;
    visit phone 5; break 9:30-10:00; slot 9:00 long`, `extra phone` has no room. With `slot 9:00 phone` written
    above the long one, no slot is over the limit.
12. **A hidden line ending can book a slot that looks commented out.** With `visit a 10`, the line
    `# cancelled:`, a vertical tab and `slot 9:00 a` books that slot. Likewise, after a form feed, a mistake on
    the file's sixth line is reported as on line 7.
