# Reviews

## 2027-01-07, at 8c105e8
**No bug was found.**

### What was tried
- 41,664 random templates, through the built program and a separate exact model that searches every timing.
  They had up to seven slots and three breaks, with fixed slots, double bookings, touching breaks, sessions
  at either end of the day, chances of 0% and 100%, shuffled lines, mixed line endings, and visit types
  called `fixed`, `slot` or `no-show`. The exact figures of the report, `--waits` and `--retime` agreed, as did
  every byte of `--rewrite` and the line that each of 3,215 refusals named. Rewriting twice changed nothing.
- Wrong words and numbers, control characters, UTF-16, a template given twice or cut short at each byte, a
  report piped back in, a link, a named pipe, slow input, a full disk and closed output. Nothing panicked.
- Days of 40 to 240 slots, with and without fixed ones, and up to 58 lengths a visit. None took a minute.

### For the owner to decide
README.md or NOTES.md names each of these, so none counts as a bug, but each could hurt a user. Unless it
says otherwise, a template has `session 09:00-10:00`, `long-wait 10` and `limit 0%`. A `;` parts its lines.

1. **A patient is left out who would fit at a fixed slot's time, if that time is off the grid.** With
   `visit a 21; visit b 2; slot 9:00 a; slot 9:05 b; slot 9:13 a fixed`, `--retime` leaves out `b`. Moved by
   hand to 9:13, it fits and no slot is over the limit. The ticket says that a slot "may come to share" a
   fixed one's time. Should that hold off the grid too?
2. **Re-timing can make lunch late without saying so.** With `session 12:00-14:30; visit a 30;
   break 12:30-13:30; slot 13:30 a; slot 13:45 a fixed`, it moves 13:30 to 12:25, so lunch always starts 25
   minutes late. `--retime` has no row for a break, and only the report on the new sheet shows it.
3. **`--rewrite sheet.txt > sheet.txt` loses the template.** The shell empties the file, and the program
   then says only that a session line is needed. README.md warns of it. Should there be a way to save in place?
4. **One early slot can cost several later ones.** With `long-wait 0; visit long 60; visit short 10`, a long
   slot at 9:00 and short ones at 9:10, 9:20 and 9:30, all three short ones are left out, as the re-timing
   ticket asks. Nothing in `--retime` says that leaving out the long one alone would do.
5. **Two fixed slots that clash stop the whole sheet from being re-timed.** With `visit a 30;
   slot 9:00 a fixed; slot 9:10 a fixed`, it names the second and exits with 1. This is NOTES.md's open question.
6. **README.md's times aren't upper bounds.** It says that re-timing 240 slots takes up to about 20 seconds.
   With `session 08:00-18:00; long-wait 30; limit 30%; grid 1;
   visit jab 1=12.5% 2=33.3% 3=31.2% 4=17% 9=6% no-show 11.7%` and a slot every two minutes from 10:00, it
   took 36 seconds, or 40 with the last slot fixed. A report on 40 slots, with eight visit types of 48 lengths
   each and `grid 1`, took 17 seconds.
