# Notes

## Open questions
SPEC.md is silent on these. Each says what the program does until the owner decides.

- **Does a late break get shorter?** No. A break starts at its time, or as soon as the visits booked
  before it are over, and is taken in full. So it never absorbs a backlog.
- **What is a gap?** One slot that's left unbooked as catch-up time. No other slot moves.
- **What is the desk's waiting limit?** The highest chance of a long wait that it accepts in any one
  slot. The template gives both that chance and the minutes that make a wait long.
- **Which place is best?** For an extra booking, the one within the limit that adds the fewest
  expected minutes of waiting and overtime together. For a gap, the one that leaves the worst slot
  with the lowest chance of a long wait.
- **May an extra booking go in the last few minutes?** Only if a visit of its average length fits
  before the session ends. Otherwise the last time on the grid would nearly always be the best.
- **May an extra booking go ahead of a slot that's already at its time?** No, it's only tried after
  them. So the report can say "no room" where seeing the extra patient first would be within the limit.
- **Should a template that's far too big be refused?** No size is refused, since any limit would be made
  up. Time and memory grow much faster than the number of slots. A day of 40 slots takes seconds at most,
  but 240 two-minute slots take about 20 seconds, and 500 day-long visits use up over 20 GB of memory.

## Rules that always hold
1. No visit starts before its appointment.
2. No visit overlaps another visit or a break.
3. A no-show takes no time.
4. Each slot's waiting chances total exactly one.
5. An extra booking is suggested only if every slot, including the new one, remains within the
   desk's waiting limit.
6. Nothing is rounded until it's printed.
7. No slot, including an extra booking, is outside the session or during a break.
8. A suggestion's words describe just one change, and the figures beside it are those of the template
   with that change.

## Other rules
- Patients who come are on time, the clinician is ready at the session's start, and no visit's length
  or no-show affects another's.
- Patients are seen in order of appointment.
- A patient who is booked before a break is seen before it, however late that makes the break.
- A break that's pushed past the session's end counts as overtime. The limit doesn't apply to breaks.
- A chance that equals the limit is within it. The comparison is exact, so a slot that prints as 30.0%
  can be over a limit of 30%.
- While any slot is over the limit, there's no room for an extra booking.
- Of equally good extra bookings, the earliest is suggested. Gaps that leave the same worst slot are
  ranked by expected waiting and overtime, and then the earliest is suggested. A gap is "not needed" if
  it would lower neither.
- A gap is suggested even if some slot would still be over the limit.
- Figures are rounded to one decimal place, with a half rounded up, so a column may not add up to its
  total. A chance that would round to 0.0% or 100.0% without being so prints as <0.1% or >99.9%.
  So does the total of a visit's chances when it's refused, or as >100% if it's just too high.
- A line, and so a comment, ends at any of Unicode's line endings, such as a lone CR or U+2028.
- A session can't pass midnight, and a visit's length is from 1 to 1,440 minutes.
- A slot outside the session or during a break is refused, and so is a break that leaves the session or
  overlaps another. Only one mistake is reported in a run.
