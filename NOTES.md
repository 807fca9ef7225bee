# Notes

## Open questions
None.

## Rules that always hold
1. No visit starts before its appointment.
2. No visit overlaps another visit or a break.
3. A no-show takes no time.
4. Each slot's waiting chances total exactly one.
5. An extra booking is suggested only if every slot, including the new one, remains within the
   desk's waiting limit.
6. Nothing is rounded until it's printed.
7. No slot, including an extra booking or a re-timed slot, is outside the session or during a break.
8. A suggestion's words describe just one change, and the figures beside it are those of the template
   with that change.
9. A re-timed sheet has no slot over the limit, and its slots are in their old order.
10. Re-timing leaves out no slot that could be kept, at a fixed slot's time or any other that it may
    have, along with the fixed slots and those kept before it. A sheet that's already within the limit
    comes back unchanged.
11. The figures that `--retime` gives for now are those of the report on the template that `--rewrite`
    prints.
12. A re-timed sheet has every fixed slot, at its own time.
13. A fixed slot is never suggested as the gap.
14. `Break late` is the highest Wait of any break in the report on that row's sheet.
15. `--rewrite` names every slot that it leaves out, and no other.

## Other rules
- Patients who come are on time, the clinician is ready at the session's start, and no visit's length
  or no-show affects another's.
- Patients are seen in order of appointment.
- A patient who is booked before a break is seen before it, however late that makes the break.
- A break that's pushed past the session's end counts as overtime. The limit doesn't apply to breaks.
- A chance that equals the limit is within it. The comparison is exact, so a slot that prints as 30.0%
  can be over a limit of 30%.
- While any slot is over the limit, there's no room for an extra booking.
- An extra booking is only tried after any slots at its time. So the report can say "no room" where
  seeing the extra patient first would be within the limit.
- Of equally good extra bookings, the earliest is suggested. Gaps that leave the same worst slot are
  ranked by expected waiting and overtime, and then the earliest is suggested. A gap is "not needed" if
  it would lower neither, and the row says "only fixed slots" if only a fixed one would.
- A gap is suggested even if some slot would still be over the limit. It moves no other slot.
- Re-timing leaves out a slot only if no timing fits it in with the fixed slots and the earlier ones that
  were kept, even where leaving out one of those would make room for several.
- If the fixed slots alone put several of them over the limit, re-timing names just the first to be seen.
- The rows of `--retime` are in the order that the slots are seen, so those that share a time aren't
  numbered.
- `--rewrite` keeps a byte-order mark at the start of the file, and each line ending in its place, when
  lines are traded or left out. Unlike the tables, it prints any control characters as they were written.
- `--rewrite` names the slots that it leaves out before it prints the sheet, and so even if that's lost.
- Giving more than one of `--waits`, `--retime` and `--rewrite` is refused before the template is read.
- Figures are rounded to one decimal place, with a half rounded up, so a column may not add up to its
  total. A chance that would round to 0.0% or 100.0% without being so prints as <0.1% or >99.9%.
  So does the total of a visit's chances when it's refused, or as >100% if it's just too high.
- A line, and so a comment, ends at LF, CR LF, a lone CR, U+0085, U+2028 or U+2029.
- A session can't pass midnight, and a visit's length is from 1 to 1,440 minutes.
- A slot outside the session or during a break is refused, and so is a break that leaves the session or
  overlaps another. Only one mistake is reported in a run.
