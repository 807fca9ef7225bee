# Notes

## Rules that always hold
1. No visit starts before its appointment, or overlaps another visit or a break.
2. A no-show takes no time.
3. Each slot's waiting chances total exactly one.
4. Nothing is rounded until it's printed.
5. No slot, including an extra booking or a re-timed slot, is outside the session or during a break. A
   template that has such a slot is refused.
6. An extra booking is suggested only if every slot, including the new one, remains within the desk's
   waiting limit. So there's no room for one while any slot is over the limit.
7. A fixed slot is never suggested as the gap.
8. A suggestion's words describe just one change, and the figures beside it are those of the template
   with that change.
9. `Break late` is the highest Wait of any break in the report on that row's sheet.
10. A re-timed sheet has no slot over the limit, has its slots in their old order, and has every fixed slot
    at its own time. A sheet that's already within the limit comes back unchanged.
11. Re-timing leaves out a slot only if no times that the slots may have, including a fixed slot's, fit it in
    with the fixed slots and those kept before it. That's so even where leaving out one of those would make
    room for several.
12. The figures that `--retime` gives for now are those of the report on the template that `--rewrite`
    prints.
13. `--rewrite` names every slot that it leaves out, and no other. It names them before it prints the
    sheet, and so even if that's lost.

## Other rules
- Patients are seen in order of appointment. One who is booked before a break is seen before it, however
  late that makes the break.
- The limit applies to slots and not to breaks, and a chance that equals it is within it. The comparison
  is exact, so a slot that prints as 30.0% can be over a limit of 30%.
- An extra booking is only tried after any slots at its time. So the report can say "no room" where
  seeing the extra patient first would be within the limit.
- Gaps that leave the same worst slot are ranked by expected waiting and overtime, and a gap is "not needed"
  if it would lower neither. One is suggested even if some slot would still be over the limit.
- Of equally good extra bookings or gaps, the earliest is suggested.
- If the fixed slots alone put several of them over the limit, re-timing names just the first to be seen.
- The rows of `--retime` are in the order that the slots are seen, so those that share a time aren't
  numbered.
- `--rewrite` keeps a byte-order mark at the start of the file, and each line ending in its place, when
  lines are traded or left out. Unlike the tables, it prints any control characters as they were written.
- Giving more than one of `--waits`, `--retime` and `--rewrite` is refused before the template is read.
- Each figure is rounded by itself, so a column may not add up to its total.
- A chance that would round to 0.0% or 100.0% without being so prints as <0.1% or >99.9%. So does the total
  of a visit's chances when it's refused, or as >100% if it's just too high.
- A line, and so a comment, ends at LF, CR LF, a lone CR, U+0085, U+2028 or U+2029.
- A visit's length is from 1 to 1,440 minutes.
- A break that leaves the session or overlaps another is refused.
- Only one mistake is reported in a run.
