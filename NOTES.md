# Notes

## Open questions
SPEC.md is silent on these. Each says what the program does until the owner decides.

- **Does a late break get shorter?** No. A break starts at its time, or as soon as the visits booked
  before it are over, and is taken in full. So it never absorbs a backlog.
- **What is a gap?** One slot that's left unbooked as catch-up time. No other slot moves.
- **What is the desk's waiting limit?** The highest chance of a long wait that it accepts in any one
  slot. The template gives both that chance and the minutes that make a wait long.
- **Which place is best?** For an extra booking, the one within the limit that adds the fewest
  expected minutes of waiting and overtime together. For a gap, the one that leaves the worst slot
  with the lowest chance of a long wait.

## Rules that always hold
1. No visit starts before its appointment.
2. No visit overlaps another visit or a break.
3. A no-show takes no time.
4. Each slot's waiting chances total exactly one.
5. An extra booking is suggested only if every slot, including the new one, remains within the
   desk's waiting limit.
6. Nothing is rounded until it's printed.
