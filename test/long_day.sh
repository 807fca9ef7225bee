#!/bin/sh
# Runs a day far longer than a real clinic's through the built program, $PROGRAM: 100 slots and five
# visit types, with uneven lengths, and a limit so loose that it rules out no extra booking.
set -eu
. "$(dirname "$0")/slots.sh"

cat > day <<'END'
session 07:00-23:40
long-wait 20
limit 100%
visit type0 7=12.5% 11=33.3% 14=31.2% 19=17% 33=6% no-show 11.7%
visit type1 3=21% 6=43% 9=27% 17=9% no-show 6.1%
visit type2 8=13% 12=37% 16=29% 23=14% 41=7% no-show 17.3%
visit type3 4 5 7 9 12 15 18 no-show 9%
visit type4 5=50% 10=30% 20=20% no-show 1/7
END

write_slots 100 $((7 * 60)) 10 type0 type1 type2 type3 type4 >> day

"$PROGRAM" day > out
[ "$(grep -c '^[0-9][0-9]:[0-9][0-9]  type' out)" = 100 ]
[ "$(grep -c '^extra type. *[0-9][0-9]:[0-9][0-9]' out)" = 5 ]
grep -q '^gap  *[0-9][0-9]:[0-9][0-9]' out

# The worst slot's chance, the total wait, the idle time and the overtime.
grep -q '^none  *70.4%  *2747.1  *50.2  *47.1$' out
