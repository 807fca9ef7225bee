#!/bin/sh
# Re-times a 50-slot day on a 5-minute grid with the built program, $PROGRAM. Its slots are crowded
# into the afternoon and its limit is loose, so nearly all of them have to be searched for a place.
# Each run takes about a second, and a minute is too long.
set -eu
. "$(dirname "$0")/slots.sh"

cat > day <<'END'
session 08:00-18:00
long-wait 60
limit 50%
visit type0 7=12.5% 11=33.3% 14=31.2% 19=17% 33=6% no-show 11.7%
visit type1 3=21% 6=43% 9=27% 17=9% no-show 6.1%
visit type2 6=10% 8=20% 10=30% 12=20% 15=12% 20=6% 30=2% no-show 7%
break 10:30-10:40
break 12:30-12:45
END

write_slots 50 $((13 * 60 + 50)) 5 type0 type1 type2 >> day

timeout 60 "$PROGRAM" --retime --exact day > retimed
grep -qx 'Slots moved: 47. Left out: 0.' retimed

timeout 60 "$PROGRAM" --rewrite day > saved
"$PROGRAM" --exact saved > report
grep -qx 'No slot is over the limit.' report

# The worst slot's chance, the total wait, the idle time, the overtime and the latest break.
now=$(awk '$1 == "now" { print $3, $4, $5, $6, $7 }' retimed)
[ -n "$now" ]
[ "$now" = "$(awk '$1 == "none" { print $2, $3, $4, $5, $6 }' report)" ]

timeout 60 "$PROGRAM" --rewrite saved | cmp - saved

# With the four slots on the hour and the last one fixed, there's far less room for the others.
sed -e '/^slot [0-9]*:00 /s/$/ fixed/' -e '$s/$/ fixed/' day > fixed_day
grep 'fixed$' fixed_day > fixed_lines
[ "$(wc -l < fixed_lines)" -eq 5 ]

timeout 60 "$PROGRAM" --rewrite fixed_day > saved
grep '^slot .* fixed$' saved | cmp - fixed_lines
"$PROGRAM" saved > report
grep -qx 'No slot is over the limit.' report
