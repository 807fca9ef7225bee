#!/bin/sh
# Reports on a 240-slot vaccination day with the built program, $PROGRAM. One visit in a thousand
# takes an hour, so the longest possible backlog is nearly ten days. A minute is too long for it.
set -eu
. "$(dirname "$0")/slots.sh"

cat > day <<'END'
session 08:00-18:00
long-wait 30
limit 30%
visit jab 1=30% 2=50% 4=19.9% 60=0.1% no-show 10%
END

write_slots 240 $((8 * 60)) 2 jab >> day

timeout 60 "$PROGRAM" --exact day > out

# The checksum is of a report that was worked out from every minute of every backlog.
[ "$(cksum < out)" = '1612556636 1354271' ]
