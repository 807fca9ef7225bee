# The scripts beside this file share it. It has no #! line, so it isn't run as a test.

# write_slots COUNT FIRST SPACING TYPE...
# Prints COUNT slot lines, SPACING minutes apart, starting FIRST minutes after midnight. The slots
# have each of the visit types in turn.
write_slots() (
  left=$1 time=$2 spacing=$3
  shift 3
  while [ "$left" -gt 0 ]; do
    printf 'slot %d:%02d %s\n' $((time / 60)) $((time % 60)) "$1"
    left=$((left - 1)) time=$((time + spacing))

    # The type that was just used goes to the back.
    set -- "$@" "$1"
    shift
  done
)
