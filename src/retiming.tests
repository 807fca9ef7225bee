import ./model { Clinic }
import ./model_retiming
import ./template_file

// Returns each slot's new time, or none if it's left out.
fn new_times(text: Str) -> List<Int?> {
  retiming = Retiming.of(template_file.parse(text))
  var times = List<Int?>()
  for at, turn in retiming.was.turns {
    if turn.entry.is_slot() {
      times.push(retiming.turn_now(at).map(now => Int(now.entry.time)))
    }
  }

  times
}

const strict = "session 8:00-9:00\nlong-wait 0\nlimit 0%\nvisit a 10\nvisit long 40\n"

fn stays(lines: Str) -> List<Bool> { new_times(strict + lines).map(time => time is not none) }

test "a slot with no room is left out, and a later one may still be kept" {
  expect stays("slot 8:00 long\nslot 8:10 long\nslot 8:20 a") == [true, false, true]
}

test "an earlier slot is kept, even if leaving it out would make room for several" {
  expect stays("slot 8:00 long\n" + "slot 8:00 a\n".repeat(6))
    == [true, true, true, false, false, false, false]
}

test "looking for room for a slot that's left out doesn't use up the time before a break" {
  expect stays("slot 8:00 long\nslot 8:10 long\nslot 8:20 a\nbreak 8:50-9:00")
    == [true, false, true]
}

test "the slots that stay are the model's" (clinic: Clinic) {
  kept = model_retiming.kept_slots(clinic)
  for at, time in new_times(clinic.text()) { expect (time is not none) == kept.has(at) }
}
