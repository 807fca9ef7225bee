import ./model { Clinic }
import ./model_retiming { BusyClinic }
import ./template { clock_text }
import ./template_file { template_of }

// Returns each slot's new time, or none if it's left out.
fn new_times(text: Str) -> List<Int?> {
  Retiming.of(template_of(text)).slots().map(slot => slot.now.map(now => Int(now.entry.time)))
}

const strict = "session 8:00-9:00\nlong-wait 0\nlimit 0%\nvisit a 10\nvisit long 40\n"

fn stays(lines: Str) -> List<Bool> { new_times(strict + lines).map(time => time is not none) }

test "a slot with no room is left out, and a later one may still be kept" {
  expect stays("slot 8:00 long\nslot 8:10 long\nslot 8:20 a") == [true, false, true]
}

test "an earlier slot is kept, even if leaving it out would make room for several" {
  expect stays("slot 8:00 long\n" + "slot 8:00 a\n".repeat(6))
    == [true, true, true, false, false, false, false]
}

test "looking for room for a slot that's left out doesn't use up the time before a break" {
  expect stays("slot 8:00 long\nslot 8:10 long\nslot 8:20 a\nbreak 8:50-9:00")
    == [true, false, true]
}

fn timed(lines: Str, settings: Str = strict) -> Text {
  new_times(settings + lines).map(time => time.map(each => clock_text(each)) else "out").join(" ")
}

test "a slot moves no later than it has to" {
  expect timed("slot 8:00 a\nslot 8:05 a\nslot 8:30 a") == "08:00 08:10 08:30"
}

test "a slot moves earlier only to make room for later ones" {
  expect timed("slot 8:30 a\nslot 8:35 a\nslot 8:40 a") == "08:30 08:40 08:50"
  expect timed("slot 8:45 a\nslot 8:45 a\nslot 8:45 a") == "08:30 08:40 08:50"
  expect timed("grid 1\nslot 8:59 a\nslot 8:59 a") == "08:49 08:59"
}

test "a slot may keep a time that's off the grid or too late for its average length" {
  expect timed("slot 8:03 a\nslot 8:04 a\nslot 8:59 long") == "08:03 08:15 08:59"
}

test "a slot may pass to either side of a break" {
  expect timed("slot 8:10 a\nslot 8:15 a\nbreak 8:20-8:30") == "08:10 08:30"
  expect timed("break 8:20-8:50\nslot 8:50 a\nslot 8:50 a") == "08:10 08:50"
}

test "a template with no slots has nothing to re-time" {
  expect timed(each("", "break 8:00-9:00")) == ""
}

test "a fixed slot stays put, and the others move around it" {
  expect timed("slot 8:15 a\nslot 8:20 a\nslot 8:25 a") == "08:15 08:25 08:35"
  expect timed("slot 8:15 a\nslot 8:20 a fixed\nslot 8:25 a") == "08:10 08:20 08:30"
  expect timed("slot 8:45 a fixed\nslot 8:50 a") == "08:45 out"
}

test "a fixed slot may be off the grid, or too late for its average length" {
  expect timed("slot 8:10 a\nslot 8:13 a fixed\nslot 8:59 long fixed") == "08:00 08:13 08:59"
}

test "an earlier slot is left out to make room for a fixed one, even one that's not next" {
  expect timed("slot 8:00 long\nslot 8:10 a\nslot 8:30 a fixed") == "out 08:10 08:30"
  settings = strict.replace("long-wait 0", "long-wait 5")
  expect timed("slot 8:00 long\nslot 8:35 a fixed\nslot 8:40 a fixed", settings)
    == "out 08:35 08:40"
}

test "a slot doesn't pass a fixed one, even if there's room on the other side" {
  expect timed("slot 8:00 a\nslot 8:05 a fixed") == "out 08:05"
  expect timed("slot 8:50 a fixed\nslot 8:50 a") == "08:50 out"
  expect timed("slot 8:00 a\nslot 8:00 a fixed") == "out 08:00"
}

test "a slot may come to share a fixed one's time, on either side of it" {
  settings = "session 8:00-9:00\nlong-wait 10\nlimit 0%\ngrid 30\nvisit a 10\nvisit b 25\n"
  expect timed("slot 8:00 b\nslot 8:05 a\nslot 8:30 a fixed", settings) == "08:00 08:30 08:30"
  expect timed("slot 8:30 a fixed\nslot 8:45 b\nslot 8:55 a", settings) == "08:30 08:30 08:55"
}

test "a fixed slot's time is open off the grid too, if the average length fits" {
  settings = "long-wait 13\nlimit 0%\ngrid 60\nvisit a 10\nvisit b 20 22\n"
  slots = "slot 8:39 a fixed\nslot 8:55 b\nslot 8:58 a\n"
  expect timed("{slots}session 8:00-9:00", settings) == "08:39 08:39 08:58"
  expect timed("{slots}session 8:00-8:59", settings) == "08:39 08:55 out"
}

test "there's no re-timed sheet if the fixed slots alone put one of them over the limit" {
  expect timed(
    "slot 8:00 a\nslot 8:10 a fixed\nslot 8:19 a fixed\nslot 8:20 a fixed"
  ) fails FixedOverLimit { entry_index: 2, time: 8 * 60 + 19 }
  expect timed("slot 8:15 a fixed\nbreak 8:20-8:30\nslot 8:30 a fixed") fails FixedOverLimit {
    entry_index: 2,
    time: 8 * 60 + 30,
  }
}

fn expect_times_of_model(drawn: Clinic) {
  clinic = each(model_retiming.without_clashes(drawn), drawn.with_none_fixed())
  expect new_times(clinic.text())
    == model_retiming.retimed(clinic).map(slot => slot.map(now => clinic.opening + now.time))
}

test "the slots that stay, and their times, are the model's" (clinic: Clinic) {
  expect_times_of_model(clinic)
}

test "a busy clinic is re-timed as in the model" (busy: BusyClinic) {
  expect_times_of_model(busy.clinic())
}

type CoarseGrid = Int where 4 <= it <= 7

test "a busy clinic whose fixed slots are mostly off the grid is re-timed as in the model" (
  busy: BusyClinic,
  grid: CoarseGrid,
) {
  expect_times_of_model(Clinic { ..busy.clinic(), grid, fixed: [each(0, 1, 2), each(2, 4)] })
}

fn refusal_of(text: Str) -> FixedOverLimit? {
  _ = Retiming.of(template_of(text)) catch FixedOverLimit(slot) { return slot }
  none
}

test "a clinic is refused just when its fixed slots alone are over the limit" (busy: BusyClinic) {
  clinic = each(busy.clinic(), Clinic { ..busy.clinic(), fixed: [0, 1, 2, 3, 4] })
  bookings = clinic.bookings()
  slot_indexes = List.filled_by(bookings.size, at => Int(at)).filter(at => bookings[at].is_slot())
  over = model_retiming.fixed_over_limit(clinic).map(number => slot_indexes[number])
  expect refusal_of(clinic.text()).map(slot => (Int(slot.entry_index), slot.time - clinic.opening))
    == over.map(entry_index => (entry_index, bookings[entry_index].time))
}
