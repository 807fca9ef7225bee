import ./model
import ./template { clock_text }
import ./template_file { template_of }

// Returns the best time for an extra booking of the template's first visit type.
fn extra_time(text: Str) -> Text? {
  template = template_of(text)
  extra =
    try best_extra(Forecast.of(template), template.visit_types[0], template.grid, template.limit)
  clock_text(extra.entry.time)
}

test "an extra booking takes the earliest place that delays nobody" {
  text = "session 8:00-9:00\nlong-wait 0\nlimit 100%\nvisit a 10\nslot 8:00 a\nslot 8:15 a\n"
  expect extra_time(text) == "08:25"
  expect extra_time("{text}grid 20") == "08:40"
  expect extra_time("{text}break 8:25-8:45") == "08:45"
}

test "the grid counts from the opening, and not from midnight" {
  text = "session 8:07-9:00\nlong-wait 0\nlimit 0%\nvisit a 10\nslot 8:07 a\n"
  expect extra_time(text) == "08:17"
  expect extra_time("{text}grid 15") == "08:22"
}

test "an extra booking is kept out of every break" {
  // A patient who never comes delays nobody, so only the breaks rule out the earlier times.
  text = "session 8:00-9:00\nlong-wait 60\nlimit 100%\nvisit a 5 no-show 100%\n"
  expect extra_time("{text}break 8:10-8:20\nbreak 8:00-8:10\nbreak 8:20-8:26") == "08:30"
  expect extra_time("{text}break 8:00-8:30\nbreak 8:30-9:00") is none
}

test "a chance that equals the limit is within it, and the least bit more isn't" {
  text = "session 8:00-8:10\nlong-wait 0\nvisit a 10 no-show 75%\nslot 8:00 a\n"
  expect extra_time("{text}limit 25%") == "08:00"
  expect extra_time("{text}limit 24.999999999999999999999%") is none
}

test "an extra booking that's on time itself can't put a later slot over the limit" {
  text = "session 8:00-8:20\nlong-wait 0\nlimit 0%\nslot 8:10 a\n"
  expect extra_time("{text}visit a 10") == "08:00"
  expect extra_time("{text}visit a 11") is none
}

test "an extra booking is seen after a slot that's already at its time" {
  text = "session 8:00-8:10\nlong-wait 5\nlimit 0%\ngrid 10\n"
  expect extra_time("{text}visit a 10\nvisit b 5\nslot 8:00 b") == "08:00"
  expect extra_time("{text}visit a 5\nvisit b 10\nslot 8:00 b") is none
}

test "an extra booking's average length fits before the session ends" {
  text = "long-wait 0\nlimit 0%\nvisit a 5 15\nslot 8:00 a\n"
  expect extra_time("{text}session 8:00-8:25") == "08:15"
  expect extra_time("{text}session 8:00-8:24") is none
}

test "nothing is suggested while any slot is already over the limit" {
  expect extra_time(
    "session 8:00-12:00\nlong-wait 0\nlimit 0%\nvisit a 5\nslot 9:00 a\nslot 9:00 a"
  ) is none
}

test "the best extra booking matches the model's" (clinic: model.Clinic) {
  template = template_of(clinic.text())
  for number, visit in template.visit_types {
    extra = best_extra(Forecast.of(template), visit, template.grid, template.limit)
    expect extra.map(change => change.entry.time - clinic.opening) == clinic.best_extra_time(number)
  }
}

fn gap_time(lines: Str) -> Text? {
  template = template_of("session 8:00-9:00\nlong-wait 5\nlimit 0%\nvisit a 10\n{lines}")
  gap = try best_gap(Forecast.of(template), template.limit)
  clock_text(gap.entry.time)
}

test "a gap removes a long wait before it saves minutes" {
  // Leaving out 08:55 would save 25 minutes of overtime, but 08:00 is what makes someone wait.
  expect gap_time("visit b 30\nslot 8:00 a\nslot 8:04 a\nslot 8:55 b") == "08:00"
  expect gap_time("visit b 30\nslot 8:00 a\nslot 8:05 a\nslot 8:55 b") == "08:55"
}

test "a break is never given up for a gap" {
  expect gap_time("slot 8:09 a\nbreak 8:10-8:30\nslot 8:30 a\nslot 8:40 a") == "08:09"
}

test "a fixed slot is never the gap, even if the next best helps less" {
  expect gap_time("visit b 30\nslot 8:00 a fixed\nslot 8:04 a\nslot 8:55 b") == "08:04"
  expect gap_time("visit b 30\nslot 8:00 a fixed\nslot 8:04 a fixed\nslot 8:55 b") == "08:55"
  expect gap_time("slot 8:00 a fixed\nslot 8:04 a fixed\nslot 8:30 a") is none
}

test "no gap is suggested if nobody can wait and there's no overtime" {
  expect gap_time(each("", "slot 8:00 a\nslot 8:10 a")) is none
}

test "the best gap matches the model's" (drawn: model.Clinic) {
  clinic = each(drawn, drawn.with_none_fixed())
  template = template_of(clinic.text())
  gap = best_gap(Forecast.of(template), template.limit)
  expect gap.map(change => Int(change.entry_index)) == clinic.best_gap_position()
}
