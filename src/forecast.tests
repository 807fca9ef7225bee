import ./model
import ./template_file { template_of }

const settings = "session 8:00-9:00\nlong-wait 5\nlimit 25%\n"

fn forecast_of(lines: Str) -> Forecast { Forecast.of(template_of(settings + lines)) }

fn waits(lines: Str) -> List<Text> {
  Forecast.in_full(template_of(settings + lines)).turns.map(turn => {
    turn.wait.outcomes().map(each => "{each.minutes}={each.chance.exact_text()}").join(" ")
  })
}

test "a backlog is carried from slot to slot" {
  expect waits("visit a 10 20\nslot 8:00 a\nslot 8:15 a\nslot 8:30 a")
    == ["0=1", "0=1/2 5=1/2", "0=1/2 5=1/4 10=1/4"]
}

test "a visit that ends early doesn't let the next one start early" {
  expect waits("visit a 5\nvisit b 20\nslot 8:00 a\nslot 8:15 b\nslot 8:30 a")
    == ["0=1", "0=1", "5=1"]
}

test "double bookings are seen one after the other, and a no-show takes no time" {
  expect waits("visit a 10 no-show 25%\nslot 8:00 a\nslot 8:00 a\nslot 8:00 a")
    == ["0=1", "0=1/4 10=3/4", "0=1/16 10=3/8 20=9/16"]
}

test "a late break is taken in full" {
  expect waits("visit a 10 20\nslot 8:00 a\nbreak 8:15-8:30\nslot 8:30 a")
    == ["0=1", "0=1/2 5=1/2", "0=1/2 5=1/2"]
}

test "a late break makes the next break late too" {
  expect waits("visit a 10 20\nslot 8:00 a\nbreak 8:10-8:20\nbreak 8:24-8:30\nslot 8:30 a")
    == ["0=1", "0=1/2 10=1/2", "0=1/2 6=1/2", "0=1/2 6=1/2"]
}

test "a template with no slots is all idle" {
  expect forecast_of("").idle().exact_text() == "60"
  expect forecast_of("").overtime().is_zero()
}

test "chances stay exact far beyond a machine's numbers" {
  forecast = forecast_of("visit a 1 no-show 90%\n" + "slot 8:00 a\n".repeat(61))
  expect forecast.overtime().exact_text() == "1/1{"0".repeat(61)}"
}

test "every figure matches a model that plays out each possible day" (clinic: model.Clinic) {
  template = template_of(clinic.text())
  full = Forecast.in_full(template)
  forecast = each(Forecast.of(template), full)
  odds = clinic.play(clinic.bookings())
  expect forecast.turns.size == odds.turns.size
  for at, expected in odds.turns {
    turn = forecast.turns[at]
    expect full.turns[at].wait.outcomes().map(each => (Int(each.minutes), each.chance.exact_text()))
      == expected.waits.keys().sorted().map(wait => (wait, model.exact_text(expected.waits[wait])))
    expect turn.long_wait_chance(template.limit).exact_text()
      == model.exact_text(expected.long_wait)
    expect turn.is_within(template.limit) == clinic.accepts(expected)
    expect forecast.idle_after(at).exact_text() == model.exact_text(expected.idle)
    expect forecast.overtime_in(at).exact_text() == model.exact_text(expected.overtime)
  }

  expect forecast.idle().exact_text() == model.exact_text(odds.idle)
  expect forecast.overtime().exact_text() == model.exact_text(odds.overtime)
  expect forecast.total_wait().exact_text() == model.exact_text(odds.total_wait)
  expect forecast.worst_chance(template.limit).exact_text() == model.exact_text(odds.worst_chance())
}

// The model can't play out a day of this size, and all of its chances are in quarters.
type SlotTypes = [Bool; 20]
type Spacing = Int where 0 <= it <= 24

test "every minute of a full day is work or idle" (is_new: SlotTypes, spacing: Spacing) {
  var text = "session 8:07-16:00\nlong-wait 15\nlimit 30%\nbreak 15:50-16:00\n"
  text.add("visit new 20 31 47 no-show 1/7\nvisit review 7=12.5% 13=54.2% 26=33.3% no-show 9%\n")
  for number, is_new_visit in is_new {
    time = template.clock_text(8 * 60 + 10 + number * spacing)
    text.add("slot {time} {if is_new_visit { "new" } else { "review" }}\n")
  }

  forecast = Forecast.of(template_of(text))
  var overtime = Fraction.whole(0)
  for at in 0..forecast.turns.size { overtime = overtime.add(forecast.overtime_in(at)) }
  expect overtime.compare(forecast.overtime()) == 0

  // A new visit is expected to take 28 minutes, a review 15.08689 and the break 10.
  new_count = is_new.count(each => each)
  work = Fraction.whole(new_count * 2_800_000 + (20 - new_count) * 1_508_689 + 1_000_000)
    .mul(Fraction.one_in(100_000))
  expect work.add(forecast.idle()).compare(Fraction.whole(473).add(overtime)) == 0
}
