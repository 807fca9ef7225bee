import ./model
import ./template_file

const settings = "session 8:00-9:00\nlong-wait 5\nlimit 25%\n"

fn forecast_of(lines: Str) -> Forecast { Forecast.of(template_file.parse(settings + lines)) }

fn waits(lines: Str) -> List<Text> {
  forecast_of(lines).turns.map(turn => {
    turn.wait.outcomes().map(each => "{each.minutes}={each.chance.exact_text()}").join(" ")
  })
}

test "a backlog is carried from slot to slot" {
  expect waits("visit a 10 20\nslot 8:00 a\nslot 8:15 a\nslot 8:30 a")
    == ["0=1", "0=1/2 5=1/2", "0=1/2 5=1/4 10=1/4"]
}

test "a visit that ends early doesn't let the next one start early" {
  expect waits("visit a 5\nvisit b 20\nslot 8:00 a\nslot 8:15 b\nslot 8:30 a")
    == ["0=1", "0=1", "5=1"]
}

test "double bookings are seen one after the other, and a no-show takes no time" {
  expect waits("visit a 10 no-show 25%\nslot 8:00 a\nslot 8:00 a\nslot 8:00 a")
    == ["0=1", "0=1/4 10=3/4", "0=1/16 10=3/8 20=9/16"]
}

test "a late break is taken in full" {
  expect waits("visit a 10 20\nslot 8:00 a\nbreak 8:15-8:30\nslot 8:30 a")
    == ["0=1", "0=1/2 5=1/2", "0=1/2 5=1/2"]
}

test "a late break makes the next break late too" {
  expect waits("visit a 10 20\nslot 8:00 a\nbreak 8:10-8:20\nbreak 8:24-8:30\nslot 8:30 a")
    == ["0=1", "0=1/2 10=1/2", "0=1/2 6=1/2", "0=1/2 6=1/2"]
}

test "a template with no slots is all idle" {
  expect forecast_of("").idle().exact_text() == "60"
  expect forecast_of("").overtime().is_zero()
}

test "chances stay exact far beyond a machine's numbers" {
  forecast = forecast_of("visit a 1 no-show 90%\n" + "slot 8:00 a\n".repeat(61))
  expect forecast.overtime().exact_text() == "1/1{"0".repeat(61)}"
}

test "every figure matches a model that plays out each possible day" (clinic: model.Clinic) {
  template = template_file.parse(clinic.text())
  forecast = Forecast.of(template)
  odds = clinic.play(clinic.bookings())
  expect forecast.turns.size == odds.turns.size
  for at, expected in odds.turns {
    turn = forecast.turns[at]
    expect turn.wait.outcomes().map(each => (Int(each.minutes), each.chance.exact_text()))
      == expected.waits.keys().sorted().map(wait => (wait, model.exact_text(expected.waits[wait])))
    expect turn.long_wait_chance(template.limit).exact_text()
      == model.exact_text(expected.long_wait)
    expect turn.is_within(template.limit) == clinic.accepts(expected)
    expect forecast.idle_after(at).exact_text() == model.exact_text(expected.idle)
    expect forecast.overtime_in(at).exact_text() == model.exact_text(expected.overtime)
  }

  expect forecast.idle().exact_text() == model.exact_text(odds.idle)
  expect forecast.overtime().exact_text() == model.exact_text(odds.overtime)
  expect forecast.total_wait().exact_text() == model.exact_text(odds.total_wait)
  expect forecast.worst_chance(template.limit).exact_text() == model.exact_text(odds.worst_chance())
}
