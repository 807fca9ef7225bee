fn mistake_in(line: Str) -> Text {
  _ = parse(line) catch mistake { return mistake.message }
  "no mistake"
}

fn visit_in(line: Str) -> Text {
  some(:visit(visit)) = parse(line) else panic("that's a visit type")
  lengths = visit.lengths.outcomes().map(each => "{each.minutes}={each.chance.exact_text()}")
  "{visit.name} {lengths.join(" ")} no-show {visit.no_show.exact_text()}"
}

test "blank lines and comments say nothing" {
  expect parse(each("", " \t", "# slot 8:00 a")) is none
}

test "times, periods and minutes" {
  expect parse("session 0:00-24:00") is some(:session(Period { start: 0, end: 1440 }))
  expect parse("break 10:00-10:15") is some(:on_break(Period { start: 600, end: 615 }))
  expect parse("  slot\t8:05 review # early") is some(:slot(485, "review", false))
  expect parse("long-wait 0") is some(:long_wait(0))
  expect parse("grid 10") is some(:grid(10))
}

test "the word fixed may follow a slot's visit type, which may itself be called fixed" {
  expect parse("slot 11:20 double\tfixed# interpreter") is some(:slot(680, "double", true))
  expect parse("slot 11:20 double # fixed") is some(:slot(680, "double", false))
  expect parse("slot 09:00 fixed") is some(:slot(540, "fixed", false))
  expect parse("slot 09:00 fixed fixed") is some(:slot(540, "fixed", true))
}

test "any other word after a slot's visit type is a mistake, and a break can't be fixed" {
  words = each("a pinned", "a Fixed", "fixed a", "a fixed fixed", "a fixed b", "a b fixed")
  expect mistake_in("slot 8:00 {words}") == "expected a line like: slot 08:00 review"
  expect mistake_in("break 10:00-10:15 fixed") == "expected a line like: break 10:00-10:15"
}

test "every time reads back as it's written" (time: TimeOfDay) {
  expect read_clock(template.clock_text(time)) == time
}

test "a visit type has lengths and a no-show chance" {
  expect visit_in("visit a 20=1/4 10=75% no-show 12.5%") == "a 10=3/4 20=1/4 no-show 1/8"
  expect visit_in("visit a 15") == "a 15=1 no-show 0"
  expect visit_in("visit a 10 20 10 no-show 100%") == "a 10=2/3 20=1/3 no-show 1"
}

test "a mistake in a visit type is explained" {
  expect mistake_in("visit a 10=50% 20=40%")
    == "the lengths' chances total 9/10 (90.0%), and must total exactly 100%"
  expect mistake_in("visit a 10=100% 20") == "give a chance for every length, or for none of them"
  expect mistake_in("visit a no-show 5%") == "a visit needs at least one length"
  expect mistake_in(each("visit a 10 no-show", "visit a no-show 5% 10"))
    == "expected one chance after no-show, at the end of the line"
  expect mistake_in("visit a") == "expected a line like: visit review 10=70% 20=30% no-show 5%"
}

test "a total that's only nearly 100% or 0% isn't rounded to it" {
  expect mistake_in("visit a 10=33.33% 20=33.33% 30=33.33%")
    == "the lengths' chances total 9999/10000 (>99.9%), and must total exactly 100%"
  expect mistake_in("visit a 10=33.34% 20=33.34% 30=33.34%")
    == "the lengths' chances total 5001/5000 (>100%), and must total exactly 100%"
  expect mistake_in("visit a 10=0.01%")
    == "the lengths' chances total 1/10000 (<0.1%), and must total exactly 100%"
  expect mistake_in("visit a 10=60% 20=60%")
    == "the lengths' chances total 6/5 (120.0%), and must total exactly 100%"
}

test "numbers are checked as they're read" {
  minutes = each("0", "1441", "-5", "7.5", "99999999999999999999")
  expect mistake_in("visit a {minutes}")
    == "\"{minutes}\" isn't a whole number of minutes from 1 to 1440"
  chance = each("100.1%", "4/3", "0.2")
  expect mistake_in("limit {chance}")
    == "\"{chance}\" isn't a chance from 0% to 100%, such as 12.5% or 1/3"
}

test "times are checked as they're read" {
  time = each("24:01", "8:60", "8:5", "8", ":30", "9am", "999999999999999999:00")
  expect mistake_in("slot {time} a") == "\"{time}\" isn't a time from 00:00 to 24:00"
  expect mistake_in("break 10:00") == "\"10:00\" isn't a period such as 10:00-10:15"
  expect mistake_in("break 10:00-10:00") == "10:00-10:00 doesn't end after it starts"
}

test "an unknown line lists the choices" {
  expect mistake_in("lunch 12:00")
    == "\"lunch\" isn't one of: session, long-wait, limit, grid, visit, slot, break"
}
