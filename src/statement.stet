// Reads one line of a template file. README.md describes the format.
import ./distribution { Distribution, Outcome }
import ./fraction { Chance, Fraction }
import ./notation { percent_text }
import ./template { Length, Period, TimeOfDay, VisitType, minutes_per_day }

pub type Statement =
  | session(Period)
  | long_wait(TimeOfDay)
  | limit(Chance)
  | grid(Length)
  | visit(VisitType)
  | slot(time: TimeOfDay, visit_name: Text, is_fixed: Bool)
  | on_break(Period)

pub data Mistake { message: Text }

table Keyword | word: Str   | example: Str {
  session     | "session"   | "session 08:00-12:00"
  long_wait   | "long-wait" | "long-wait 15"
  limit       | "limit"     | "limit 25%"
  grid        | "grid"      | "grid 5"
  visit       | "visit"     | "visit review 10=70% 20=30% no-show 5%"
  slot        | "slot"      | "slot 08:00 review"
  on_break    | "break"     | "break 10:00-10:15"
}

// Returns none for a line that's blank, or only a comment.
pub fn parse(line: Str) -> Statement? {
  if line.chars.filter_map(unclear_ending).first() is some(name) {
    fail Mistake { message: "there's a {name} here, so remove it or start a new line" }
  }

  words = line.cut('#').0.words().list()
  first = try words.first()
  keyword = Keyword.all.first_where(each => each.word == first) else {
    choices = Keyword.all.map(each => each.word).join(", ")
    fail Mistake { message: "\"{first}\" isn't one of: {choices}" }
  }

  match (keyword, words[1..]) {
    (:session, [period]) => :session(parse_period(period))
    (:long_wait, [minutes]) => :long_wait(parse_minutes(minutes, least: 0))
    (:limit, [chance]) => :limit(parse_chance(chance))
    (:grid, [minutes]) => :grid(parse_minutes(minutes, least: 1))
    (:visit, [name, _, ..]) => :visit(parse_visit_type(name, words[2..]))
    (:slot, [time, name]) => :slot(parse_time(time), name, false)
    (:slot, [time, name, "fixed"]) => :slot(parse_time(time), name, true)
    (:on_break, [period]) => :on_break(parse_period(period))
    else => fail Mistake { message: "expected a line like: {keyword.example}" }
  }
}

// There's no telling whether these were meant to end a line, and so a comment.
table unclear_ending(c: Char) -> Str? {
  '\u{b}' => "vertical tab"
  '\u{c}' => "form feed"
  else    => none
}

fn parse_visit_type(name: Str, words: [Str]) -> VisitType {
  at = words.find("no-show") else words.size
  no_show: Chance = match words[at..] {
    [] => Fraction.whole(0)
    [_, chance] => parse_chance(chance)
    else => fail Mistake { message: "expected one chance after no-show, at the end of the line" }
  }

  VisitType { name, lengths: parse_lengths(words[..at]), no_show }
}

// Reads words such as "10=70%". If none of them has a chance, they're all equally likely.
fn parse_lengths(words: [Str]) -> Distribution {
  if words.is_empty() {
    fail Mistake { message: "a visit needs at least one length" }
  }

  has_chances = words.any(word => word.has('='))
  var outcomes = List<Outcome>(), sum = Fraction.whole(0)
  for word in words {
    (length, written_chance) = word.cut('=')
    minutes = parse_minutes(length, least: 1)
    if has_chances and written_chance is none {
      fail Mistake { message: "give a chance for every length, or for none of them" }
    }

    chance = if written_chance is some(text) {
      parse_chance(text)
    } else {
      Fraction.one_in(words.size)
    }

    sum = sum.add(chance)
    outcomes.push(Outcome { minutes, chance })
  }

  Distribution.of(outcomes) else {
    percent = percent_text(sum)
    fail Mistake {
      message: "the lengths' chances total {sum.exact_text()} ({percent}), and must total exactly 100%",
    }
  }
}

fn parse_chance(word: Str) -> Chance {
  if Fraction.parse(word) is some(fraction) and Chance.of(fraction) is some(chance) {
    return chance
  }

  fail Mistake { message: "\"{word}\" isn't a chance from 0% to 100%, such as 12.5% or 1/3" }
}

fn parse_minutes(word: Str, least: u8) -> Int {
  claim if succeeds { least <= result <= minutes_per_day }

  if word.parse_digits(10) is some(minutes) and least <= minutes <= minutes_per_day {
    return Int(minutes)
  }

  fail Mistake {
    message: "\"{word}\" isn't a whole number of minutes from {least} to {minutes_per_day}",
  }
}

fn parse_period(word: Str) -> Period {
  (from, some(to)) = word.cut('-')
    else fail Mistake { message: "\"{word}\" isn't a period such as 10:00-10:15" }
  (start, end) = (parse_time(from), parse_time(to))
  if end <= start {
    fail Mistake { message: "{word} doesn't end after it starts" }
  }

  Period { start, end }
}

fn parse_time(word: Str) -> TimeOfDay {
  read_clock(word) else fail Mistake { message: "\"{word}\" isn't a time from 00:00 to 24:00" }
}

fn read_clock(word: Str) -> TimeOfDay? {
  (hour_digits, some(minute_digits)) = word.cut(':') else return none
  if minute_digits.size != 2 { return none }
  (hour, minute) = (try hour_digits.parse_digits(10), try minute_digits.parse_digits(10))
  if hour > 24 or minute > 59 { return none }
  TimeOfDay.of(hour * 60 + minute)
}
