// A slow, plain model of a small clinic. It plays out every possible day a minute at a time, and
// shares no code with the program. Its session lasts 16 minutes, and may open at any time of day.
// Every other time counts from that opening.
pub const session_end = 16

// Every chance and expected value is a whole number of parts, of which this many make 1.
pub const one = 1 << 40

type Opening = Int where 0 <= it <= 24 * 60 - session_end
pub type Time = Int where 0 <= it < session_end
type Minutes = Int where 1 <= it <= 7
type Quarters = Int where 0 <= it <= 4
type LongWait = Int where 0 <= it <= 6
pub type TypeNumber = Int where 0 <= it <= 1
type Slots = List<(Time, TypeNumber)> where it.size <= 5
type SlotNumber = Int where 0 <= it < 5
type SlotNumbers = List<SlotNumber> where it.size <= 5
type Breaks = List<(Time, Minutes)> where it.size <= 3

data VisitType { first: Minutes, first_chance: Quarters, second: Minutes, no_show: Quarters }

pub data Clinic {
  opening: Opening,
  types: [VisitType; 2],
  slots: Slots,
  fixed: SlotNumbers,  // the positions in `slots` of those that are fixed
  breaks: Breaks,
  long_wait: LongWait,
  limit: Quarters,
  grid: Minutes,
}

pub type Booked = visit(type_number: Int) | rest(minutes: Int)
pub data Booking { time: Int, booked: Booked, is_fixed: Bool = false }

pub data TurnOdds {
  is_slot: Bool,
  waits: Map<Int, Int> = Map(),
  takes: Int = 0,
  long_wait: Int = 0,
  idle: Int = 0,
  overtime: Int = 0,
}

pub data Odds { turns: List<TurnOdds>, idle: Int = 0, overtime: Int = 0, total_wait: Int = 0 }

// One way that the day can go: the minutes that each booking takes.
data Day { minutes: List<Int>, chance: Int }

pub fn exact_text(parts: Int) -> Text {
  common = parts.gcd(one)
  if common == one { "{parts / one}" } else { "{parts / common}/{one / common}" }
}

pub fn Booking.is_slot(self) -> Bool { @booked is :visit(_) }

fn Booking.is_break_at(self, time: Int) -> Bool {
  @booked is :rest(minutes) and @time <= time < @time + minutes
}

// Returns the slots and breaks in the file's order. The program refuses a break that leaves the
// session or overlaps another, so those are cut short, and a slot during a break is left out.
fn Clinic.listed(self) -> List<Booking> {
  var rests = List<Booking>()
  for (time, most) in @breaks {
    var end = time
    while end < min(time + most, session_end) and not rests.any(rest => rest.is_break_at(end)) {
      end += 1
    }

    if end > time { rests.push(Booking { time, booked: :rest(end - time) }) }
  }

  slots = List.filled_by(@slots.size, at => Booking {
    time: @slots[at].0,
    booked: :visit(@slots[at].1),
    is_fixed: @fixed.has(at),
  })

  slots.filter(slot => not rests.any(rest => rest.is_break_at(slot.time))) + rests
}

pub fn Clinic.with_none_fixed(self) -> Clinic { Clinic { ..self, fixed: [] } }

pub fn Clinic.bookings(self) -> List<Booking> { @listed().sorted_by(booking => booking.time) }

pub fn Clinic.clock(self, time: Int) -> Text {
  "{((@opening + time) / 60).zero_pad(2)}:{((@opening + time) % 60).zero_pad(2)}"
}

pub fn Clinic.text(self) -> Text {
  var text = "session {@clock(0)}-{@clock(session_end)}\n"
  text.add("long-wait {@long_wait}\nlimit {@limit}/4\ngrid {@grid}\n")
  for number, visit in @types {
    text.add("visit type{number} {visit.first}={visit.first_chance * 25}% ")
    text.add("{visit.second}={4 - visit.first_chance}/4 no-show {visit.no_show * 25}%\n")
  }

  for booking in @listed() {
    mark = if booking.is_fixed { " fixed" } else { "" }
    text.add(match booking.booked {
      :visit(number) => "slot {@clock(booking.time)} type{number}{mark}\n"
      :rest(minutes) => "break {@clock(booking.time)}-{@clock(booking.time + minutes)}\n"
    })
  }

  text
}

pub fn Clinic.accepts(self, turn: TurnOdds) -> Bool {
  not turn.is_slot or turn.long_wait * 4 <= @limit * one
}

// Lists the minutes that a booking may take, each with its chance in sixteenths.
fn Clinic.choices(self, booking: Booking) -> List<(Int, Int)> {
  visit = match booking.booked {
    :visit(number) => @types[number]
    :rest(minutes) => return [(minutes, 16)]
  }

  comes = 4 - visit.no_show
  [
    (0, visit.no_show * 4),
    (visit.first, comes * visit.first_chance),
    (visit.second, comes * (4 - visit.first_chance)),
  ]
}

fn Clinic.days(self, bookings: [Booking]) -> List<Day> {
  var days: List<Day> = [Day { minutes: [], chance: one }]
  for booking in bookings {
    days = days.flat_map(day => {
      @choices(booking).map(((minutes, sixteenths)) => Day {
        minutes: day.minutes + [minutes],
        chance: day.chance / 16 * sixteenths,
      })
    })
  }

  days.filter(day => day.chance > 0)
}

pub fn Clinic.play(self, bookings: [Booking]) -> Odds {
  var odds = Odds { turns: bookings.map(booking => TurnOdds { is_slot: booking.is_slot() }) }

  for day in @days(bookings) {
    var clock = 0
    for at, booking in bookings {
      odds.stand_idle(edit clock, until: booking.time, next: at, chance: day.chance)
      edit turn = odds.turns[at]
      wait = clock - booking.time
      turn.waits.get_or_insert(wait, 0) += day.chance
      turn.takes += day.minutes[at] * day.chance
      if wait > @long_wait { turn.long_wait += day.chance }
      if turn.is_slot and day.minutes[at] > 0 { odds.total_wait += wait * day.chance }
      for _ in 0..day.minutes[at] {
        if clock >= session_end { turn.overtime += day.chance }
        clock += 1
      }
    }

    odds.stand_idle(edit clock, until: session_end, next: bookings.size, chance: day.chance)
    odds.overtime += (clock - session_end) * day.chance
  }

  odds
}

pub fn Clinic.play_with_extra(self, time: Int, type_number: Int) -> Odds {
  extra = Booking { time, booked: :visit(type_number) }
  @play((@bookings() + [extra]).sorted_by(booking => booking.time))
}

pub fn Clinic.play_without(self, at: Int) -> Odds {
  bookings = @bookings()
  @play(bookings[..at] + bookings[at + 1..])
}

fn Odds.stand_idle(edit self, edit clock: Int, until: Int, next: Int, chance: Int) {
  while clock < until {
    @idle += chance
    if next > 0 { @turns[next - 1].idle += chance }
    clock += 1
  }
}

pub fn TurnOdds.expected_wait(self) -> Int {
  @waits.map((minutes, chance) => minutes * chance).sum()
}

pub fn Odds.worst_chance(self) -> Int {
  @turns.filter(turn => turn.is_slot).map(turn => turn.long_wait).max() else 0
}

pub fn Clinic.fits_on_average(self, time: Int, type_number: Int) -> Bool {
  visit = @types[type_number]
  average_in_quarters = visit.first * visit.first_chance + visit.second * (4 - visit.first_chance)
  time * 4 + average_in_quarters <= session_end * 4
}

pub fn Clinic.may_try_extra(self, time: Int, type_number: Int) -> Bool {
  time % @grid == 0
    and not @bookings().any(booking => booking.is_break_at(time))
    and @fits_on_average(time, type_number)
}

// Returns the time of the best extra booking of this type, by playing out every one.
pub fn Clinic.best_extra_time(self, type_number: Int) -> Int? {
  var allowed = List<(Int, Int)>()
  for time in 0..session_end {
    if not @may_try_extra(time, type_number) { continue }
    odds = @play_with_extra(time, type_number)
    if odds.turns.all(turn => @accepts(turn)) {
      allowed.push((odds.total_wait + odds.overtime, time))
    }
  }

  allowed.min()?.1
}

// Returns the position of the best booking to leave out, by playing the day without each one.
pub fn Clinic.best_gap_position(self) -> Int? {
  bookings = @bookings()
  before = @play(bookings)
  var helpful = List<((Int, Int), Int)>()
  for at, booking in bookings {
    if booking.is_fixed { continue }
    odds = @play_without(at)
    strain = (odds.worst_chance(), odds.total_wait + odds.overtime)
    if booking.is_slot() and strain < (before.worst_chance(), before.total_wait + before.overtime) {
      helpful.push((strain, at))
    }
  }

  helpful.min()?.1
}
