// Reads the output as the front desk would, knowing only the words that are printed.
import ./model { Booking, Clinic, session_end }

// Words that truthfully describe one change, and the bookings after it.
pub data Reading { words: Text, bookings: List<Booking> }

// Moves the slots to just two times, so that most of them share one.
pub fn crowded(clinic: Clinic) -> Clinic {
  Clinic { ..clinic, slots: clinic.slots.map(slot => (slot.0 / 8 * 8, slot.1)) }
}

// Lists every change that the desk could make, under every description that fits it.
pub fn readings(clinic: Clinic) -> List<Reading> {
  gaps(clinic) + extras(clinic, type_number: 0) + extras(clinic, type_number: 1)
}

fn gaps(clinic: Clinic) -> List<Reading> {
  bookings = clinic.bookings()
  var found = List<Reading>()
  for at, booking in bookings {
    if booking.is_fixed { continue }
    if booking.booked is not :visit(number) { continue }
    for words in descriptions("gap {clinic.clock(booking.time)} type{number}", bookings, at) {
      found.push(Reading { words, bookings: bookings[..at] + bookings[at + 1..] })
    }
  }

  found
}

// A new line may be typed anywhere, so it may be seen before or after any slot at its time.
fn extras(clinic: Clinic, type_number: Int) -> List<Reading> {
  before = clinic.bookings()
  var found = List<Reading>()
  for time in 0..session_end {
    for at in 0..=before.size {
      bookings = before[..at] + [Booking { time, booked: :visit(type_number) }] + before[at..]
      if not bookings.map(booking => booking.time).is_sorted() { continue }
      for words in descriptions("extra type{type_number} {clinic.clock(time)}", bookings, at) {
        found.push(Reading { words, bookings })
      }
    }
  }

  found
}

// A description may or may not say where a booking comes among those at its time.
fn descriptions(words: Str, bookings: [Booking], at: Int) -> List<Text> {
  time = bookings[at].time
  ahead = bookings[..at].count(other => other.time == time)
  [words, "{words} ({ahead + 1} of {bookings.count(other => other.time == time)})"]
}

// Splits a row into the words that name it and its last `count` figures.
pub fn split_row(line: Str, count: Int) -> (Text, Text) {
  words = line.words().list()
  (words[..words.size - count].join(" "), words[words.size - count..].join(" "))
}

// Returns the lines, with one space between columns.
pub fn without_padding(text: Str) -> List<Text> {
  text.lines().map(line => line.words().list().join(" "))
}
