// Carries the exact distribution of backlog from each slot or break to the next.
import ./distribution { Distribution, weight_of_sum }
import ./template { Entry, Period, Template, TimeOfDay }

// How one slot or break may go. Its minutes count from the entry's own time.
pub type Turn {
  pub readonly entry: Entry,
  pub readonly wait: Distribution,  // until the clinician can start it
  pub readonly duration: Distribution,
  pub readonly backlog: Distribution,  // until the clinician has finished it
}
  // It ends after its wait and then its own duration, in which a no-show takes no time.
  claim @entry.has_duration(@duration)
  claim @backlog.total.value() == @wait.total.value() * @duration.total.value()
  claim every minutes: Int {
    @backlog.weight_at(minutes) == weight_of_sum(@wait, @duration, minutes)
  }

// The turns are frozen so that forecasts of similar templates can share the ones that they agree
// on.
pub type Forecast { pub readonly session: Period, pub readonly turns: List<Frozen<Turn>> }
  // The first turn starts on time, and each of the others as soon as it can.
  claim if @turns.first() is some(first) { first.wait.weight_at(0) == first.wait.total.value() }
  claim every i in 1..@turns.size { follows(@turns[i], @turns[i - 1]) }

// The chances of having started and of having finished by a time of day, each out of its total.
pub spec fn Turn.started_by(self, time: Int) -> Int { @wait.weight_up_to(time - @entry.time) }
pub spec fn Turn.finished_by(self, time: Int) -> Int { @backlog.weight_up_to(time - @entry.time) }

// A turn has started exactly when its own time has come and the previous turn is over.
pub spec fn follows(turn: Turn, previous: Turn) -> Bool {
  turn.wait.total.value() == previous.backlog.total.value() and every time: Int {
    turn.started_by(time) == if time < turn.entry.time { 0 } else { previous.finished_by(time) }
  }
}

// No visit starts before its appointment, or while the one before it may still be going on.
pub proof fn no_early_or_overlapping_start(forecast: Forecast, at: Int, time: Int) {
  require 0 <= at < forecast.turns.size
  claim if time < forecast.turns[at].entry.time { forecast.turns[at].started_by(time) == 0 }
  claim if at > 0 {
    forecast.turns[at].started_by(time) <= forecast.turns[at - 1].finished_by(time)
  }
}

pub fn Forecast.of(template: Template) -> Forecast {
  claim result.covers(template.entries)

  var forecast = Forecast { session: template.session, turns: [] }
  for entry in template.entries { forecast.push(entry) }
  forecast
}

// There's a turn for each of these entries, in their order, and no other.
pub spec fn Forecast.covers(self, entries: [Entry]) -> Bool {
  @turns.size == entries.size and every i, entry in entries { @turns[i].entry == entry }
}

// Adds the next slot or break, which can't be earlier than the last.
pub fn Forecast.push(edit self, entry: Entry) {
  wait = if @turns.last() is some(previous) {
    previous.backlog.minus(previous.minutes_until(entry.time))
  } else {
    Distribution.certain(0)
  }

  duration = entry.duration()
  backlog = wait.plus(duration)
  @turns.push(Frozen.of(Turn { entry, wait, duration, backlog }))
}

fn Turn.minutes_until(self, time: TimeOfDay) -> Size {
  require @entry.time <= time

  time - @entry.time
}
