// Finds the dates that a listener skipped by traveling.
//
// A clock that jumps forward by half a day or more takes a date out of the calendar. Plays only
// show that it jumped somewhere between two of them, so the listener gets the benefit of the doubt.
import time { DayNumber, Offset }
import ./clock { ClockTime, Instant }
import ./plays { Span }

const min_jump_minutes = 12 * 60

// The legs of a journey add up to one jump if the plays at its stopovers fit within this time.
// Otherwise a song played between two flights would split the jump, and take its date away.
const max_stopover_seconds = 24 * 60 * 60

// Such a jump: the last date seen on the old clock, and the first one seen on the new clock.
pub data Crossing { left: DayNumber, arrived: DayNumber }

// A clock that the listener has lately left, their last date on it, and when they were next seen.
data Departure { offset: Offset, date: DayNumber, landed: Instant }

// Whether some span's clock is 12 hours or more behind another's, or behind the listener's now.
pub spec fn has_distant_clocks(spans: [Span], now: ClockTime) -> Bool {
  any span in spans {
    now.offset - span.offset >= 720 or any other in spans { other.offset - span.offset >= 720 }
  }
}

pub spec fn was_seen(date: Int, spans: [Span], now: ClockTime) -> Bool {
  date == now.date() or any span in spans { date == span.first_date() or date == span.last_date() }
}

// Returns the crossings in a timeline, including one since its last span.
pub fn crossings(spans: [Span], now: ClockTime) -> List<Crossing> {
  claim every i in 1..spans.size {
    if spans[i].offset - spans[i - 1].offset >= 720 {
      result.has(Crossing { left: spans[i - 1].last_date(), arrived: spans[i].first_date() })
    }
  }

  claim if spans.last() is some(latest) and now.offset - latest.offset >= 720 {
    result.has(Crossing { left: latest.last_date(), arrived: now.date() })
  }

  // Nothing smaller is a crossing, such as summer time or a flight from New York to Paris.
  claim result.is_empty() or has_distant_clocks(spans, now)

  // A crossing runs between dates on which the listener was seen.
  claim every trip in result {
    was_seen(trip.left, spans, now) and was_seen(trip.arrived, spans, now)
  }

  var found = List<Crossing>(), departures = List<Departure>()
  for i, span in spans {
    invariant every from in departures { spans.any(other => other.offset == from.offset) }
    invariant every from in departures { was_seen(from.date, spans, now) }

    next = if spans.get(i + 1) is some(later) {
      ClockTime { instant: later.start, offset: later.offset }
    } else {
      now
    }

    if next.offset == span.offset { continue }
    departures.retain(
      from => from.offset != span.offset and span.end - from.landed <= max_stopover_seconds
    )
    departures.push(Departure { offset: span.offset, date: span.last_date(), landed: next.instant })
    if departures.last_where(from => skips_a_date(from.offset, next.offset)) is some(origin) {
      found.push(Crossing { left: origin.date, arrived: next.date() })
      departures.clear()
    }
  }

  found
}

fn skips_a_date(from: Offset, to: Offset) -> Bool { to - from >= min_jump_minutes }

// Returns the dates that the crossings excuse: one each, if it has any that wasn't earned.
pub fn skipped_dates(trips: [Crossing], earned: Set<DayNumber>) -> Set<DayNumber> {
  // A date that went by between leaving and arriving is excused, or the first such if there are
  // more.
  claim every trip in trips {
    every date in trip.left + 1..trip.arrived {
      if all_earned(earned, trip.left + 1, date) { earned.has(date) or result.has(date) }
    }
  }

  // Traveling excuses nothing else.
  claim result.size <= trips.size
  claim every date in result {
    trips.any(trip => date == trip.left or date == trip.arrived or trip.left < date < trip.arrived)
  }

  var skipped = Set<DayNumber>()
  for trip in trips {
    if trip.date_to_skip(earned, skipped) is some(date) { skipped.add(date) }
  }

  skipped
}

pub spec fn all_earned(earned: Set<DayNumber>, from: Int, until: Int) -> Bool {
  every date: DayNumber {
    if from <= date < until { earned.has(date) }
  }
}

// The dates at either end are candidates too. Otherwise a song played on the plane would show that
// its date was lived, and cost the listener a streak that silence would have kept.
fn Crossing.date_to_skip(self, earned: Set<DayNumber>, skipped: Set<DayNumber>) -> DayNumber? {
  for date in @left + 1..@arrived {
    if not earned.has(date) and not skipped.has(date) { return date }
  }

  [@left, @arrived].first_where(date => not earned.has(date) and not skipped.has(date))
}
