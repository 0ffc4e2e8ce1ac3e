// Finds a listener's jumps, and the journey around each. skips.stet picks the dates they excuse.
//
// A clock that jumps forward by 9 hours or more takes a date out of the calendar. Plays only show
// that it jumped somewhere between two of them, so the listener gets the benefit of the doubt.
import time { DayNumber, Offset }
import ./clock { ClockTime, Instant }
import ./timeline { Span }

// This covers London to Sydney all year. Any lower, and a listener in Los Angeles with one device
// on UTC would look like a traveler all winter.
const min_jump_minutes = 9 * 60

// The legs of a journey add up to one jump if the plays at its stopovers fit within this time.
// Otherwise a song played between two flights would split the jump, and take its date away.
const max_stopover_seconds = 24 * 60 * 60

// The last date seen on an old clock, and the first one seen on a new clock.
pub data Passage { left: DayNumber, arrived: DayNumber }

pub spec fn Passage.includes(self, date: Int) -> Bool {
  date == @left or date == @arrived or @left < date < @arrived
}

// A leg is one change of clock, and `jump` is the fewest legs that add up to 9 hours. `whole` takes
// in the legs around them too, since the date may have been lost on any of those.
pub data Journey { jump: Passage, whole: Passage }
  where whole.left <= jump.left and jump.arrived <= whole.arrived

// A clock that the listener has lately left, their last date on it, and when they were next seen.
data Departure { offset: Offset, date: DayNumber, landed: Instant }

// Whether some span's clock is 9 hours or more behind another's, or behind the listener's now.
pub spec fn has_distant_clocks(spans: [Span], now: ClockTime) -> Bool {
  any span in spans {
    now.offset - span.offset >= 540 or any other in spans { other.offset - span.offset >= 540 }
  }
}

// Returns the minutes by which the clock went forward after each of the first `count` spans, in
// all. No change counts for more than 9 hours, so that a large jump is still just one.
pub spec fn minutes_forward(spans: [Span], now: ClockTime, count: Int) -> Int {
  if not (0 < count <= spans.size) { return 0 }
  step = offset_at(spans, now, count) - spans[count - 1].offset
  minutes_forward(spans, now, count - 1) + step.clamp(0, 540)
}

spec fn offset_at(spans: [Span], now: ClockTime, i: Int) -> Int {
  spans.get(i)?.offset else now.offset
}

pub spec fn was_seen(date: Int, spans: [Span], now: ClockTime) -> Bool {
  date == now.date() or any span in spans { date == span.first_date() or date == span.last_date() }
}

// Returns the journeys in a timeline, including one since its last span.
pub fn find_journeys(spans: [Span], now: ClockTime) -> List<Journey> {
  claim every i in 1..spans.size {
    if spans[i].offset - spans[i - 1].offset >= 540 {
      result.any(
        journey => journey.jump
          == Passage { left: spans[i - 1].last_date(), arrived: spans[i].first_date() }
      )
    }
  }

  claim if spans.last() is some(latest) and now.offset - latest.offset >= 540 {
    result.any(journey => journey.jump == Passage { left: latest.last_date(), arrived: now.date() })
  }

  // Nothing smaller is a jump, such as summer time or a flight from New York to Paris.
  claim result.is_empty() or has_distant_clocks(spans, now)

  // Each jump takes 9 hours of its own.
  claim result.size * 540 <= minutes_forward(spans, now, spans.size)

  // A journey runs between dates on which the listener was seen, and its jump ends on one.
  claim every journey in result {
    was_seen(journey.whole.left, spans, now) and was_seen(journey.whole.arrived, spans, now)
  }

  claim every journey in result { was_seen(journey.jump.arrived, spans, now) }

  // `departures` are those since the latest jump, and `before_jump` those that led up to it.
  var found = List<Journey>(), departures = List<Departure>(), before_jump = List<Departure>()
  for i, span in spans {
    invariant every from in departures { spans.any(other => other.offset == from.offset) }
    invariant every from in departures { was_seen(from.date, spans, now) }
    invariant every from in before_jump { was_seen(from.date, spans, now) }
    invariant before_jump.is_empty() or not found.is_empty()
    invariant found.size * 540 <= minutes_forward(spans, now, i)
    invariant every from in departures {
      found.size * 540 + min(offset_at(spans, now, i) - from.offset, 540)
        <= minutes_forward(spans, now, i)
    }

    next = if spans.get(i + 1) is some(later) {
      ClockTime { instant: later.start, offset: later.offset }
    } else {
      now
    }

    if next.offset == span.offset { continue }
    departures.retain(from => from.can_stop_over(span))
    before_jump.retain(from => from.can_stop_over(span))
    departures.push(Departure { offset: span.offset, date: span.last_date(), landed: next.instant })
    if departures.last_where(from => is_a_jump(from.offset, next.offset)) is some(origin) {
      jump = Passage { left: origin.date, arrived: next.date() }
      found.push(Journey { jump, whole: jump })
      before_jump = replace(edit departures, [])
    }

    for from in before_jump {
      if is_a_jump(from.offset, next.offset) { found[found.size - 1].widen(from.date, next.date()) }
    }
  }

  found
}

// Whether this span can be a stopover on a journey that began with this departure.
fn Departure.can_stop_over(self, span: Span) -> Bool {
  span.offset != @offset and span.end - @landed <= max_stopover_seconds
}

fn Journey.widen(edit self, left: DayNumber, arrived: DayNumber) {
  @whole = Passage { left: min(@whole.left, left), arrived: max(@whole.arrived, arrived) }
}

fn is_a_jump(from: Offset, to: Offset) -> Bool { to - from >= min_jump_minutes }
