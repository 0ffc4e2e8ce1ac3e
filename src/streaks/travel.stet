// Finds the dates that a listener skipped by traveling.
//
// A clock that jumps forward by 9 hours or more takes a date out of the calendar. Plays only show
// that it jumped somewhere between two of them, so the listener gets the benefit of the doubt.
import time { DayNumber, Offset }
import ./clock { ClockTime, Instant }
import ./timeline { Span }

// This covers London to Sydney all year. Any lower, and a listener in Los Angeles with one device
// on UTC would look like a traveler all winter.
const min_jump_minutes = 9 * 60

// The legs of a journey add up to one jump if the plays at its stopovers fit within this time.
// Otherwise a song played between two flights would split the jump, and take its date away.
const max_stopover_seconds = 24 * 60 * 60

// The last date seen on an old clock, and the first one seen on a new clock.
pub data Passage { left: DayNumber, arrived: DayNumber }

// `jump` is the fewest legs that add up to 9 hours. `journey` takes in the legs around them too,
// since the date may have been lost on any of those.
pub data Crossing { jump: Passage, journey: Passage }
  where journey.left <= jump.left and jump.arrived <= journey.arrived

// A clock that the listener has lately left, their last date on it, and when they were next seen.
data Departure { offset: Offset, date: DayNumber, landed: Instant }

// Whether some span's clock is 9 hours or more behind another's, or behind the listener's now.
pub spec fn has_distant_clocks(spans: [Span], now: ClockTime) -> Bool {
  any span in spans {
    now.offset - span.offset >= 540 or any other in spans { other.offset - span.offset >= 540 }
  }
}

// Returns the minutes by which the clock went forward after each of the first `count` spans, in
// all. No change counts for more than 9 hours, so that a large jump is still just one.
pub spec fn minutes_forward(spans: [Span], now: ClockTime, count: Int) -> Int {
  if not (0 < count <= spans.size) { return 0 }
  step = offset_at(spans, now, count) - spans[count - 1].offset
  minutes_forward(spans, now, count - 1) + step.clamp(0, 540)
}

spec fn offset_at(spans: [Span], now: ClockTime, i: Int) -> Int {
  spans.get(i)?.offset else now.offset
}

pub spec fn was_seen(date: Int, spans: [Span], now: ClockTime) -> Bool {
  date == now.date() or any span in spans { date == span.first_date() or date == span.last_date() }
}

// Returns the crossings in a timeline, including one since its last span.
pub fn crossings(spans: [Span], now: ClockTime) -> List<Crossing> {
  claim every i in 1..spans.size {
    if spans[i].offset - spans[i - 1].offset >= 540 {
      result.any(
        trip => trip.jump
          == Passage { left: spans[i - 1].last_date(), arrived: spans[i].first_date() }
      )
    }
  }

  claim if spans.last() is some(latest) and now.offset - latest.offset >= 540 {
    result.any(trip => trip.jump == Passage { left: latest.last_date(), arrived: now.date() })
  }

  // Nothing smaller is a crossing, such as summer time or a flight from New York to Paris.
  claim result.is_empty() or has_distant_clocks(spans, now)

  // Each crossing takes 9 hours of its own.
  claim result.size * 540 <= minutes_forward(spans, now, spans.size)

  // A journey runs between dates on which the listener was seen, and its jump ends on one.
  claim every trip in result {
    was_seen(trip.journey.left, spans, now) and was_seen(trip.journey.arrived, spans, now)
  }

  claim every trip in result { was_seen(trip.jump.arrived, spans, now) }

  // `departures` are those since the latest jump, and `before_jump` those that led up to it.
  var found = List<Crossing>(), departures = List<Departure>(), before_jump = List<Departure>()
  for i, span in spans {
    invariant every from in departures { spans.any(other => other.offset == from.offset) }
    invariant every from in departures { was_seen(from.date, spans, now) }
    invariant every from in before_jump { was_seen(from.date, spans, now) }
    invariant before_jump.is_empty() or not found.is_empty()
    invariant found.size * 540 <= minutes_forward(spans, now, i)
    invariant every from in departures {
      found.size * 540 + min(offset_at(spans, now, i) - from.offset, 540)
        <= minutes_forward(spans, now, i)
    }

    next = if spans.get(i + 1) is some(later) {
      ClockTime { instant: later.start, offset: later.offset }
    } else {
      now
    }

    if next.offset == span.offset { continue }
    departures.retain(from => from.can_stop_over(span))
    before_jump.retain(from => from.can_stop_over(span))
    departures.push(Departure { offset: span.offset, date: span.last_date(), landed: next.instant })
    if departures.last_where(from => skips_a_date(from.offset, next.offset)) is some(origin) {
      jump = Passage { left: origin.date, arrived: next.date() }
      found.push(Crossing { jump, journey: jump })
      before_jump = replace(edit departures, [])
    }

    for from in before_jump {
      if skips_a_date(from.offset, next.offset) {
        found[found.size - 1].widen_journey(from.date, next.date())
      }
    }
  }

  found
}

// Whether this span can be a stopover on a journey that began with this departure.
fn Departure.can_stop_over(self, span: Span) -> Bool {
  span.offset != @offset and span.end - @landed <= max_stopover_seconds
}

fn Crossing.widen_journey(edit self, left: DayNumber, arrived: DayNumber) {
  @journey = Passage { left: min(@journey.left, left), arrived: max(@journey.arrived, arrived) }
}

fn skips_a_date(from: Offset, to: Offset) -> Bool { to - from >= min_jump_minutes }

// Returns the dates that the crossings excuse: one each, if it has any that wasn't earned.
pub fn skipped_dates(trips: [Crossing], earned: Set<DayNumber>, today: Int) -> Set<DayNumber> {
  // A date that went by between leaving and arriving is excused once it's over, or the first such
  // if there are more.
  claim every trip in trips {
    every date in trip.jump.left + 1..trip.jump.arrived {
      if date < today and all_earned(earned, trip.jump.left + 1, date) {
        earned.has(date) or result.has(date)
      }
    }
  }

  // Traveling excuses nothing else.
  claim result.size <= trips.size
  claim every date in result {
    any trip in trips { trip.may_excuse(date, earned, result, today) }
  }

  var skipped = Set<DayNumber>()
  for trip in trips {
    if trip.date_to_skip(earned, skipped, today) is some(date) { skipped.add(date) }
  }

  skipped
}

// Whether the date is on this journey, and excusing it passes over none that has a better right.
pub spec fn Crossing.may_excuse(
  self,
  date: Int,
  earned: Set<DayNumber>,
  skipped: Set<DayNumber>,
  today: Int,
) -> Bool {
  (@jump.includes(date) or (@journey.includes(date) and @jump.is_settled(earned, skipped, today)))
    and (date < today or @journey.is_settled(earned, skipped, today))
}

// Whether each of its dates that's over is earned or skipped.
pub spec fn Passage.is_settled(
  self,
  earned: Set<DayNumber>,
  skipped: Set<DayNumber>,
  today: Int,
) -> Bool {
  every date: DayNumber {
    if @includes(date) and date < today { earned.has(date) or skipped.has(date) }
  }
}

pub spec fn Passage.includes(self, date: Int) -> Bool {
  date == @left or date == @arrived or @left < date < @arrived
}

pub spec fn all_earned(earned: Set<DayNumber>, from: Int, until: Int) -> Bool {
  every date: DayNumber {
    if from <= date < until { earned.has(date) }
  }
}

// A date that isn't over can still be earned, so it comes after all those that are.
fn Crossing.date_to_skip(
  self,
  earned: Set<DayNumber>,
  skipped: Set<DayNumber>,
  today: Int,
) -> DayNumber? {
  claim if result is some(date) { @may_excuse(date, earned, skipped, today) }
  claim every date in @jump.left + 1..min(@jump.arrived, today) {
    if all_earned(earned, @jump.left + 1, date) and needs_excuse(date, earned, skipped) {
      result == date
    }
  }

  @first_date_where(date => date < today and needs_excuse(date, earned, skipped))
    else @first_date_where(date => needs_excuse(date, earned, skipped))
}

// Searches the journey's dates, in the order in which the jump would excuse them.
fn Crossing.first_date_where(self, is_wanted: fn(DayNumber) -> Bool) -> DayNumber? {
  for date in @jump.left + 1..@jump.arrived {
    if is_wanted(date) { return date }
  }

  // The dates at either end are the jump's own too. Otherwise a song played on the plane would show
  // that its date was lived, and cost the listener a streak that silence would have kept.
  if is_wanted(@jump.left) { return @jump.left }
  if is_wanted(@jump.arrived) { return @jump.arrived }

  // The rest of the journey is searched outward from the jump. So if midnight moves this skip into
  // the jump, it passes over no date that fell short, which the outlook relies on.
  for date in reverse @journey.left + 1..@jump.arrived {
    if is_wanted(date) { return date }
  }

  for date in @journey.left + 1..@journey.arrived {
    if is_wanted(date) { return date }
  }

  [@journey.left, @journey.arrived].first_where(is_wanted)
}

pub fn needs_excuse(date: DayNumber, earned: Set<DayNumber>, skipped: Set<DayNumber>) -> Bool {
  not earned.has(date) and not skipped.has(date)
}
