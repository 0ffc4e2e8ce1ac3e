// Finds a listener's jumps, and the journey around each. skips.stet picks the dates they excuse.
//
// A clock that jumps forward by 9 hours or more takes a date out of the calendar. Plays only show
// that it jumped somewhere between two of them, so the listener gets the benefit of the doubt.
import time { DayNumber, Offset }
import ./clock { ClockTime, Instant }
import ./timeline { Span, is_in_order }

// This covers London to Sydney all year. Any lower, and a listener in Los Angeles with one device
// on UTC would look like a traveler all winter.
const min_jump_minutes = 9 * 60

// The legs of a journey add up to one jump if the plays at its stopovers fit within this time.
// Otherwise a song played between two flights would split the jump, and take its date away.
const max_stopover_seconds = 24 * 60 * 60

// The last date seen on an old clock, and the first one seen on a new clock.
pub data Passage { left: DayNumber, arrived: DayNumber } where left <= arrived

// A leg is one change of clock, and `jump` is the fewest legs that add up to 9 hours. `whole` takes
// in the legs around them too, since the date may have been lost on any of those.
pub data Journey { jump: Passage, whole: Passage }
  where whole.left <= jump.left and jump.arrived <= whole.arrived

// A clock that the listener has lately left, their last date on it, and when they were next seen.
data Departure { offset: Offset, date: DayNumber, landed: Instant }

// A jump whose last leg runs from the span at `at` to `landing`, and the departures that led up to
// that leg.
data Jump { dates: Passage, at: Size, landing: ClockTime, departures: List<Departure> }

// Returns the journeys in a timeline, including one since its last span.
pub fn find_journeys(spans: [Span], now: ClockTime) -> List<Journey> {
  proved require is_in_order(spans, now.instant)

  claim terminates
  claim every i in 1..spans.size {
    if spans[i].offset - spans[i - 1].offset >= 540 {
      result.any(
        journey => journey.jump
          == Passage { left: spans[i - 1].last_date(), arrived: spans[i].first_date() }
      )
    }
  }

  claim if spans.last() is some(latest) and now.offset - latest.offset >= 540 {
    result.any(journey => journey.jump == Passage { left: latest.last_date(), arrived: now.date() })
  }

  // Nothing smaller is a jump, such as summer time or a flight from New York to Paris.
  claim result.is_empty() or has_distant_clocks(spans, now)

  // Each jump takes 9 hours of its own.
  claim result.size * 540 <= minutes_forward(spans, now, spans.size)

  // A journey and its jump each run between dates on which the listener was seen.
  claim every journey in result {
    journey.jump.was_seen(spans, now) and journey.whole.was_seen(spans, now)
  }

  var found = List<Journey>(), upcoming = first_jump(spans, now, 0)
  while upcoming.take() is some(jump) {
    decreases spans.size - (upcoming?.at else spans.size)
    invariant every i in 0..(upcoming?.at else spans.size) {
      if step_after(spans, now, i) >= 540 {
        any journey in found { journey.jump.is_leg(spans, now, i) }
      }
    }

    invariant if upcoming is some(next) {
      next.is_in(spans, now) and (found.size + 1) * 540 <= minutes_forward(spans, now, next.at + 1)
    } else {
      found.size * 540 <= minutes_forward(spans, now, spans.size)
    }

    invariant (found.is_empty() and upcoming is none) or has_distant_clocks(spans, now)

    upcoming = first_jump(spans, now, jump.at + 1)
    found.push(journey_around(jump, spans, now, until: upcoming?.at else spans.size))
  }

  found
}

// Adds up the legs from the span at `first` on, until some of them make a jump.
fn first_jump(spans: [Span], now: ClockTime, first: Size) -> Jump? {
  proved require is_in_order(spans, now.instant), first <= spans.size

  claim if result is some(jump) {
    first <= jump.at and jump.is_in(spans, now) and has_distant_clocks(spans, now)
  }

  // No leg of 9 hours is passed over.
  claim every i in first..(result?.at else spans.size) { step_after(spans, now, i) < 540 }

  claim if result is some(jump) {
    minutes_forward(spans, now, first) + 540 <= minutes_forward(spans, now, jump.at + 1)
  } else {
    minutes_forward(spans, now, first) <= minutes_forward(spans, now, spans.size)
  }

  var departures = List<Departure>()
  for at in first..spans.size {
    spec forward = minutes_forward(spans, now, at) - minutes_forward(spans, now, first)

    invariant forward >= 0
    invariant every from in departures {
      from.date * 86_400 <= (spans.get(at)?.start else now.instant) + from.offset * 60
    }

    invariant every from in departures {
      min(offset_at(spans, now, at) - from.offset, 540) <= forward
    }

    invariant every from in departures { spans.any(other => other.offset == from.offset) }
    invariant every from in departures { was_seen(from.date, spans, now) }

    (span, next) = (spans[at], seen_after(spans, now, at))
    if next.offset == span.offset { continue }
    departures.retain(from => from.can_stop_over(span))
    departures.push(Departure { offset: span.offset, date: span.last_date(), landed: next.instant })
    if departures.last_where(from => is_a_jump(from.offset, next.offset)) is some(origin) {
      dates = Passage { left: origin.date, arrived: next.date() }
      return Jump { dates, at, landing: next, departures }
    }
  }

  none
}

// Takes in every other way of making 9 hours through the jump's last leg, by leaving earlier or by
// arriving later. The next jump's last leg follows the span at `until`.
fn journey_around(take jump: Jump, spans: [Span], now: ClockTime, until: Int) -> Journey {
  proved require jump.at < until <= spans.size, jump.is_in(spans, now)

  claim result.jump == (old jump).dates and result.whole.was_seen(spans, now)

  var whole = jump.dates
  whole.widen(jump.departures, jump.landing)
  for at in jump.at + 1..until {
    invariant every from in jump.departures { was_seen(from.date, spans, now) }

    (span, next) = (spans[at], seen_after(spans, now, at))
    if span.end - jump.landing.instant > max_stopover_seconds { break }
    if next.offset == span.offset { continue }
    jump.departures.retain(from => from.can_stop_over(span))
    whole.widen(jump.departures, next)
  }

  Journey { jump: jump.dates, whole }
}

// Returns when the listener was next seen after the span at `at`, and on what clock.
fn seen_after(spans: [Span], now: ClockTime, at: Size) -> ClockTime {
  later = spans.get(at + 1) else return now
  ClockTime { instant: later.start, offset: later.offset }
}

// Takes in the dates from each departure to this landing, if their clocks are a jump apart.
fn Passage.widen(edit self, departures: [Departure], landing: ClockTime) {
  claim @left <= old @left and (@left == old @left or departures.any(from => from.date == @left))
  claim @arrived == old @arrived or @arrived == max(old @arrived, landing.date())

  for from in departures {
    if is_a_jump(from.offset, landing.offset) {
      self = Passage { left: min(@left, from.date), arrived: max(@arrived, landing.date()) }
    }
  }
}

// Whether this span can be a stopover on a journey that began with this departure.
fn Departure.can_stop_over(self, span: Span) -> Bool {
  span.offset != @offset and span.end - @landed <= max_stopover_seconds
}

fn is_a_jump(from: Offset, to: Offset) -> Bool { to - from >= min_jump_minutes }

pub spec fn Passage.includes(self, date: Int) -> Bool { @left <= date <= @arrived }

// Whether some span's clock is 9 hours or more behind another's, or behind the listener's now.
pub spec fn has_distant_clocks(spans: [Span], now: ClockTime) -> Bool {
  any span in spans {
    now.offset - span.offset >= 540 or any other in spans { other.offset - span.offset >= 540 }
  }
}

// Returns the minutes by which the clock went forward after each of the first `count` spans, in
// all. No change counts for more than 9 hours, so that a large jump is still just one.
pub spec fn minutes_forward(spans: [Span], now: ClockTime, count: Int) -> Int {
  if not (0 < count <= spans.size) { return 0 }
  step = offset_at(spans, now, count) - spans[count - 1].offset
  minutes_forward(spans, now, count - 1) + step.clamp(0, 540)
}

spec fn step_after(spans: [Span], now: ClockTime, i: Int) -> Int {
  offset_at(spans, now, i + 1) - offset_at(spans, now, i)
}

spec fn offset_at(spans: [Span], now: ClockTime, i: Int) -> Int {
  spans.get(i)?.offset else now.offset
}

pub spec fn was_seen(date: Int, spans: [Span], now: ClockTime) -> Bool {
  date == now.date() or any span in spans { date == span.first_date() or date == span.last_date() }
}

pub spec fn Passage.was_seen(self, spans: [Span], now: ClockTime) -> Bool {
  was_seen(@left, spans, now) and was_seen(@arrived, spans, now)
}

// Whether the jump comes from this timeline, and has no other leg if its last one is enough.
spec fn Jump.is_in(self, spans: [Span], now: ClockTime) -> Bool {
  @at < spans.size
    and @dates.was_seen(spans, now)
    and was_seen(@landing.date(), spans, now)
    and (every from in @departures { was_seen(from.date, spans, now) })
    and if step_after(spans, now, @at) >= 540 { @dates.is_leg(spans, now, @at) }
}

// Whether this runs from the span at `i` to when the listener was next seen.
spec fn Passage.is_leg(self, spans: [Span], now: ClockTime, i: Int) -> Bool {
  @left == spans.get(i)?.last_date()
    and @arrived == (spans.get(i + 1)?.first_date() else now.date())
}
