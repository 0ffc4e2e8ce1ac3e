// Merges overlapping plays into one timeline.
import time { DayNumber, Offset }
import ./clock { ClockTime, Instant }

pub type Seconds = Int where it >= 0

// Some unbroken listening on one device.
pub data Play { start: ClockTime, seconds: Seconds, device: Text? = none }

// Returns the name that this play is listed under.
pub fn Play.device_name(self) -> Str {
  claim if @device is none or @device == "" { result == "unknown" } else { @device == result }

  if @device is some(name) and not name.is_empty() { name } else { "unknown" }
}

// The seconds from `start` up to but not including `end`, all heard on one clock and one device.
pub data Span { start: Instant, end: Instant, offset: Offset, device: Str } where start < end

pub fn Span.first_date(self) -> DayNumber {
  claim result * 86_400 <= @start + @offset * 60 < (result + 1) * 86_400

  clock.date_at(@start, @offset)
}

pub fn Span.last_date(self) -> DayNumber {
  claim result * 86_400 < @end + @offset * 60 <= (result + 1) * 86_400

  clock.date_at(@end - 1, @offset)
}

// Returns how much of the span is on this date, by its own clock.
pub fn Span.seconds_during(self, date: DayNumber) -> Int {
  midnight = clock.midnight_after(date, @offset)
  max(0, min(@end, midnight) - max(@start, midnight - clock.seconds_per_day))
}

pub spec fn Play.covers(self, second: Int) -> Bool {
  @start.instant <= second < @start.instant + @seconds
}

pub spec fn is_played(plays: [Play], second: Int) -> Bool {
  any play in plays { play.covers(second) }
}

// Whether this play gets the second: no other that covers it began earlier, or at once further
// west.
pub spec fn Play.gets(self, second: Int, plays: [Play]) -> Bool {
  @covers(second) and every other in plays {
    if other.covers(second) {
      @start.instant < other.start.instant
        or (@start.instant == other.start.instant and @start.offset <= other.start.offset)
    }
  }
}

// Whether the second was played, and belongs to a clock with this offset.
pub spec fn is_on_clock(plays: [Play], second: Int, offset: Int) -> Bool {
  any play in plays { play.start.offset == offset and play.gets(second, plays) }
}

// Whether each span ends before the next begins, and the last by `now`.
pub spec fn is_in_order(spans: [Span], now: Int) -> Bool {
  every i in 0..spans.size { spans[i].end <= (spans.get(i + 1)?.start else now) }
}

// Whether the spans are in order, and hold just the seconds played before `now`, each on its clock.
pub spec fn is_timeline(spans: [Span], plays: [Play], now: Int) -> Bool {
  (every i in 1..spans.size { spans[i - 1].end <= spans[i].start })
    and (every span in spans {
      span.end <= now
        and every second in span.start..span.end { is_on_clock(plays, second, span.offset) }
    })
    and every second: Instant {
      if second < now and is_played(plays, second) {
        any span in spans { span.start <= second < span.end }
      }
    }
}

// Whether the second is listed under this play's device. Of plays that tie for it, that's the one
// whose name is first.
pub spec fn Play.is_credited(self, second: Int, plays: [Play]) -> Bool {
  @gets(second, plays) and every other in plays {
    if other.covers(second) and other.start == @start { @device_name() <= other.device_name() }
  }
}

// Whether each span has the clock and the device of a play that's credited with all its seconds.
pub spec fn has_devices_of(spans: [Span], plays: [Play]) -> Bool {
  every span in spans {
    any play in plays {
      play.start.offset == span.offset
        and play.device_name() == span.device
        and every second in span.start..span.end { play.is_credited(second, plays) }
    }
  }
}

// Returns how many of the spans count this second.
pub spec fn times_counted(spans: [Span], second: Int) -> Int {
  spans.count(span => span.start <= second < span.end)
}

// Returns what was heard before `now`, in order. Seconds that several plays share go to the one
// that began first.
pub fn merge(plays: [Play], now: Instant) -> List<Span> {
  claim every second: Instant {
    times_counted(result, second) == if second < now and is_played(plays, second) { 1 } else { 0 }
  }

  claim every i in 1..result.size { result[i - 1].end <= result[i].start }
  claim is_timeline(result, plays, now)
  claim has_devices_of(result, plays)

  // The plays are borrowed, so that no device's name is copied.
  var in_order = List<read Play>()
  for play in plays { in_order.push(play) }

  // Ties are broken so that the order of arrival never decides a second's date or its device.
  in_order.sort_by(play => (play.start.instant, play.start.offset, play.device_name()))
  var spans = List<Span>()
  for at, play in in_order {
    invariant every second: Instant {
      times_counted(spans, second)
        == if second < now and is_played(in_order[..at], second) { 1 } else { 0 }
    }

    invariant every span in spans { span.end <= spans[spans.size - 1].end }
    invariant has_devices_of(spans, plays)

    invariant every span in spans {
      span.end <= now
        and every second in span.start..span.end { is_on_clock(plays, second, span.offset) }
    }

    // From where the next play begins to the end of the last span, every second is counted already.
    invariant if spans.last() is some(latest) and at < in_order.size {
      every second: Instant {
        if in_order[at].start.instant <= second < latest.end { times_counted(spans, second) == 1 }
      }
    }

    began = play.start.instant
    if began >= now { continue }
    start = if spans.last() is some(latest) { max(began, latest.end) } else { began }
    end = began + min(play.seconds, now - began)

    // No play that sorts earlier covers what's left of this one, so it gets those seconds.
    prove every second in start..end { play.gets(second, plays) }
    prove every second in start..end { play.is_credited(second, plays) }
    if start < end {
      spans.push(Span { start, end, offset: play.start.offset, device: play.device_name() })
    }
  }

  spans
}
