// Says what a date's listening is, second by second, and proves that a timeline adds up to that.
// Nothing here runs.
import time { DayNumber }
import ./clock { Instant }
import ./devices
import ./timeline { Play, Span, has_devices_of, is_on_clock, is_played, is_timeline }
import ./tally

const first_instant = -62_167_132_800

// Returns the date that a clock with this offset shows during this second.
pub spec fn date_shown(second: Int, offset: Int) -> Int { (second + offset * 60).floor_div(86_400) }

// Whether the second was played, and the clock of the play that gets it shows this date.
pub spec fn counts_toward(plays: [Play], second: Int, date: Int) -> Bool {
  any play in plays {
    play.gets(second, plays) and date_shown(second, play.start.offset) == date
  }
}

// Returns how many of the seconds before `now` count toward this date. It counts seconds and not
// plays, so one that's played on two devices can't count twice.
pub spec fn seconds_heard(plays: [Play], now: Int, date: Int) -> Int {
  claim 0 <= result <= max(0, now - first_instant)

  seconds_between(plays, first_instant, now, date)
}

pub spec fn seconds_between(plays: [Play], from: Int, until: Int, date: Int) -> Int {
  range_list(from, until).count(second => counts_toward(plays, second, date))
}

pub proof fn totals_add_up(spans: [Span], plays: [Play], now: Instant) {
  require is_timeline(spans, plays, now)

  claim every date: DayNumber {
    spans.sum(span => tally.seconds_on(span, date)) == seconds_heard(plays, now, date)
  } by {
    first_spans_add_up(spans, plays, now, date, spans.size)
  }
}

// The first spans hold all that was heard before the next one starts.
proof fn first_spans_add_up(spans: [Span], plays: [Play], now: Int, date: Int, count: Int) {
  require is_timeline(spans, plays, now), first_instant <= now <= 253_402_214_399
  require 0 <= count <= spans.size

  spec until = if count < spans.size { spans[count].start } else { now }
  claim spans[..count].sum(span => tally.seconds_on(span, date))
    == seconds_heard(plays, until, date)

  spec from = if count > 0 { spans[count - 1].end } else { first_instant }
  silence_adds_nothing(plays, from, until, date)
  if count > 0 {
    spec span = spans[count - 1]
    first_spans_add_up(spans, plays, now, date, count - 1)
    one_clock_adds_up(plays, span.start, span.end, span.offset, date)
    splits(plays, first_instant, span.start, span.end, date)
  }
}

proof fn silence_adds_nothing(plays: [Play], from: Int, until: Int, date: Int) {
  require every second in from..until { not is_played(plays, second) }

  claim seconds_between(plays, from, until, date) == 0
}

proof fn one_clock_adds_up(plays: [Play], from: Int, until: Int, offset: Int, date: Int) {
  require from <= until, every second in from..until { is_on_clock(plays, second, offset) }

  claim seconds_between(plays, from, until, date) == max(
    0,
    min(until + offset * 60, (date + 1) * 86_400) - max(from + offset * 60, date * 86_400),
  )
  decreases until - from

  if from < until {
    one_clock_adds_up(plays, from, until - 1, offset, date)
    prove is_on_clock(plays, until - 1, offset)
  }
}

proof fn splits(plays: [Play], from: Int, middle: Int, until: Int, date: Int) {
  require from <= middle <= until

  claim seconds_between(plays, from, until, date)
    == seconds_between(plays, from, middle, date) + seconds_between(plays, middle, until, date)
}

// Whether some second is played in both lists, on different clocks.
pub spec fn overlap_across_clocks(known: [Play], late: [Play]) -> Bool {
  any play in known {
    any other in late {
      play.start.offset != other.start.offset
        and max(play.start.instant, other.start.instant)
          < min(play.start.instant + play.seconds, other.start.instant + other.seconds)
    }
  }
}

// Late plays can only take seconds from a date by overlapping a play on another clock.
pub proof fn late_plays_only_add(known: [Play], late: [Play], now: Int, date: Int) {
  require not overlap_across_clocks(known, late)

  claim seconds_heard(known + late, now, date) >= seconds_heard(known, now, date)

  prove every second in first_instant..now {
    if counts_toward(known, second, date) { counts_toward(known + late, second, date) }
  } by {
    still_counts(known, late, second, date)
  }
}

proof fn still_counts(known: [Play], late: [Play], second: Int, date: Int) {
  require not overlap_across_clocks(known, late), counts_toward(known, second, date)

  claim counts_toward(known + late, second, date)

  some_play_gets_it(known + late, second)
}

// No second that's played is lost in a tie.
proof fn some_play_gets_it(plays: [Play], second: Int) {
  require is_played(plays, second)

  claim any play in plays { play.gets(second, plays) }

  spec (rest, last) = (plays[..plays.size - 1], plays[plays.size - 1])
  if is_played(rest, second) { some_play_gets_it(rest, second) }
}

pub proof fn same_plays_same_seconds(plays: [Play], resent: [Play], now: Int, date: Int) {
  require every play in plays { resent.has(play) }, every play in resent { plays.has(play) }

  claim seconds_heard(resent, now, date) == seconds_heard(plays, now, date)

  prove every second in first_instant..now {
    counts_toward(plays, second, date) == counts_toward(resent, second, date)
  }
}

// Whether nothing is still playing at `now`, or begins after it.
pub spec fn all_ended(plays: [Play], now: Int) -> Bool {
  every play in plays { play.start.instant + play.seconds <= now }
}

pub proof fn waiting_adds_nothing(plays: [Play], now: Instant, later: Int, date: Int) {
  require all_ended(plays, now), now <= later

  claim seconds_heard(plays, later, date) == seconds_heard(plays, now, date)

  splits(plays, first_instant, now, later, date)
}

pub proof fn playing_adds_its_seconds(plays: [Play], next: Play) {
  require all_ended(plays, next.start.instant), next.seconds <= next.start.seconds_left()

  spec (now, today) = (next.start.instant, next.start.date())
  claim seconds_heard(plays + [next], now + next.seconds, today)
    == seconds_heard(plays, now, today) + next.seconds

  spec all = plays + [next]
  prove every second in first_instant..now {
    counts_toward(all, second, today) == counts_toward(plays, second, today)
  }

  one_clock_adds_up(all, now, now + next.seconds, next.start.offset, today)
}

// Whether this device played some second before `now` while its clock showed this date.
pub spec fn has_played(plays: [Play], now: Int, date: Int, name: Str) -> Bool {
  any play in plays {
    play.device_name() == name and any second in first_instant..now {
      play.covers(second) and date_shown(second, play.start.offset) == date
    }
  }
}

// Returns how many of the seconds that count toward this date are credited to this device.
pub spec fn seconds_credited(plays: [Play], now: Int, date: Int, name: Str) -> Int {
  range_list(first_instant, now).count(second => goes_to(plays, second, date, name))
}

pub spec fn goes_to(plays: [Play], second: Int, date: Int, name: Str) -> Bool {
  any play in plays {
    play.is_credited(second, plays)
      and play.device_name() == name
      and date_shown(second, play.start.offset) == date
  }
}

pub proof fn shares_add_up(spans: [Span], plays: [Play], now: Instant) {
  require is_timeline(spans, plays, now), has_devices_of(spans, plays)

  claim every date: DayNumber, name: Text {
    share = devices.share(spans, date, name)
    share == seconds_credited(plays, now, date, name)
      and if share > 0 { has_played(plays, now, date, name) }
  } by {
    first_shares_add_up(spans, plays, now, date, name, spans.size)
  }
}

proof fn first_shares_add_up(
  spans: [Span],
  plays: [Play],
  now: Instant,
  date: Int,
  name: Str,
  count: Int,
) {
  require is_timeline(spans, plays, now), has_devices_of(spans, plays), 0 <= count <= spans.size

  spec until = if count < spans.size { spans[count].start } else { now }
  claim devices.share(spans[..count], date, name) == seconds_credited(plays, until, date, name)

  spec from = if count > 0 { spans[count - 1].end } else { first_instant }
  silence_credits_nothing(plays, from, until, date, name)
  if count > 0 {
    first_shares_add_up(spans, plays, now, date, name, count - 1)
    span_is_credited(plays, spans[count - 1], spans[count - 1].end, date, name)
  }
}

proof fn silence_credits_nothing(plays: [Play], from: Instant, until: Int, date: Int, name: Str) {
  require from <= until, every second in from..until { not is_played(plays, second) }

  claim seconds_credited(plays, until, date, name) == seconds_credited(plays, from, date, name)
  decreases until - from

  if from < until { silence_credits_nothing(plays, from, until - 1, date, name) }
}

proof fn span_is_credited(plays: [Play], span: Span, until: Int, date: Int, name: Str) {
  require has_devices_of([span], plays), span.start <= until <= span.end

  spec shift = span.offset * 60
  spec heard =
    max(0, min(until + shift, (date + 1) * 86_400) - max(span.start + shift, date * 86_400))
  claim seconds_credited(plays, until, date, name)
    == seconds_credited(plays, span.start, date, name) + if span.device == name { heard } else { 0 }

  decreases until - span.start

  if span.start < until {
    span_is_credited(plays, span, until - 1, date, name)
    prove goes_to(plays, until - 1, date, name)
      == (span.device == name and date_shown(until - 1, span.offset) == date)
  }
}
