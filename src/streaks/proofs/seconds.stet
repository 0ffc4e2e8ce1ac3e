// Lemmas that count seconds: a timeline adds up to each date's total and each device's share, and
// those totals change as they should with more plays or more time.
part of heard

pub proof fn totals_add_up(spans: [Span], plays: [Play], now: Instant) {
  require is_timeline(spans, plays, now)

  claim every date: DayNumber {
    spans.sum(span => tally.seconds_on(span, date)) == seconds_heard(plays, now, date)
  } by {
    first_spans_add_up(spans, plays, now, date, spans.size)
  }
}

// The first spans hold all that was heard before the next one starts.
proof fn first_spans_add_up(spans: [Span], plays: [Play], now: Instant, date: Int, count: Int) {
  require is_timeline(spans, plays, now), 0 <= count <= spans.size

  spec until = if count < spans.size { spans[count].start } else { now }
  claim spans[..count].sum(span => tally.seconds_on(span, date))
    == seconds_heard(plays, until, date)

  spec from = if count > 0 { spans[count - 1].end } else { first_instant }
  silence_adds_nothing(plays, from, until, date)
  if count > 0 {
    spec span = spans[count - 1]
    first_spans_add_up(spans, plays, now, date, count - 1)
    one_clock_adds_up(plays, span.start, span.end, span.offset, date)
    splits(plays, first_instant, span.start, span.end, date)
  }
}

proof fn silence_adds_nothing(plays: [Play], from: Int, until: Int, date: Int) {
  require every second in from..until { not is_played(plays, second) }

  claim seconds_between(plays, from, until, date) == 0
}

proof fn one_clock_adds_up(plays: [Play], from: Int, until: Int, offset: Int, date: Int) {
  require from <= until, every second in from..until { is_on_clock(plays, second, offset) }

  claim seconds_between(plays, from, until, date) == max(
    0,
    min(until + offset * 60, (date + 1) * 86_400) - max(from + offset * 60, date * 86_400),
  )
  decreases until - from

  if from < until {
    one_clock_adds_up(plays, from, until - 1, offset, date)
    prove is_on_clock(plays, until - 1, offset)
  }
}

proof fn splits(plays: [Play], from: Int, middle: Int, until: Int, date: Int) {
  require from <= middle <= until

  claim seconds_between(plays, from, until, date)
    == seconds_between(plays, from, middle, date) + seconds_between(plays, middle, until, date)
}

// Late plays can only take seconds from a date by overlapping a play on another clock.
pub proof fn late_plays_only_add(known: [Play], late: [Play], now: Int, date: Int) {
  require not overlap_across_clocks(known, late)

  claim seconds_heard(known + late, now, date) >= seconds_heard(known, now, date)

  prove every second in first_instant..now {
    if counts_toward(known, second, date) { counts_toward(known + late, second, date) }
  } by {
    still_counts(known, late, second, date)
  }
}

proof fn still_counts(known: [Play], late: [Play], second: Int, date: Int) {
  require not overlap_across_clocks(known, late), counts_toward(known, second, date)

  claim counts_toward(known + late, second, date)

  some_play_gets_it(known + late, second)
}

// No second that's played is lost in a tie.
proof fn some_play_gets_it(plays: [Play], second: Int) {
  require is_played(plays, second)

  claim any play in plays { play.gets(second, plays) }

  spec (rest, last) = (plays[..plays.size - 1], plays[plays.size - 1])
  if is_played(rest, second) { some_play_gets_it(rest, second) }
}

pub proof fn same_plays_same_seconds(plays: [Play], resent: [Play], now: Int, date: Int) {
  require every play in plays { resent.has(play) }, every play in resent { plays.has(play) }

  claim seconds_heard(resent, now, date) == seconds_heard(plays, now, date)

  prove every second in first_instant..now {
    counts_toward(plays, second, date) == counts_toward(resent, second, date)
  }
}

pub proof fn waiting_adds_nothing(plays: [Play], now: Instant, later: Int, date: Int) {
  require all_ended(plays, now), now <= later

  claim seconds_heard(plays, later, date) == seconds_heard(plays, now, date)

  splits(plays, first_instant, now, later, date)
}

pub proof fn playing_adds_its_seconds(plays: [Play], next: Play) {
  require all_ended(plays, next.start.instant), next.seconds <= next.start.seconds_left()

  spec (now, today) = (next.start.instant, next.start.date())
  claim seconds_heard(plays + [next], now + next.seconds, today)
    == seconds_heard(plays, now, today) + next.seconds

  spec all = plays + [next]
  prove every second in first_instant..now {
    counts_toward(all, second, today) == counts_toward(plays, second, today)
  }

  one_clock_adds_up(all, now, now + next.seconds, next.start.offset, today)
}

pub proof fn shares_add_up(spans: [Span], plays: [Play], now: Instant) {
  require is_timeline(spans, plays, now), has_devices_of(spans, plays)

  claim every date: DayNumber, name: Text {
    share = devices.share(spans, date, name)
    share == seconds_credited(plays, now, date, name)
      and if share > 0 { has_played(plays, now, date, name) }
  } by {
    first_shares_add_up(spans, plays, now, date, name, spans.size)
  }
}

proof fn first_shares_add_up(
  spans: [Span],
  plays: [Play],
  now: Instant,
  date: Int,
  name: Str,
  count: Int,
) {
  require is_timeline(spans, plays, now), has_devices_of(spans, plays), 0 <= count <= spans.size

  spec until = if count < spans.size { spans[count].start } else { now }
  claim devices.share(spans[..count], date, name) == seconds_credited(plays, until, date, name)

  spec from = if count > 0 { spans[count - 1].end } else { first_instant }
  silence_credits_nothing(plays, from, until, date, name)
  if count > 0 {
    first_shares_add_up(spans, plays, now, date, name, count - 1)
    span_is_credited(plays, spans[count - 1], spans[count - 1].end, date, name)
  }
}

proof fn silence_credits_nothing(plays: [Play], from: Instant, until: Int, date: Int, name: Str) {
  require from <= until, every second in from..until { not is_played(plays, second) }

  claim seconds_credited(plays, until, date, name) == seconds_credited(plays, from, date, name)
  decreases until - from

  if from < until { silence_credits_nothing(plays, from, until - 1, date, name) }
}

proof fn span_is_credited(plays: [Play], span: Span, until: Int, date: Int, name: Str) {
  require has_devices_of([span], plays), span.start <= until <= span.end

  spec shift = span.offset * 60
  spec heard =
    max(0, min(until + shift, (date + 1) * 86_400) - max(span.start + shift, date * 86_400))
  claim seconds_credited(plays, until, date, name)
    == seconds_credited(plays, span.start, date, name) + if span.device == name { heard } else { 0 }

  decreases until - span.start

  if span.start < until {
    span_is_credited(plays, span, until - 1, date, name)
    prove goes_to(plays, until - 1, date, name)
      == (span.device == name and date_shown(until - 1, span.offset) == date)
  }
}
