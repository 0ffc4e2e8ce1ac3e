// Lemmas that count seconds: a timeline adds up to each date's total and each device's share, and
// those totals change as they should with more plays or more time.
part of heard

pub proof fn totals_add_up(spans: [Span], plays: [Play], now: Instant) {
  require is_timeline(spans, plays, now)

  claim every date: DayNumber {
    spans.sum(span => tally.seconds_on(span, date)) == seconds_heard(plays, now, date)
  } by {
    total_adds_up(spans, plays, now, date)
  }
}

pub proof fn shares_add_up(spans: [Span], plays: [Play], now: Instant) {
  require is_timeline(spans, plays, now), has_devices_of(spans, plays)

  claim every date: DayNumber, name: Text {
    share = devices.share(spans, date, name)
    share == seconds_credited(plays, now, date, name)
      and if share > 0 { has_played(plays, now, date, name) }
  } by {
    share_adds_up(spans, plays, now, date, name)
  }
}

proof fn total_adds_up(spans: [Span], plays: [Play], now: Instant, date: Int) {
  require is_timeline(spans, plays, now)

  claim spans.sum(span => tally.seconds_on(span, date)) == seconds_heard(plays, now, date)

  prove every span in spans {
    tally.seconds_on(span, date) == seconds_between(plays, span.start, span.end, date)
  } by {
    one_clock_adds_up(plays, span.start, span.end, span.offset, date)
  }

  first_spans_add_up(
    spans,
    plays,
    now,
    second => counts_toward(plays, second, date),
    span => tally.seconds_on(span, date),
    spans.size,
  )
}

proof fn share_adds_up(spans: [Span], plays: [Play], now: Instant, date: Int, name: Str) {
  require is_timeline(spans, plays, now), has_devices_of(spans, plays)

  claim devices.share(spans, date, name) == seconds_credited(plays, now, date, name)

  prove every span in spans {
    range_list(span.start, span.end).count(second => goes_to(plays, second, date, name))
      == if span.device == name { tally.seconds_on(span, date) } else { 0 }
  } by {
    span_is_credited(plays, span, date, name)
  }

  first_spans_add_up(
    spans,
    plays,
    now,
    second => goes_to(plays, second, date, name),
    span => if span.device == name { tally.seconds_on(span, date) } else { 0 },
    spans.size,
  )
}

// The first spans hold all that was played before the next one starts. So any kind of played second
// can be counted a span at a time.
proof fn first_spans_add_up(
  spans: [Span],
  plays: [Play],
  now: Instant,
  is_counted: fn(Int) -> Bool,
  counted_in: fn(Span) -> Int,
  count: Int,
) {
  require is_timeline(spans, plays, now), 0 <= count <= spans.size
  require every second in first_instant..now { is_played(plays, second) or not is_counted(second) }
  require every span in spans {
    counted_in(span) == range_list(span.start, span.end).count(is_counted)
  }

  spec until = if count < spans.size { spans[count].start } else { now }
  claim spans[..count].sum(counted_in) == range_list(first_instant, until).count(is_counted)

  spec from = if count > 0 { spans[count - 1].end } else { first_instant }
  prove every second in from..until { not is_played(plays, second) }
  prove range_list(from, until).count(is_counted) == 0
  splits(is_counted, first_instant, from, until)
  if count > 0 {
    first_spans_add_up(spans, plays, now, is_counted, counted_in, count - 1)
    splits(is_counted, first_instant, spans[count - 1].start, from)
  }
}

proof fn one_clock_adds_up(plays: [Play], from: Int, until: Int, offset: Int, date: Int) {
  require from <= until, every second in from..until { is_on_clock(plays, second, offset) }

  claim seconds_between(plays, from, until, date) == max(
    0,
    min(until + offset * 60, (date + 1) * 86_400) - max(from + offset * 60, date * 86_400),
  )
  decreases until - from

  if from < until {
    one_clock_adds_up(plays, from, until - 1, offset, date)
    prove is_on_clock(plays, until - 1, offset)
  }
}

proof fn span_is_credited(plays: [Play], span: Span, date: Int, name: Str) {
  require has_devices_of([span], plays)

  claim range_list(span.start, span.end).count(second => goes_to(plays, second, date, name))
    == if span.device == name { tally.seconds_on(span, date) } else { 0 }

  one_clock_adds_up(plays, span.start, span.end, span.offset, date)
  prove every second in span.start..span.end {
    goes_to(plays, second, date, name)
      == (span.device == name and counts_toward(plays, second, date))
  }
}

proof fn splits(is_counted: fn(Int) -> Bool, from: Int, middle: Int, until: Int) {
  require from <= middle <= until

  claim range_list(from, until).count(is_counted)
    == range_list(from, middle).count(is_counted) + range_list(middle, until).count(is_counted)
}

// Late plays can only take seconds from a date by overlapping a play on another clock.
pub proof fn late_plays_only_add(known: [Play], late: [Play], now: Int, date: Int) {
  require not overlap_across_clocks(known, late)

  claim seconds_heard(known + late, now, date) >= seconds_heard(known, now, date)

  prove every second in first_instant..now {
    if counts_toward(known, second, date) { counts_toward(known + late, second, date) }
  } by {
    still_counts(known, late, second, date)
  }
}

proof fn still_counts(known: [Play], late: [Play], second: Int, date: Int) {
  require not overlap_across_clocks(known, late), counts_toward(known, second, date)

  claim counts_toward(known + late, second, date)

  some_play_gets_it(known + late, second)
}

// No second that's played is lost in a tie.
proof fn some_play_gets_it(plays: [Play], second: Int) {
  require is_played(plays, second)

  claim any play in plays { play.gets(second, plays) }

  spec (rest, last) = (plays[..plays.size - 1], plays[plays.size - 1])
  if is_played(rest, second) { some_play_gets_it(rest, second) }
}

pub proof fn same_plays_same_seconds(plays: [Play], resent: [Play], now: Int, date: Int) {
  require every play in plays { resent.has(play) }, every play in resent { plays.has(play) }

  claim seconds_heard(resent, now, date) == seconds_heard(plays, now, date)

  prove every second in first_instant..now {
    counts_toward(plays, second, date) == counts_toward(resent, second, date)
  }
}

pub proof fn waiting_adds_nothing(plays: [Play], now: Instant, later: Int, date: Int) {
  require all_ended(plays, now), now <= later

  claim seconds_heard(plays, later, date) == seconds_heard(plays, now, date)

  splits(second => counts_toward(plays, second, date), first_instant, now, later)
}

pub proof fn playing_adds_its_seconds(plays: [Play], next: Play) {
  require all_ended(plays, next.start.instant), next.seconds <= next.start.seconds_left()

  spec (now, today) = (next.start.instant, next.start.date())
  claim seconds_heard(plays + [next], now + next.seconds, today)
    == seconds_heard(plays, now, today) + next.seconds

  spec all = plays + [next]
  prove every second in first_instant..now {
    counts_toward(all, second, today) == counts_toward(plays, second, today)
  }

  one_clock_adds_up(all, now, now + next.seconds, next.start.offset, today)
}
