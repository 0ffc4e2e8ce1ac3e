// Lemmas that carry what's known of travel over from the merged spans to the plays.
part of streaks

// Whether `left` is the last second of a span, and `arrived` is when the listener was next seen.
spec fn is_between_spans(
  spans: [Span],
  left: ClockTime,
  arrived: ClockTime,
  now: ClockTime,
) -> Bool {
  any i in 0..spans.size {
    spans[i].end == left.instant + 1
      and spans[i].offset == left.offset
      and if i + 1 < spans.size {
        spans[i + 1].start == arrived.instant and spans[i + 1].offset == arrived.offset
      } else {
        arrived == now
      }
  }
}

proof fn jumps_are_between_spans(spans: [Span], plays: [Play], now: ClockTime) {
  require timeline.is_timeline(spans, plays, now.instant)

  claim every left: ClockTime, arrived: ClockTime {
    if is_jump(left, arrived, plays, now) { is_between_spans(spans, left, arrived, now) }
  } by {
    jump_is_between_spans(spans, left, arrived, plays, now)
  }
}

proof fn jump_is_between_spans(
  spans: [Span],
  left: ClockTime,
  arrived: ClockTime,
  plays: [Play],
  now: ClockTime,
) {
  require timeline.is_timeline(spans, plays, now.instant), is_jump(left, arrived, plays, now)

  claim is_between_spans(spans, left, arrived, now)

  prove every i in 0..spans.size {
    every j in i + 1..spans.size { spans[i].end <= spans[j].start }
  }

  // The span that holds `left` is on its clock, and ends there, or the next second would be played.
  if spans.find_where(span => span.start <= left.instant < span.end) is some(i) {
    prove is_on_clock(plays, left.instant, spans[i].offset)
    prove if spans[i].end > left.instant + 1 {
      is_on_clock(plays, left.instant + 1, spans[i].offset)
    }
  }
}

proof fn spans_have_the_clocks_of_plays(spans: [Span], plays: [Play], now: ClockTime) {
  require timeline.is_timeline(spans, plays, now.instant)

  claim if travel.has_distant_clocks(spans, now) { has_distant_clocks(plays, now) }
}

proof fn skipped_days_are_counted(days: [Day], skipped: Set<DayNumber>) {
  require every i in 0..days.size { days[i].date.day_number() == first_date(days) + i }
  require every day in days {
    if day.status == :skipped { skipped.has(day.date.day_number()) }
  }

  claim days.count(day => day.status == :skipped) <= skipped.size

  prove days.all_distinct(day => day.date.day_number())

  pigeonhole(
    days.filter(day => day.status == :skipped),
    day => day.date.day_number(),
    skipped.keys(),
  )
}

// A passage that's settled in the calendar costs nothing in the report.
proof fn days_skip_fairly(days: [Day], lived: Calendar, journeys: [travel.Journey]) {
  require skips.are_fair(lived.skipped, journeys, lived.earned, lived.today)
  require every day in days {
    date = day.date.day_number()
    (if day.status == :skipped { lived.skipped.has(date) })
      and if day.status is :covered | :missed {
        date < lived.today and not lived.earned.has(date) and not lived.skipped.has(date)
      }
  }

  claim skips_fairly(days, journeys, lived.today)
}
