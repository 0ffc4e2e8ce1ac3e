// Adds up the listening on each local date.
import time { DayNumber }
import ./timeline { Span }

// Returns how much of the span its own clock shows as being on this date.
pub spec fn seconds_on(span: Span, date: Int) -> Int {
  shift = span.offset * 60
  max(0, min(span.end + shift, (date + 1) * 86_400) - max(span.start + shift, date * 86_400))
}

// Whether every date's total fits in an Int, as it does for any spans that don't overlap.
pub spec fn totals_fit(spans: [Span]) -> Bool {
  every date: DayNumber { spans.sum(span => seconds_on(span, date)) <= Int.max_value() }
}

// Returns the seconds heard on each date that has any. A date that's lived twice has one total.
pub fn seconds_by_date(spans: [Span]) -> Map<DayNumber, Int> {
  proved require totals_fit(spans)

  claim never panics
  claim every date: DayNumber {
    (result.get(date) else 0) == spans.sum(span => seconds_on(span, date))
  }

  var totals = Map<DayNumber, Int>()
  for at, span in spans {
    invariant every date: DayNumber {
      (totals.get(date) else 0) == spans[..at].sum(other => seconds_on(other, date))
    }

    add_span(edit totals, span)
  }

  totals
}

fn add_span(edit totals: Map<DayNumber, Int>, span: Span) {
  proved require every date: DayNumber {
    (totals.get(date) else 0) + seconds_on(span, date) <= Int.max_value()
  }

  claim never panics
  claim every date: DayNumber {
    (totals.get(date) else 0) == ((old totals).get(date) else 0) + seconds_on(span, date)
  }

  for date in span.first_date()..span.last_date() + 1 {
    invariant every other: DayNumber {
      (totals.get(other) else 0)
        == ((old totals).get(other) else 0) + if other < date { seconds_on(span, other) } else { 0 }
    }

    totals.get_or_insert(date, 0) += span.seconds_during(date)
  }
}
