// Works out the dates that a listener has lived through, and how each one went.
import time { DayNumber }
import ./clock { ClockTime }
import ./rulebook { Rules }
import ./skips
import ./tally
import ./timeline { Span }
import ./travel { Journey }

// A date is open if it's neither earned nor skipped, but isn't over yet.
pub type Mark = earned | skipped | missed | open

pub data Calendar {
  today: DayNumber,
  rules: read Rules,
  seconds: Map<DayNumber, Int>,
  skipped: Set<DayNumber>,
  skipped_tonight: Set<DayNumber>,  // What `skipped` will be at midnight, with no more plays.
  earned: ProofOnly<Set<DayNumber>>,
}

pub fn Calendar.new(spans: [Span], now: ClockTime, rules: Rules) -> Calendar {
  proved require timeline.is_in_order(spans, now.instant), tally.totals_fit(spans)

  claim result.today == now.date(), identical(result.rules, rules)
  claim every date: DayNumber {
    result.seconds_on(date) == spans.sum(span => tally.seconds_on(span, date))
  }

  // Someone who leaves on Monday and lands 9 hours ahead on Wednesday hasn't missed Tuesday.
  claim every i in 1..spans.size {
    if spans[i].offset - spans[i - 1].offset >= 540
        and min(spans[i].first_date(), now.date()) >= spans[i - 1].last_date() + 2 {
      result.mark(spans[i - 1].last_date() + 1) is :earned | :skipped
    }
  }

  // That holds as soon as they've landed, before they play anything.
  claim if spans.last() is some(latest)
      and now.offset - latest.offset >= 540
      and now.date() >= latest.last_date() + 2 {
    result.mark(latest.last_date() + 1) is :earned | :skipped
  }

  claim (result.skipped.is_empty() and result.skipped_tonight.is_empty())
    or travel.has_distant_clocks(spans, now)

  spec found = travel.find_journeys(spans, now)
  claim result.skipped.size <= found.size
  claim skips.are_fair(result.skipped, found, result.earned, result.today)

  // Skips are chosen by the same minimums that `mark` goes by.
  claim every date: DayNumber { result.earned.has(date) == (result.mark(date) == :earned) }

  // A skipped date that's over is among those that count so far.
  claim every date in result.skipped {
    date >= result.today or any heard: DayNumber { heard <= date and result.seconds_on(heard) > 0 }
  }

  seconds = tally.seconds_by_date(spans)
  prove every date: DayNumber {
    if travel.was_seen(date, spans, now) { date == now.date() or (seconds.get(date) else 0) > 0 }
  } by {
    if date != now.date() { seen_dates_have_seconds(spans, date) }
  }

  earned = Set.of(seconds.filter_map((date, heard) => {
    minimum = rules.minimum_on(date)
    if heard >= minimum { date } else { none }
  }))

  prove every date: DayNumber {
    earned.has(date) == ((seconds.get(date) else 0) >= rules.minimum_in_force(date))
  }

  journeys = travel.find_journeys(spans, now)
  skipped = skips.skipped_dates(journeys, earned, now.date())

  // Until a traveler plays something on their new clock, each midnight makes their journey look a
  // date longer.
  skipped_tonight = if spans.last()?.offset != now.offset and now.midnight() is some(midnight) {
    skips.skipped_dates(travel.find_journeys(spans, midnight), earned, now.date() + 1)
  } else {
    skips.skipped_dates(journeys, earned, now.date() + 1)
  }

  prove every journey in journeys {
    journey.whole.arrived == now.date() or (seconds.get(journey.whole.arrived) else 0) > 0
  }

  prove every journey in journeys {
    journey.jump.arrived == now.date() or (seconds.get(journey.jump.arrived) else 0) > 0
  }

  prove every date in skipped {
    date >= now.date() or any seen: DayNumber { seen <= date and (seconds.get(seen) else 0) > 0 }
  }

  Calendar {
    today: now.date(),
    rules,
    seconds,
    skipped,
    skipped_tonight,
    earned: proof_only(earned),
  }
}

proof fn seen_dates_have_seconds(spans: [Span], date: Int) {
  require any span in spans { date == span.first_date() or date == span.last_date() }

  claim spans.sum(span => tally.seconds_on(span, date)) > 0
}

pub fn Calendar.seconds_on(self, date: DayNumber) -> Int { @seconds.get(date) else 0 }

pub fn Calendar.mark(self, date: DayNumber) -> Mark {
  claim (result == :earned) == (@seconds_on(date) >= @rules.minimum_in_force(date))
  claim (result == :missed)
    == (date < @today
      and @seconds_on(date) < @rules.minimum_in_force(date)
      and not @skipped.has(date))

  if @seconds_on(date) >= @rules.minimum_on(date) { return :earned }
  if @skipped.has(date) { return :skipped }
  if date < @today { :missed } else { :open }
}

// Returns the dates that count so far, from the first with any listening. They usually end today.
// After a flight back into an earlier date they go on, but not past an open one, since a streak
// that ran through it might have to be taken back.
pub fn Calendar.dates(self) -> List<DayNumber> {
  claim not result.is_empty() and result[0] <= @today <= result[result.size - 1]
  claim every i in 0..result.size { result[i] == result[0] + i }
  claim every i in 0..result.size - 1 { @mark(result[i]) != :open }
  claim every date: DayNumber {
    if @seconds_on(date) > 0 {
      result[0] <= date
        and (date <= result[result.size - 1] or @mark(result[result.size - 1]) == :open)
    }
  }

  heard_on = @seconds.keys()
  first = min(@today, heard_on.min() else @today)
  last = max(@today, heard_on.max() else @today)
  var dates = List<DayNumber>()
  for date in first..last + 1 {
    invariant dates.size == date - first and every i in 0..dates.size { dates[i] == first + i }
    invariant every listed in dates { @mark(listed) != :open }

    dates.push(date)
    if @mark(date) == :open { break }
  }

  dates
}
