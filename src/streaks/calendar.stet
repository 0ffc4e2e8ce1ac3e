// Works out the dates that a listener has lived through, and how each one went.
import time { DayNumber }
import ./clock { ClockTime }
import ./plays { Span }
import ./rulebook { Rules }
import ./tally
import ./travel

// A date is open if it's neither earned nor skipped, but isn't over yet.
pub type Mark = earned | skipped | missed | open

pub data Calendar {
  today: DayNumber,
  rules: read Rules,
  seconds: Map<DayNumber, Int>,
  skipped: Set<DayNumber>,
  at_stake: DayNumber,  // The date that's missed at midnight, if today is still open then.
}

pub fn Calendar.new(spans: [Span], now: ClockTime, rules: Rules) -> Calendar {
  proved require tally.totals_fit(spans)

  claim result.today == now.date(), identical(result.rules, rules)
  claim every date: DayNumber {
    result.seconds_on(date) == spans.sum(span => tally.seconds_on(span, date))
  }

  // Someone who leaves on Monday and lands 9 hours ahead on Wednesday hasn't missed Tuesday.
  claim every i in 1..spans.size {
    if spans[i].offset - spans[i - 1].offset >= 540
        and spans[i].first_date() >= spans[i - 1].last_date() + 2 {
      result.mark(spans[i - 1].last_date() + 1) is :earned | :skipped
    }
  }

  // That holds as soon as they've landed, before they play anything.
  claim if spans.last() is some(latest)
      and now.offset - latest.offset >= 540
      and now.date() >= latest.last_date() + 2 {
    result.mark(latest.last_date() + 1) is :earned | :skipped
  }

  claim result.skipped.is_empty() or travel.has_distant_clocks(spans, now)
  claim result.skipped.size <= travel.crossings(spans, now).size

  // The date at stake is among those that count so far.
  claim result.at_stake <= result.today
  claim result.at_stake == result.today or result.skipped.has(result.at_stake)
  claim result.at_stake == result.today
    or any date: DayNumber { date <= result.at_stake and result.seconds_on(date) > 0 }

  seconds = tally.seconds_by_date(spans)
  prove every date: DayNumber {
    if travel.was_seen(date, spans, now) { date == now.date() or (seconds.get(date) else 0) > 0 }
  } by {
    if date != now.date() { seen_dates_have_seconds(spans, date) }
  }

  earned = Set.of(seconds.filter_map((date, heard) => {
    minimum = rules.minimum_on(date)
    if heard >= minimum { date } else { none }
  }))

  // Skips are chosen by the same minimums that `mark` goes by.
  prove every date: DayNumber {
    if earned.has(date) { (seconds.get(date) else 0) >= rules.minimum_in_force(date) }
  }

  trips = travel.crossings(spans, now)
  skipped = travel.skipped_dates(trips, earned)
  prove every trip in trips {
    trip.journey.left == now.date() or (seconds.get(trip.journey.left) else 0) > 0
  }

  prove every trip in trips {
    trip.journey.arrived == now.date() or (seconds.get(trip.journey.arrived) else 0) > 0
  }

  prove every date in skipped {
    date >= now.date() or any seen: DayNumber { seen <= date and (seconds.get(seen) else 0) > 0 }
  }

  at_stake = date_losing_its_skip(spans, now, earned, skipped) else now.date()
  Calendar { today: now.date(), rules, seconds, skipped, at_stake }
}

// Until a traveler plays something on their new clock, each midnight makes their journey look a
// date longer. That can move its skip from the date that they left to the one that has just ended.
fn date_losing_its_skip(
  spans: [Span],
  now: ClockTime,
  earned: Set<DayNumber>,
  skipped: Set<DayNumber>,
) -> DayNumber? {
  claim if result is some(date) { skipped.has(date) and date < now.date() }

  if (try spans.last()).offset == now.offset { return none }
  tonight = travel.skipped_dates(travel.crossings(spans, try now.midnight()), earned)
  skipped.keys().first_where(date => date < now.date() and not tonight.has(date))
}

proof fn seen_dates_have_seconds(spans: [Span], date: Int) {
  require any span in spans { date == span.first_date() or date == span.last_date() }

  claim spans.sum(span => tally.seconds_on(span, date)) > 0
}

pub fn Calendar.seconds_on(self, date: DayNumber) -> Int { @seconds.get(date) else 0 }

pub fn Calendar.mark(self, date: DayNumber) -> Mark {
  claim (result == :earned) == (@seconds_on(date) >= @rules.minimum_in_force(date))
  claim (result == :missed)
    == (date < @today
      and @seconds_on(date) < @rules.minimum_in_force(date)
      and not @skipped.has(date))

  if @seconds_on(date) >= @rules.minimum_on(date) { return :earned }
  if @skipped.has(date) { return :skipped }
  if date < @today { :missed } else { :open }
}

// Returns the dates that count so far, from the first with any listening. They usually end today.
// After a flight back into an earlier date they go on, but not past an open one, since a streak
// that ran through it might have to be taken back.
pub fn Calendar.dates(self) -> List<DayNumber> {
  claim not result.is_empty() and result[0] <= @today <= result[result.size - 1]
  claim every i in 0..result.size { result[i] == result[0] + i }
  claim every i in 0..result.size - 1 { @mark(result[i]) != :open }
  claim every date: DayNumber {
    if @seconds_on(date) > 0 {
      result[0] <= date
        and (date <= result[result.size - 1] or @mark(result[result.size - 1]) == :open)
    }
  }

  heard_on = @seconds.keys()
  first = min(@today, heard_on.min() else @today)
  last = max(@today, heard_on.max() else @today)
  var dates = List<DayNumber>()
  for date in first..last + 1 {
    invariant dates.size == date - first and every i in 0..dates.size { dates[i] == first + i }
    invariant every listed in dates { @mark(listed) != :open }

    dates.push(date)
    if @mark(date) == :open { break }
  }

  dates
}
