// Divides a date's listening among the devices that it came from.
import time { DayNumber }
import ./clock
import ./tally
import ./timeline { Span }

// A device, and the seconds of one date's total that it played.
pub data Device { name: Text, seconds: Int }

pub spec fn is_ranked(devices: [Device]) -> Bool {
  every i in 1..devices.size {
    (one, next) = (devices[i - 1], devices[i])
    one.seconds > next.seconds or (one.seconds == next.seconds and one.name < next.name)
  }
}

// Returns the seconds that the spans give to this device on this date.
pub spec fn share(spans: [Span], date: Int, name: Str) -> Int {
  spans.sum(span => if span.device == name { tally.seconds_on(span, date) } else { 0 })
}

// Returns the devices heard on this date in a timeline, with the most seconds first.
pub fn heard_on(spans: [Span], date: DayNumber) -> List<Device> {
  proved require every i in 1..spans.size { spans[i - 1].end <= spans[i].start }
  proved require tally.totals_fit(spans)

  claim never panics
  claim result.sum(device => device.seconds) == spans.sum(span => tally.seconds_on(span, date))
  claim every device in result {
    device.seconds > 0 and device.seconds == share(spans, date, device.name)
  }

  claim result.all_distinct(device => device.name) and is_ranked(result)

  near = spans_near(spans, date)
  var totals = Map<Text, Int>()
  for at, span in near {
    invariant totals.values().sum() == near[..at].sum(other => tally.seconds_on(other, date))
    invariant every name: Text { (totals.get(name) else 0) == share(near[..at], date, name) }
    invariant every _, seconds in totals { seconds > 0 }

    heard = span.seconds_during(date)
    if heard > 0 { totals.get_or_insert(span.device, 0) += heard }
  }

  var devices = totals.map((name, seconds) => Device { name, seconds })
  devices.sort_by(device => (-device.seconds, device.name[..]))
  devices
}

// Returns the spans that could be on this date. A timeline is in order of time but not of date,
// so this goes by the furthest that any clock can be from UTC, which is under a day.
fn spans_near(spans: [Span], date: DayNumber) -> [Span] {
  proved require every i in 1..spans.size { spans[i - 1].end <= spans[i].start }

  claim result.sum(span => tally.seconds_on(span, date))
    == spans.sum(span => tally.seconds_on(span, date))
  claim every name: Text { share(result, date, name) == share(spans, date, name) }

  rest = spans[spans.partition_point(span => span.end <= (date - 1) * clock.seconds_per_day)..]
  rest[..rest.partition_point(span => span.start < (date + 2) * clock.seconds_per_day)]
}
