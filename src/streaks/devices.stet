// Divides a date's listening among the devices that it came from.
import time { DayNumber }
import ./clock
import ./plays { Span }

// A device, and the seconds of one date's total that it played.
pub data Device { name: Text, seconds: Int }

// Returns the devices heard on this date in a timeline, with the most seconds first.
pub fn heard_on(spans: [Span], date: DayNumber) -> List<Device> {
  var totals = Map<Text, Int>()
  for span in spans_near(spans, date) {
    heard = span.seconds_during(date)
    if heard > 0 { totals.get_or_insert(span.device, 0) += heard }
  }

  var devices = totals.map((name, seconds) => Device { name, seconds })
  devices.sort_by(device => (-device.seconds, device.name[..]))
  devices
}

// Returns the spans that could be on this date. A timeline is in order of time but not of date,
// so this goes by the furthest that any clock can be from UTC, which is under a day.
fn spans_near(spans: [Span], date: DayNumber) -> [Span] {
  rest = spans[spans.partition_point(span => span.end <= (date - 1) * clock.seconds_per_day)..]
  rest[..rest.partition_point(span => span.start < (date + 2) * clock.seconds_per_day)]
}
