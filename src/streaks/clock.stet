// Times as a listener's clock shows them.
import time { DayNumber, Offset }

pub const seconds_per_day = 86_400

// These are a day short of the years 0 to 9999 at each end, so that an instant has a date on every
// clock.
pub const first_instant = -62_167_132_800  // 0000-01-02T00:00:00Z
const last_instant = 253_402_214_399       // 9999-12-30T23:59:59Z

// Seconds since 1970 in UTC.
pub type Instant = Int where first_instant <= it <= last_instant

// An instant, and how many minutes east of UTC the listener's clock was then.
// It's written as in RFC 3339: 2027-01-07T21:30:00-08:00.
pub data ClockTime { instant: Instant, offset: Offset }

pub ClockTime is Shown {
  fn text(self) -> Text {
    time.Timestamp.of(Moment.from_seconds(@instant)).format_with_offset(@offset)
  }
}

pub ClockTime is FromText {
  misfit = "must be a time with its clock offset, such as 2027-01-07T21:30:00-08:00"

  fn read(text: Str) -> ClockTime? {
    (stamp, offset) = time.Timestamp.parse_zoned(text) catch _ { return none }
    ClockTime { instant: try Instant.of(stamp.to_parts().0), offset }
  }
}

pub fn ClockTime.date(self) -> DayNumber {
  claim result * 86_400 <= @instant + @offset * 60 < (result + 1) * 86_400

  date_at(@instant, @offset)
}

// Returns how many seconds remain until this clock's next midnight.
pub fn ClockTime.seconds_left(self) -> Int {
  claim 1 <= result <= 86_400
  claim (@instant + result + @offset * 60) % 86_400 == 0

  midnight_after(@date(), @offset) - @instant
}

// Returns this clock's next midnight, unless that's past the last instant.
pub fn ClockTime.midnight(self) -> ClockTime? {
  ClockTime { ..self, instant: try Instant.of(@instant + @seconds_left()) }
}

// Returns the date that a clock with this offset shows at this instant.
pub fn date_at(instant: Instant, offset: Offset) -> DayNumber {
  claim result * 86_400 <= instant + offset * 60 < (result + 1) * 86_400

  (instant + offset * 60).floor_div(seconds_per_day)
}

// Returns the instant at which the date ends on a clock with this offset.
pub fn midnight_after(date: DayNumber, offset: Offset) -> Int {
  (date + 1) * seconds_per_day - offset * 60
}
