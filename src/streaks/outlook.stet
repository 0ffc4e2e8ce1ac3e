// Works out what's at stake at the listener's next midnight.
import time { DayNumber }
import ./calendar { Calendar }
import ./clock { ClockTime }
import ./ledger { Standing }
import ./rulebook { Count }
import ./skips
import ./timeline { Span }
import ./travel

// What midnight brings if the listener plays nothing more.
pub type Outlook = safe | spends_token | streak_ends | no_streak

// `before_stake` is where the listener stood before the date at stake, if there is one.
pub fn of(streak: Count, before_stake: Standing?) -> Outlook {
  if streak == 0 { return :no_streak }
  before = before_stake else return :safe
  if before.streak == 0 { return :safe }
  if before.tokens > 0 { :spends_token } else { :streak_ends }
}

// Returns the date that midnight makes a missed one if nothing more is played, which is usually
// today. But midnight can move a skip to the date that has just ended. If that takes it from an
// earlier date, that one is at stake in place of today, and if from a later date, none is.
pub fn date_at_stake(lived: Calendar, spans: [Span], now: ClockTime) -> DayNumber? {
  proved require timeline.is_in_order(spans, now.instant)

  claim if result is some(date) and date != lived.today {
    lived.skipped.has(date) and date < lived.today
  }

  // Without a jump, it can only be today.
  claim if lived.journeys.is_empty()
      and lived.skipped.is_empty()
      and not travel.has_distant_clocks(spans, now) {
    result == if lived.earned.has(lived.today) { none } else { lived.today }
  }

  // Until a traveler plays something on their new clock, each midnight makes their journey look a
  // date longer.
  tonight = if spans.last()?.offset != now.offset and now.midnight() is some(midnight) {
    skips.skipped_dates(travel.find_journeys(spans, midnight), lived.earned, lived.today + 1)
  } else {
    skips.skipped_dates(lived.journeys, lived.earned, lived.today + 1)
  }

  if skips.needs_excuse(lived.today, lived.earned, tonight) { return lived.today }
  lived.skipped.keys().first_where(date => date < lived.today and not tonight.has(date))
}
