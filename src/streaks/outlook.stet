// Works out what's at stake at the listener's next midnight.
import time { DayNumber }
import ./calendar { Calendar }
import ./ledger { Standing }
import ./rulebook { Count }

// What midnight brings if the listener plays nothing more.
pub type Outlook = safe | spends_token | streak_ends | no_streak

// `before_stake` is where the listener stood before the date at stake, if there is one.
pub fn of(streak: Count, before_stake: Standing?) -> Outlook {
  if streak == 0 { return :no_streak }
  before = before_stake else return :safe
  if before.streak == 0 { return :safe }
  if before.tokens > 0 { :spends_token } else { :streak_ends }
}

// Returns the date that midnight makes a missed one if nothing more is played, which is usually
// today. But midnight can move a skip to the date that has just ended. If that takes it from an
// earlier date, that one is at stake in place of today, and if from a later date, none is.
pub fn date_at_stake(lived: Calendar) -> DayNumber? {
  claim if result is some(date) and date != lived.today {
    lived.skipped.has(date) and date < lived.today
  }

  // Without a skip, it can only be today.
  claim if lived.skipped.is_empty() and lived.skipped_tonight.is_empty() {
    result == if lived.mark(lived.today) == :open { lived.today } else { none }
  }

  today = lived.today
  if lived.mark(today) != :earned and not lived.skipped_tonight.has(today) { return today }
  lived.skipped.keys().first_where(date => date < today and not lived.skipped_tonight.has(date))
}
