// The rules, plays and shorthand that the tests share.
import time
import ./clock { ClockTime }
import ./streaks { Report, Rules, Status, TokenRules }
import ./timeline { Play, Seconds, Span }

// A minimum of ten minutes, and a token for this many earned days.
pub fn token_every(days_per_token: Int, max_held: Int = 2) -> Rules {
  Rules { daily_minimum_seconds: 600, tokens: TokenRules { days_per_token, max_held } }
}

pub const token_a_day = token_every(1)
pub const token_a_week = token_every(7)
pub const token_in_three = Rules { ..token_every(3), milestones: [5, 2, 2, 30] }
pub const no_tokens = token_every(1, max_held: 0)

pub fn at(text: Str) -> ClockTime { ClockTime.read(text) else panic("that's a time") }

pub fn date(text: Str) -> time.Date { time.Date.read(text) else panic("that's a date") }

pub fn day(text: Str) -> time.DayNumber { date(text).day_number() }

pub fn span(start: Str, seconds: Int, device: Str = "unknown") -> Span {
  began = at(start)
  Span { start: began.instant, end: began.instant + seconds, offset: began.offset, device }
}

pub fn play(start: Str, seconds: Seconds, device: Str? = none) -> Play {
  Play { start: at(start), seconds, device }
}

// A play on each of these days of January 2027. By default it's ten minutes at noon in Los Angeles.
pub fn daily(days: [Int], start: Str = "12:00:00-08:00", seconds: Seconds = 600) -> List<Play> {
  days.map(number => play("2027-01-{number.zero_pad(2)}T{start}", seconds))
}

pub fn statuses(reported: Report) -> List<Status> { reported.days.map(listed => listed.status) }
