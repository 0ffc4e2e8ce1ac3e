// Lets tests write times and dates as text.
import time
import ./clock { ClockTime }
import ./plays { Play, Seconds, Span }

pub fn at(text: Str) -> ClockTime { ClockTime.read(text) else panic("that's a time") }

pub fn date(text: Str) -> time.Date { time.Date.read(text) else panic("that's a date") }

pub fn day(text: Str) -> time.DayNumber { date(text).day_number() }

pub fn span(start: Str, seconds: Int, device: Str = "unknown") -> Span {
  began = at(start)
  Span { start: began.instant, end: began.instant + seconds, offset: began.offset, device }
}

pub fn play(start: Str, seconds: Seconds) -> Play { Play { start: at(start), seconds } }
