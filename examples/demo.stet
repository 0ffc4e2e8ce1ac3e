// Calls the library directly: a late upload wins back the token that was spent on January 6.
import /src/streaks/streaks { ClockTime, Play, Rules, TokenRules }

fn at(text: Str) -> ClockTime { ClockTime.read(text) else panic("that's a time") }

fn main() {
  rules = Rules {
    daily_minimum_seconds: 600,
    tokens: TokenRules { days_per_token: 1, max_held: 2 },
  }

  known = [Play { start: at("2027-01-05T08:00:00-08:00"), seconds: 900 }]
  now = at("2027-01-07T21:30:00-08:00")

  report = streaks.report(rules, known, now)
  Console.print(
    "streak {report.current_streak}, tokens {report.tokens}, {report.today.seconds_left} seconds left today"
  )

  late = [Play { start: at("2027-01-06T19:00:00-08:00"), seconds: 700 }]
  upload = streaks.upload(rules, known, late, now)
  Console.print(
    "streak {upload.report.current_streak}, tokens returned for {upload.tokens_returned}"
  )
}
