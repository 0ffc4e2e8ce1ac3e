// Writes one listener's report.
import json { Json }
import printf
import time { Date }
import ./streaks/streaks { Day, Device, Report, Today, Upload }

data Line { name: Text, report: Report, tokens_returned: List<Date> }

Line is Json

pub fn as_json(name: Str, upload: Upload) -> Text {
  json.encode(Line { name, report: upload.report, tokens_returned: upload.tokens_returned }) + "\n"
}

pub fn as_text(name: Str, upload: Upload, lists_days: Bool) -> Text {
  report = upload.report
  var text = "{printf.replace_control_chars(name)}\n"
  text += "  streak: {days(report.current_streak)} (longest {report.longest_streak})\n"
  text += "  tokens: {report.tokens}\n"
  for date in upload.tokens_returned { text += "  token returned for {date}\n" }
  for milestone in report.milestones {
    text += "  milestone: {days(milestone.days)} on {milestone.date}\n"
  }

  text += "  today: {advice(report.today)}\n"
  if report.next_minimum is some(next) {
    text += "  next minimum: {duration(next.seconds)} from {next.from}\n"
  }

  if lists_days {
    for day in report.days { text += "    {row(day)}{device_list(day.devices)}\n" }
  }

  text
}

fn advice(today: Today) -> Text {
  left = duration(today.seconds_left)
  if today.seconds_needed == 0 { return "earned, and the next day begins in {left}" }
  plea = if today.seconds_needed <= today.seconds_left {
    "play {duration(today.seconds_needed)} more within {left}"
  } else {
    "too late to earn, with {left} left"
  }

  match today.outlook {
    :safe => "{plea}; the streak is safe either way"
    :spends_token => "{plea}; missing it spends a token"
    :streak_ends => "{plea}; missing it ends the streak"
    :no_streak => "{plea}; there's no streak to lose"
  }
}

fn row(day: Day) -> Text {
  played = duration(day.seconds).pad_start(11)
  "{day.date}  {day.status.name.pad_end(7)} {played}  streak {day.streak}, tokens {day.tokens}"
}

fn device_list(devices: [Device]) -> Text {
  if devices.is_empty() { return "" }
  items =
    devices.map(device => "{printf.replace_control_chars(device.name)} {duration(device.seconds)}")
  "  ({items.join(", ")})"
}

fn days(count: Int) -> Text { count.with_noun("day", "days") }

// Writes a length of time as in "2h 30m", leaving out any unit that's zero.
fn duration(seconds: Int) -> Text {
  if seconds == 0 { return "0s" }
  parts = [(seconds / 3600, "h"), (seconds / 60 % 60, "m"), (seconds % 60, "s")]
  parts.filter(part => part.0 > 0).map(part => "{part.0}{part.1}").join(" ")
}

expect [0, 59, 3600, 9000, 90_061].map(duration) == ["0s", "59s", "1h", "2h 30m", "25h 1m 1s"]
