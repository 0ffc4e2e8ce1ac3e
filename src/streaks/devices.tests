import ./helpers { at, date }
import ./streaks { Play, Report, Rules, Seconds, TokenRules }

const rules = Rules {
  daily_minimum_seconds: 600,
  tokens: TokenRules { days_per_token: 1, max_held: 2 },
}

// A time is written as its day of January and its hour, as in "01T18:00".
fn play(device: Str?, seconds: Seconds, start: Str, offset: Str = "-08:00") -> Play {
  Play { start: at("2027-01-{start}:00{offset}"), seconds, device }
}

fn report(plays: [Play], now: Str = "01T18:00") -> Report {
  streaks.report(rules, plays, at("2027-01-{now}:00-08:00"))
}

fn listed(reported: Report) -> List<Text> {
  reported.days.map(day => day.devices.map(device => "{device.name} {device.seconds}").join(", "))
}

test "a device is listed once, with all of its plays" {
  plays = [
    play("watch", 300, "01T07:00"),
    play("phone", 240, "01T08:00"),
    play("phone", 360, "01T12:00"),
  ]
  expect listed(report(plays)) == ["phone 600, watch 300"]
}

test "the most seconds come first, and ties go by exact name in byte order" {
  reported = report([
    play("watch", 200, "01T08:00"),
    play("phone", 200, "01T09:00"),
    play("Phone", 200, "01T10:00"),
    play("tv", 201, "01T11:00"),
  ])
  expect reported.days[0].seconds == 801
  expect listed(reported) == ["tv 201, Phone 200, phone 200, watch 200"]
}

test "plays with no name go under unknown, and a device with no seconds is left out" {
  reported = report([
    play(none, 120, "01T08:00"),
    play("", 60, "01T09:00"),
    play("unknown", 60, "01T10:00"),
    play("car", 0, "01T11:00"),
  ])
  expect (reported.days[0].status, reported.days[0].seconds) == (:open, 240)
  expect listed(reported) == ["unknown 240"]
}

test "a device's play is split at midnight, and counts only until now" {
  reported = report(
    [
      play("speaker", 900, "01T23:50"),
      play("phone", 600, "02T17:58"),
      play("car", 600, "02T19:00"),
    ],
    "02T18:00",
  )
  expect reported.days.map(day => day.status) == [:earned, :open]
  expect reported.today.seconds_needed == 180
  expect listed(reported) == ["speaker 600", "speaker 300, phone 120"]
}

test "a late play's device is listed, and a date with no listening has none" {
  known = [play("phone", 600, "01T12:00"), play("phone", 200, "02T12:00")]
  late = [play("watch", 400, "02T07:00")]
  uploaded = streaks.upload(rules, known, late, at("2027-01-03T18:00:00-08:00"))
  expect uploaded.report.days[1].status == :earned
  expect uploaded.tokens_returned == [date("2027-01-02")]
  expect listed(uploaded.report) == ["phone 600", "watch 400, phone 200", ""]
}

test "shared seconds are listed under one device, so one that only joined in is left out" {
  plays = [
    play("phone", 600, "01T08:00"),
    play("car", 600, "01T08:05"),
    play("watch", 60, "01T08:01"),
  ]
  expect listed(report(plays)) == ["phone 600, car 300"]
}

test "where clocks differ, a device is only listed on the date that its own clock showed" {
  plays = [play("phone", 600, "01T17:00"), play("car", 600, "02T01:05", "Z")]
  expect listed(report(plays, "02T18:00")) == ["phone 600", "car 300"]
}

test "a date's devices include those on the furthest clocks, with other dates played in between" {
  plays = [
    play("east", 3, "02T00:00", "+23:59"),
    play("phone", 600, "01T12:00"),
    play("phone", 600, "03T12:00"),
    play("west", 61, "02T23:59", "-23:59"),
  ]
  expect listed(report(plays, "03T18:00")) == ["phone 600", "west 60, east 3", "phone 600, west 1"]
}
