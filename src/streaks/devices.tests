import ./helpers { at, date, play, statuses, token_a_day }
import ./streaks { Play, Report }

// Reports at 18:00 in Los Angeles, on this day of January.
fn evening_report(plays: [Play], day: Int = 1) -> Report {
  streaks.report(token_a_day, plays, at("2027-01-{day.zero_pad(2)}T18:00:00-08:00"))
}

fn listed(reported: Report) -> List<Text> {
  reported.days.map(day => day.devices.map(device => "{device.name} {device.seconds}").join(", "))
}

test "a device is listed once, with all of its plays" {
  plays = [
    play("2027-01-01T07:00:00-08:00", 300, "watch"),
    play("2027-01-01T08:00:00-08:00", 240, "phone"),
    play("2027-01-01T12:00:00-08:00", 360, "phone"),
  ]
  expect listed(evening_report(plays)) == ["phone 600, watch 300"]
}

test "the most seconds come first, and ties go by exact name in byte order" {
  reported = evening_report([
    play("2027-01-01T08:00:00-08:00", 200, "watch"),
    play("2027-01-01T09:00:00-08:00", 200, "phone"),
    play("2027-01-01T10:00:00-08:00", 200, "Phone"),
    play("2027-01-01T11:00:00-08:00", 201, "tv"),
  ])
  expect reported.days[0].seconds == 801
  expect listed(reported) == ["tv 201, Phone 200, phone 200, watch 200"]
}

test "plays with no name go under unknown, and a device with no seconds is left out" {
  reported = evening_report([
    play("2027-01-01T08:00:00-08:00", 120, none),
    play("2027-01-01T09:00:00-08:00", 60, ""),
    play("2027-01-01T10:00:00-08:00", 60, "unknown"),
    play("2027-01-01T11:00:00-08:00", 0, "car"),
  ])
  expect (reported.days[0].status, reported.days[0].seconds) == (:open, 240)
  expect listed(reported) == ["unknown 240"]
}

test "a device's play is split at midnight, and counts only until now" {
  reported = evening_report(
    [
      play("2027-01-01T23:50:00-08:00", 900, "speaker"),
      play("2027-01-02T17:58:00-08:00", 600, "phone"),
      play("2027-01-02T19:00:00-08:00", 600, "car"),
    ],
    day: 2,
  )
  expect statuses(reported) == [:earned, :open]
  expect reported.today.seconds_needed == 180
  expect listed(reported) == ["speaker 600", "speaker 300, phone 120"]
}

test "a late play's device is listed, and a date with no listening has none" {
  known = [
    play("2027-01-01T12:00:00-08:00", 600, "phone"),
    play("2027-01-02T12:00:00-08:00", 200, "phone"),
  ]
  late = [play("2027-01-02T07:00:00-08:00", 400, "watch")]
  uploaded = streaks.upload(token_a_day, known, late, at("2027-01-03T18:00:00-08:00"))
  expect uploaded.report.days[1].status == :earned
  expect uploaded.tokens_returned == [date("2027-01-02")]
  expect listed(uploaded.report) == ["phone 600", "watch 400, phone 200", ""]
}

test "shared seconds are listed under one device, so one that only joined in is left out" {
  plays = [
    play("2027-01-01T08:00:00-08:00", 600, "phone"),
    play("2027-01-01T08:05:00-08:00", 600, "car"),
    play("2027-01-01T08:01:00-08:00", 60, "watch"),
  ]
  expect listed(evening_report(plays)) == ["phone 600, car 300"]
}

test "where clocks differ, a device is only listed on the date that its own clock showed" {
  plays = [
    play("2027-01-01T17:00:00-08:00", 600, "phone"),
    play("2027-01-02T01:05:00Z", 600, "car"),
  ]
  expect listed(evening_report(plays, day: 2)) == ["phone 600", "car 300"]
}

test "a date's devices include those on the furthest clocks, with other dates played in between" {
  plays = [
    play("2027-01-02T00:00:00+23:59", 3, "east"),
    play("2027-01-01T12:00:00-08:00", 600, "phone"),
    play("2027-01-03T12:00:00-08:00", 600, "phone"),
    play("2027-01-02T23:59:00-23:59", 61, "west"),
  ]
  expect listed(evening_report(plays, day: 3))
    == ["phone 600", "west 60, east 3", "phone 600, west 1"]
}
