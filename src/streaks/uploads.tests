// Late uploads: the tokens that they return, and what they can take back.
import ./helpers { at, daily, date, play, statuses, token_in_three }
import ./streaks { Upload, report, upload }

test "a late upload that earns a day returns its token" {
  known = daily([1, 2, 3, 5])
  now = at("2027-01-05T20:00:00-08:00")
  expect report(token_in_three, known, now).tokens == 0

  uploaded = upload(token_in_three, known, daily([4]), now)
  expect uploaded.tokens_returned == [date("2027-01-04")]
  expect (uploaded.report.current_streak, uploaded.report.tokens) == (5, 1)

  // Sending it again wins nothing more.
  expect upload(token_in_three, known + daily([4]), daily([4]), now)
    == Upload { ..uploaded, tokens_returned: [] }
}

test "a late upload that falls short returns nothing" {
  late = [play("2027-01-04T12:00:00-08:00", 599)]
  uploaded = upload(token_in_three, daily([1, 2, 3, 5]), late, at("2027-01-05T20:00:00-08:00"))
  expect uploaded.tokens_returned.is_empty()
  expect uploaded.report.tokens == 0
}

test "a returned token mends a streak that broke later for want of it" {
  known = daily([1, 2, 3, 6])
  now = at("2027-01-06T20:00:00-08:00")
  expect report(token_in_three, known, now).current_streak == 1

  uploaded = upload(token_in_three, known, daily([4]), now)
  expect uploaded.tokens_returned == [date("2027-01-04")]
  expect statuses(uploaded.report) == [:earned, :earned, :earned, :earned, :covered, :earned]
  expect uploaded.report.current_streak == 5
}

test "a returned token doesn't go over the limit" {
  known = daily([1, 2, 3, 4, 5, 6, 8, 9, 10])
  uploaded = upload(token_in_three, known, daily([7]), at("2027-01-10T20:00:00-08:00"))
  expect uploaded.tokens_returned == [date("2027-01-07")]
  expect (uploaded.report.current_streak, uploaded.report.tokens) == (10, 2)
}

test "a late upload that shows a trip returns the token for the skipped date" {
  late = [play("2027-01-05T10:00:00+11:00", 600)]
  uploaded = upload(token_in_three, daily([1, 2, 3]), late, at("2027-01-05T09:00:00-08:00"))
  expect uploaded.tokens_returned == [date("2027-01-04")]
  expect statuses(uploaded.report) == [:earned, :earned, :earned, :skipped, :earned]
}

test "a late upload from the far side of a trip returns its token" {
  known = daily([1, 2, 3]) + [play("2027-01-06T09:00:00+12:45", 600)]
  now = at("2027-01-06T20:00:00+12:45")
  expect statuses(report(token_in_three, known, now))[3..] == [:skipped, :covered, :earned]

  // The last second of the play is still on January 5. A second later, the day falls short.
  uploaded = upload(token_in_three, known, [play("2027-01-05T23:50:00+12:45", 600)], now)
  expect uploaded.tokens_returned == [date("2027-01-05")]
  expect (uploaded.report.current_streak, uploaded.report.tokens) == (5, 1)

  too_late = upload(token_in_three, known, [play("2027-01-05T23:50:01+12:45", 600)], now)
  expect too_late.tokens_returned.is_empty()
  expect (too_late.report.current_streak, too_late.report.tokens) == (4, 0)
}

test "a late play that shows a later departure moves the token to the date spent at home" {
  known = daily([1, 2, 3]) + [play("2027-01-06T10:00:00+11:00", 600)]
  now = at("2027-01-06T20:00:00+11:00")
  uploaded = upload(token_in_three, known, [play("2027-01-04T12:00:00-08:00", 180)], now)
  expect statuses(uploaded.report)[3..] == [:covered, :skipped, :earned]
  expect uploaded.tokens_returned == [date("2027-01-05")]
  expect uploaded.report.tokens == report(token_in_three, known, now).tokens
}

// These are the two ways in which `upload` can take something back.
test "a late play that shows that a date was spent at home can end the streak" {
  now = at("2027-01-04T22:00:00+11:00")
  expect report(token_in_three, daily([1, 2]), now).current_streak == 2

  after =
    upload(token_in_three, daily([1, 2]), [play("2027-01-04T00:00:00-08:00", 600)], now).report
  expect statuses(after) == [:earned, :earned, :missed, :earned]
  expect after.current_streak == 1
}

test "a late play that began first on another clock takes the seconds to its own date" {
  known = daily([1]) + [play("2027-01-02T23:00:00-08:00", 600)]
  now = at("2027-01-03T12:00:00-08:00")
  expect statuses(report(token_in_three, known, now)) == [:earned, :earned, :open]

  after = upload(token_in_three, known, [play("2027-01-03T01:59:59-05:00", 600)], now).report
  expect statuses(after) == [:earned, :missed, :earned]
}
