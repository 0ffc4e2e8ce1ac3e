// The ways in which README.md says that a skip can be lost.
import ./helpers { at, daily, no_tokens, play, statuses, token_a_week, token_in_three }
import ./streaks { Status, report }

test "a skip is lost by changing clocks again before playing" {
  plays = daily([2, 3], "18:00:00Z")
  in_sydney = report(token_a_week, plays, at("2027-01-05T08:00:00+11:00"))
  expect statuses(in_sydney) == [:earned, :earned, :skipped, :open]
  expect in_sydney.current_streak == 2

  in_perth = report(token_a_week, plays, at("2027-01-05T14:00:00+08:00"))
  expect statuses(in_perth) == [:earned, :earned, :missed, :open]
  expect (in_perth.current_streak, in_perth.longest_streak) == (0, 2)
}

test "one second on the far clock keeps that skip, but a play of no seconds doesn't" {
  plays = daily([2, 3], "18:00:00Z")
  in_perth = at("2027-01-05T14:00:00+08:00")
  kept = report(token_a_week, plays + [play("2027-01-05T08:00:00+11:00", 1)], in_perth)
  expect statuses(kept) == [:earned, :earned, :skipped, :open]
  expect (kept.current_streak, kept.today.seconds_needed) == (2, 599)

  lost = report(token_a_week, plays + [play("2027-01-05T08:00:00+11:00", 0)], in_perth)
  expect statuses(lost) == [:earned, :earned, :missed, :open]
  expect lost.current_streak == 0
}

test "a song on the home clock can cost the skip" {
  plays = [
    play("2027-01-01T08:00:00-08:00", 600),
    play("2027-01-02T08:00:00-08:00", 600),
    play("2027-01-04T22:00:00+01:00", 600),
  ]

  now = at("2027-01-04T23:00:00+01:00")
  silent = report(no_tokens, plays, now)
  expect statuses(silent) == [:earned, :earned, :skipped, :earned]
  expect silent.current_streak == 3

  with_song = report(no_tokens, plays + [play("2027-01-04T00:15:00-08:00", 180)], now)
  expect statuses(with_song) == [:earned, :earned, :missed, :earned]
  expect with_song.current_streak == 1
}

test "a song on the destination's clock can cost the skip" {
  plays = [play("2027-01-02T08:00:00Z", 600), play("2027-01-04T08:00:00+09:00", 600)]
  now = at("2027-01-04T12:00:00+09:00")
  silent = report(no_tokens, plays, now)
  expect statuses(silent) == [:earned, :skipped, :earned]
  expect statuses(report(no_tokens, plays + [play("2027-01-02T23:30:00+09:00", 180)], now))
    == [:earned, :missed, :earned]
}

test "songs at stopovers that span more than 24 hours can cost the skip" {
  plays = [play("2027-01-02T08:00:00Z", 600)]
  now = at("2027-01-04T20:00:00+11:00")
  silent = report(no_tokens, plays, now)
  expect statuses(silent) == [:earned, :skipped, :open]

  (seconds, status) = each((60, Status.skipped), (61, Status.missed))
  songs = [play("2027-01-02T21:00:00+04:00", 180), play("2027-01-03T20:59:00+04:00", seconds)]
  expect statuses(report(no_tokens, plays[..] + songs, now)) == [:earned, status, :open]
}

test "a player left on home time is trusted, and hides a skipped date" {
  now = at("2027-01-04T22:00:00+11:00")
  in_sydney = report(token_in_three, daily([1, 2]) + [play("2027-01-04T20:00:00+11:00", 600)], now)
  expect statuses(in_sydney) == [:earned, :earned, :skipped, :earned]

  on_home_time =
    report(token_in_three, daily([1, 2]) + [play("2027-01-04T01:00:00-08:00", 600)], now)
  expect statuses(on_home_time) == [:earned, :earned, :missed, :earned]
}
