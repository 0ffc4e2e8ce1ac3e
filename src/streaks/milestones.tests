// When a milestone is reached. changes.tests has those that are added or withdrawn.
import ./helpers { at, daily, date, token_in_three }
import ./streaks { Milestone, report }

test "each milestone is reached once, and outlasts its streak" {
  reported = report(token_in_three, daily([1, 2, 4, 5, 6, 8, 9]), at("2027-01-20T12:00:00-08:00"))
  expect reported.milestones == [
    Milestone { days: 2, date: date("2027-01-02") },
    Milestone { days: 5, date: date("2027-01-09") },
  ]
  expect (reported.current_streak, reported.longest_streak) == (0, 5)
}

test "flying back into a missed date holds back a later one, and its milestone, until midnight" {
  plays = daily([1, 2, 3, 4, 6], "01:00:00+13:00")
  takeoff = report(token_in_three, plays, at("2027-01-06T02:00:00+13:00"))
  expect (takeoff.longest_streak, takeoff.milestones.size) == (5, 2)

  landed = report(token_in_three, plays, at("2027-01-05T12:00:00-10:00"))
  expect (landed.longest_streak, landed.milestones.size) == (4, 1)

  midnight = report(token_in_three, plays, at("2027-01-06T00:00:00-10:00"))
  expect midnight.days == takeoff.days
}
