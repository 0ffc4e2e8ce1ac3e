// Rules that compare two reports, proved for all plays and times.
part of streaks

// Neither the order of plays nor sending them again changes any date's seconds. Nor does it change
// the streaks or the tokens of a listener whose clocks are less than 12 hours apart.
pub proof fn order_and_repeats_change_nothing(
  rules: Rules,
  plays: [Play],
  resent: [Play],
  now: ClockTime,
) {
  require every play in plays { resent.has(play) }, every play in resent { plays.has(play) }

  spec (one, other) = (report(rules, plays, now), report(rules, resent, now))
  claim every day in other.days {
    day.seconds == seconds_heard(plays, now.instant, day.date.day_number())
  }

  claim if not has_distant_clocks(plays, now) {
    (one.current_streak, one.longest_streak, one.tokens)
      == (other.current_streak, other.longest_streak, other.tokens)
  }

  prove every date: DayNumber {
    seconds_heard(resent, now.instant, date) == seconds_heard(plays, now.instant, date)
  } by {
    heard.same_plays_same_seconds(plays, resent, now.instant, date)
  }

  if not has_distant_clocks(plays, now) {
    prove not has_distant_clocks(resent, now)
    more_seconds_keep_earnings(rules, plays, resent, now, one.days, other.days)
    more_seconds_keep_earnings(rules, resent, plays, now, other.days, one.days)
    never_hurts(one, other, rules.tokens, now.date())
    never_hurts(other, one, rules.tokens, now.date())
  }
}
