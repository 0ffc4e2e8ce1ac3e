// Lemmas that carry what's known of the ledger over to a report's days.
part of streaks

spec fn shows(days: [Day], marks: [Mark], standings: [Standing]) -> Bool {
  days.size == marks.size and standings.size == marks.size + 1 and every i in 0..days.size {
    days[i].status == standings[i].status_of(marks[i])
      and days[i].streak == standings[i + 1].streak
      and days[i].tokens == standings[i + 1].tokens
  }
}

proof fn replay_adds_up(days: [Day], marks: [Mark], standings: [Standing], rules: Rules) {
  require ledger.is_replay(marks, first_date(days), rules, standings), shows(days, marks, standings)

  claim adds_up(days, rules)
  claim every day in days { day.streak <= standings[days.size].longest }
  claim standings[days.size].longest == 0
    or any day in days { day.streak == standings[days.size].longest }

  prove every i in 0..=days.size {
    standings[i].streak == streak_after(days, i)
      and standings[i].tokens == savings_after(days, i, rules).tokens
  } by {
    standing_adds_up(days, marks, standings, rules, i)
  }

  longest_so_far(days, marks, standings, rules, days.size)
}

proof fn standing_adds_up(days: [Day], marks: [Mark], standings: [Standing], rules: Rules, i: Int) {
  require ledger.is_replay(marks, first_date(days), rules, standings), shows(days, marks, standings)
  require 0 <= i <= days.size

  claim standings[i].streak == streak_after(days, i)
  claim standings[i].tokens == savings_after(days, i, rules).tokens
  claim standings[i].progress == savings_after(days, i, rules).progress

  if i > 0 { standing_adds_up(days, marks, standings, rules, i - 1) }
}

proof fn longest_so_far(
  days: [Day],
  marks: [Mark],
  standings: [Standing],
  rules: Rules,
  count: Int,
) {
  require ledger.is_replay(marks, first_date(days), rules, standings), shows(days, marks, standings)
  require 0 <= count <= days.size

  claim standings[count].streak <= standings[count].longest
  claim every i in 0..count { days[i].streak <= standings[count].longest }
  claim standings[count].longest == 0
    or any i in 0..count { days[i].streak == standings[count].longest }

  if count > 0 { longest_so_far(days, marks, standings, rules, count - 1) }
}
