// Lemmas that compare the reports under two sets of rules, which agree before some date.
part of streaks

spec fn share_a_past(
  rules: Rules,
  changed: Rules,
  plays: [Play],
  now: ClockTime,
  before: [Day],
  after: [Day],
  from: Int,
) -> Bool {
  is_from_plays(before, rules, plays, now)
    and is_from_plays(after, changed, plays, now)
    and rules.agree_before(changed, from)
    and skip_alike_before(before, after, from)
}

proof fn past_date_is_as_good(
  rules: Rules,
  changed: Rules,
  plays: [Play],
  now: ClockTime,
  before: [Day],
  after: [Day],
  from: Int,
  date: Int,
) {
  require share_a_past(rules, changed, plays, now, before, after, from), date < from

  claim worth(status_on(after, date)) >= worth(status_on(before, date))

  spec last = after[after.size - 1].date.day_number()
  prove if last < from and after[after.size - 1].status == :open {
    status_on(before, last) == :open
  }
}

spec fn worth_alike_before(one: [Day], other: [Day], from: Int) -> Bool {
  every date in start_of_both(one, other)..from {
    worth(status_on(other, date)) == worth(status_on(one, date))
  }
}

proof fn past_adds_up_alike(
  rules: Rules,
  changed: Rules,
  before: [Day],
  after: [Day],
  from: Int,
  until: Int,
) {
  require adds_up(before, rules), adds_up(after, changed), rules.agree_before(changed, from)
  require until < from,
    skip_alike_before(before, after, from),
    worth_alike_before(before, after, from)

  claim status_on(after, until) == status_on(before, until)
  claim streak_on(after, until) == streak_on(before, until)
  claim savings_on(after, until, changed) == savings_on(before, until, rules)
  decreases max(0, until + 1 - start_of_both(before, after))

  if until >= start_of_both(before, after) {
    past_adds_up_alike(rules, changed, before, after, from, until - 1)
    one_date(before, rules, until)
    one_date(after, changed, until)  // The date does the same under the changed rules.
  }
}

proof fn past_days_match(
  rules: Rules,
  changed: Rules,
  plays: [Play],
  now: ClockTime,
  before: [Day],
  after: [Day],
  from: Int,
) {
  require share_a_past(rules, changed, plays, now, before, after, from)

  claim match_before(before, after, from)

  prove every date in start_of_both(before, after)..from {
    worth(status_on(after, date)) == worth(status_on(before, date))
  } by {
    past_date_is_as_good(rules, changed, plays, now, before, after, from, date)

    // The same holds the other way around.
    past_date_is_as_good(changed, rules, plays, now, after, before, from, date)
  }

  prove every date: Int {
    if date < from { status_on(after, date) == status_on(before, date) }
  } by {
    past_adds_up_alike(rules, changed, before, after, from, date)
  }

  prove every i in 0..before.size {
    if first_date(before) + i < from {
      every day in after {
        if day.date == before[i].date {
          day.streak == before[i].streak and day.tokens == before[i].tokens
        }
      }
    }
  } by {
    past_adds_up_alike(rules, changed, before, after, from, first_date(before) + i)
  }
}

proof fn past_milestone_stays(
  rules: Rules,
  changed: Rules,
  before: Report,
  after: Report,
  from: Int,
  milestone: Milestone,
) {
  require are_milestones(before.milestones, rules, before.days),
    are_milestones(after.milestones, changed, after.days)
  require is_run_of_dates(before.days, first_date(before.days)),
    is_run_of_dates(after.days, first_date(after.days))
  require rules.agree_before(changed, from), match_before(before.days, after.days, from)
  require before.milestones.has(milestone), milestone.date.day_number() < from

  claim after.milestones.has(milestone)

  // The first day to reach it in either report has a twin in the other, so they have one date.
  spec shift = first_date(before.days) - first_date(after.days)
  if before.days.find_where(day => day.reaches(milestone.days, rules)) is some(i) {
    prove after.days[i + shift].date == milestone.date

    // The same date reaches it under the changed rules, and no earlier one does.
    prove after.days[i + shift].reaches(milestone.days, changed)
    if after.days.find_where(day => day.reaches(milestone.days, changed)) is some(j) {
      prove before.days[j - shift].date == after.days[j].date
      prove j == i + shift
    }
  }
}
