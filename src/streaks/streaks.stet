// Daily listening streaks. This module is all that a caller needs, starting with `report`.
//
// Nothing is kept between calls and no clock is read: a report depends only on its arguments.
part milestones, promises, terms
part proofs/compare, proofs/days, proofs/jumps, proofs/midnight, proofs/past, proofs/uploads

import time { Date, DayNumber }
import ./calendar { Calendar, Mark }
import ./clock
import ./devices
import ./heard { seconds_heard }
import ./ledger { Standing }
import ./outlook
import ./rulebook { Count }
import ./skips
import ./timeline { Span, is_on_clock, is_played }
import ./travel

pub type Change = rulebook.Change
pub type Changes = rulebook.Changes
pub type ClockTime = clock.ClockTime
pub type Device = devices.Device
pub type InvalidChange = rulebook.InvalidChange
pub type Length = rulebook.Length
pub type Minimum = rulebook.Minimum
pub type NextMinimum = rulebook.NextMinimum
pub type Outlook = outlook.Outlook
pub type Play = timeline.Play
pub type Rules = rulebook.Rules
pub type Seconds = timeline.Seconds
pub type Status = ledger.Status
pub type TokenRules = rulebook.TokenRules

pub data Report {
  current_streak: Count,
  longest_streak: Count,
  tokens: Count,
  milestones: List<Milestone>,
  today: Today,
  next_minimum: NextMinimum? = none,
  days: List<Day>,
}

// A milestone, and the date on which a streak first reached it.
pub data Milestone { days: Length, date: Date }

// `seconds_needed` is the listening that would still earn today, and `seconds_left` is the time
// until the listener's midnight.
pub data Today { date: Date, seconds_needed: Count, seconds_left: Count, outlook: Outlook }

// One date, with the streak and the tokens that it left the listener. Its devices add up to its
// `seconds`, so a second that several played at once is listed under just one of them.
pub data Day {
  date: Date,
  seconds: Int,
  status: Status,
  streak: Count,
  tokens: Count,
  devices: List<Device>,
}

// Reports on one listener. The plays may be in any order, and `now` is on the listener's clock.
pub fn report(rules: Rules, plays: [Play], now: ClockTime) -> Report {
  claim never panics

  // No date with any listening is left out, unless it has to wait for an open one.
  claim is_run_of_dates(result.days, now.date())
  claim every date: DayNumber {
    if seconds_heard(plays, now.instant, date) > 0 {
      first_date(result.days) <= date
        and (date < first_date(result.days) + result.days.size
          or result.days.last()?.status == :open)
    }
  }

  claim every i, day in result.days {
    if day.status == :open {
      i == result.days.size - 1 and day.date.day_number() >= now.date()
    }
  }

  // Each second that was played counts once, on the date that its clock showed.
  claim every day in result.days {
    day.seconds == seconds_heard(plays, now.instant, day.date.day_number())
  }

  // A date's devices add up to its total, and none is shown that played nothing on it.
  claim every day in result.days { day.devices.sum(device => device.seconds) == day.seconds }
  claim every day in result.days {
    every device in day.devices {
      heard.has_played(plays, now.instant, day.date.day_number(), device.name)
    }
  }

  // Each is listed once and in order, with just the seconds that its plays got.
  claim every day in result.days {
    day.devices.all_distinct(device => device.name) and devices.is_ranked(day.devices)
  }

  claim every day in result.days {
    every device in day.devices {
      device.seconds > 0
        and device.seconds
          == heard.seconds_credited(plays, now.instant, day.date.day_number(), device.name)
    }
  }

  // A date counts exactly when it has its own minimum, and is only held against the listener once
  // it's over.
  claim every day in result.days {
    (day.status == :earned) == (day.seconds >= rules.minimum_in_force(day.date.day_number()))
  }

  claim every day in result.days {
    if day.status is :covered | :missed { day.date.day_number() < now.date() }
  }

  claim every i in 1..result.days.size {
    if result.days[i].streak < result.days[i - 1].streak {
      result.days[i].status == :missed and result.days[i - 1].tokens == 0
    }
  }

  // No change of the rules takes a token away. One is only ever spent, on a date that it covers.
  claim every i in 1..result.days.size {
    spent = if result.days[i].status == :covered { 1 } else { 0 }
    result.days[i].tokens >= result.days[i - 1].tokens - spent
  }

  // Someone who leaves on Monday and is 9 hours ahead on Wednesday is let off Tuesday once it's
  // over, whether or not they've played anything since. Nobody is let off without such clocks.
  claim every left: ClockTime, arrived: ClockTime {
    if is_jump(left, arrived, plays, now) and left.date() + 1 < min(arrived.date(), now.date()) {
      every day in result.days {
        if day.date.day_number() == left.date() + 1 { day.status is :earned | :skipped }
      }
    }
  }

  claim if result.days.any(day => day.status == :skipped) { has_distant_clocks(plays, now) }

  // One jump excuses one date at most. The claims of `find_journeys` limit the number of jumps.
  spec journeys = travel.find_journeys(timeline.merge(plays, now.instant), now)
  claim result.days.count(day => day.status == :skipped) <= journeys.size

  // The listener never pays for a date of a jump while its skip goes elsewhere, nor for a date of
  // a journey while its skip goes to one that isn't over.
  claim skips_fairly(result.days, journeys, now.date())

  // A skipped date costs nothing.
  claim every i in 1..result.days.size {
    if result.days[i].status == :skipped {
      result.days[i].streak == result.days[i - 1].streak
        and result.days[i].tokens == result.days[i - 1].tokens
    }
  }

  // The streaks and the tokens are what those days add up to.
  claim adds_up(result.days, rules)
  claim result.current_streak == result.days.last()?.streak
  claim result.tokens == result.days.last()?.tokens
  claim result.longest_streak == result.days.map(day => day.streak).max()
  claim are_milestones(result.milestones, rules, result.days)

  // Today needs the rest of the minimum, and lasts until the listener's next midnight.
  spec today = result.today
  claim today.date.day_number() == now.date()
  claim today.seconds_needed
    == max(0, rules.minimum_in_force(now.date()) - seconds_heard(plays, now.instant, now.date()))
  claim now.instant + today.seconds_left + now.offset * 60 == (now.date() + 1) * 86_400
  claim (today.outlook == :no_streak) == (result.current_streak == 0)
  claim if result.current_streak > 0 and not has_distant_clocks(plays, now) {
    match status_on(result.days, now.date()) {
      :open if result.tokens > 0 => today.outlook == :spends_token
      :open => today.outlook == :streak_ends
      else => today.outlook == :safe
    }
  }

  // The listener is warned of the next change to the minimum.
  claim rules.is_next_minimum(result.next_minimum, now.date())

  spans = timeline.merge(plays, now.instant)
  proof heard.totals_add_up(spans, plays, now.instant)

  lived = Calendar(spans, now, rules)
  dates = lived.dates()
  marks = dates.map(date => lived.mark(date))
  standings = ledger.replay(marks, dates[0], rules)
  days = List.filled_by(dates.size, i => Day {
    date: Date.from_day_number(dates[i]),
    seconds: lived.seconds_on(dates[i]),
    status: standings[i].status_of(marks[i]),
    streak: standings[i + 1].streak,
    tokens: standings[i + 1].tokens,
    devices: devices.heard_on(spans, dates[i]),
  })

  standing = standings[dates.size]
  at_stake = outlook.date_at_stake(lived)

  proof {
    heard.shares_add_up(spans, plays, now.instant)
    jumps_are_between_spans(spans, plays, now)
    spans_have_the_clocks_of_plays(spans, plays, now)
    replay_adds_up(days, marks, standings, rules)
    skipped_days_are_counted(days, lived.skipped)
    days_skip_fairly(days, lived, journeys)
  }

  Report {
    current_streak: standing.streak,
    longest_streak: standing.longest,
    tokens: standing.tokens,
    milestones: milestones_reached(rules, days),
    today: Today {
      date: Date.from_day_number(lived.today),
      seconds_needed: max(rules.minimum_on(lived.today) - lived.seconds_on(lived.today), 0),
      seconds_left: now.seconds_left(),
      outlook: outlook.of(standing.streak, at_stake.map(date => standings[date - dates[0]])),
    },
    next_minimum: rules.next_minimum(lived.today),
    days,
  }
}

// The report once some late plays have arrived, and the dates whose tokens they won back.
pub data Upload { report: Report, tokens_returned: List<Date> }

// Reports on all of the plays. `report` alone gives the same streak and tokens, so this is only
// needed to tell the listener what came back.
pub fn upload(rules: Rules, known: [Play], late: [Play], now: ClockTime) -> Upload {
  claim never panics

  spec earlier = report(rules, known, now)

  // The listener ends up where they'd be if the plays had come on time.
  claim result.report == report(rules, known + late, now)

  // A date that took a token gets it back if the plays now reach the minimum on it.
  claim every day in earlier.days {
    if day.status == :covered
        and seconds_heard(known + late, now.instant, day.date.day_number())
          >= rules.minimum_in_force(day.date.day_number()) {
      result.tokens_returned.has(day.date)
    }
  }

  // A date is listed once, and only if it had taken a token and now needs none.
  claim every date: Date {
    result.tokens_returned.has(date)
      == (status_on(earlier.days, date.day_number()) == :covered
        and status_on(result.report.days, date.day_number()) is :earned | :skipped)
  }

  claim result.tokens_returned.all_distinct(date => date)

  // Unless the late plays show that some date wasn't earned or skipped after all, they never hurt,
  // and each listed token is really there.
  spec takes_nothing_back = keeps_earnings(earlier.days, result.report.days)
    and keeps_skips(earlier.days, result.report.days)
  claim if takes_nothing_back {
    result.report.current_streak >= earlier.current_streak
      and result.report.longest_streak >= earlier.longest_streak
      and result.report.tokens >= earlier.tokens
  }

  claim if takes_nothing_back {
    every date in result.tokens_returned {
      tokens_on(result.report.days, date.day_number()) > tokens_on(earlier.days, date.day_number())
        and if never_falls_short_after(earlier.days, date.day_number()) {
          result.report.tokens > earlier.tokens
            or has_filled_up(result.report, rules, date.day_number())
        }
    }
  }

  // An earned date is only taken back by overlapping a play on another clock, or along with a skip.
  // This doesn't limit which uploads may undo a skip.
  claim if not heard.overlap_across_clocks(known, late)
      and keeps_skips(earlier.days, result.report.days) {
    takes_nothing_back
  }

  before = report(rules, known, now)
  if late.is_empty() { return Upload { report: before, tokens_returned: [] } }
  after = report(rules, known + late, now)
  tokens_returned = dates_returned(before.days, after.days)

  proof late_plays_count(rules, known, late, now, before.days, after.days)
  proof improvements_pay_off(before, after, tokens_returned, rules, now.date())

  Upload { report: after, tokens_returned }
}

// A late play wins a token back by earning its date, or by showing that a journey skipped it.
fn dates_returned(before: [Day], after: [Day]) -> List<Date> {
  proved require is_run_of_dates(before, first_date(before))
  proved require is_run_of_dates(after, first_date(after))

  claim every date: Date {
    result.has(date)
      == (status_on(before, date.day_number()) == :covered
        and status_on(after, date.day_number()) is :earned | :skipped)
  }

  claim result.all_distinct(date => date)

  covered = Set.of(before.filter(day => day.status == :covered).map(day => day.date))
  after
    .filter(day => day.status is :earned | :skipped and covered.has(day.date))
    .map(day => day.date)
}
